# A made-up barge with two tanks. Depths are in mm, trim is in metres by the stern, and list is in
# degrees to starboard.

[volume 1P]
depth,volume
0,0.412
1000,88.630
2000,183.275
3000,280.914
4000,379.502
5000,478.118
6000,575.960

[trim 1P]
depth,-1,0,1,2
0,38,0,-35,-66
3000,41,0,-41,-82
6000,39,0,-43,-88

[list 1P]
depth,-2,0,2
0,22,0,-20
6000,26,0,-26

[volume 1S]
depth,volume
0,0.405
1000,88.214
2000,182.790
3000,280.366
4000,378.871
5000,477.430
6000,575.188

[trim 1S]
depth,-1,0,1,2
0,38,0,-35,-66
3000,41,0,-41,-82
6000,39,0,-43,-88

[list 1S]
depth,-2,0,2
0,-20,0,22
6000,-26,0,26

# A row for each temperature in °C, and a column for each density at 15 °C in kg/m3.
[vcf]
temperature,980,985,990,995
30,0.9896,0.9897,0.9897,0.9898
40,0.9826,0.9827,0.9828,0.9830
50,0.9756,0.9758,0.9759,0.9761
60,0.9686,0.9688,0.9690,0.9692
