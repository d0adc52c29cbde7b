# The same worksheet, with three more slips.
[opening]
trim,0.75
list,-0.5
tank,depth,temperature,density,corrected_depth,observed_volume,vcf,standard_volume,wcf,mass
1P,5230,45.5,991.2,5204,498.078,0.9790,487.618,0.9901,482.791
1S,5185,47,991.2,5147,491.8,0.9780,480.980,0.9901,476.218
total,959.01

[closing]
trim,1.6
list,0
tank,depth,temperature,density,corrected_depth,observed_volume,vcf,standard_volume,wcf,mass
1P,1412,44,991.2,1353,132.04,0.9801,129.412,0.9901,128.131
1S,1367,44.5,991.2,1308,117.343,0.9797,114.961,0.9901,113.823
total,241.95

[delivery]
delivered,716.06
