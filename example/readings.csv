[opening]
trim,0.75
list,-0.5
tank,depth,temperature,density
1P,5230,45.5,991.2
1S,5185,46,991.2

[closing]
trim,1.6
list,0
tank,depth,temperature,density
1P,1412,44,991.2
1S,1367,44.5,991.2
