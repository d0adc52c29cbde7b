# How each stage is rounded: to a multiple of what, and which way.
round,trim_correction,1,half_up
round,list_correction,1,half_up
round,corrected_depth,1,half_up
round,observed_volume,0.001,half_up
round,vcf,0.0001,half_up
round,standard_volume,0.001,half_up
round,wcf,0.0001,half_up
round,mass,0.001,half_up
round,total,0.01,half_up

# The smallest difference that each instrument shows.
step,trim,0.05
step,list,0.1
step,depth,1
step,temperature,0.5
step,density,0.1

weigh,in_air
