line  figure                        value
   1  opening trim                   0.75
   2  opening list                   -0.5

   3  opening 1P depth               5230
   4  opening 1P temperature         45.5  °C
   5  opening 1P density            991.2  kg/m3
   6  opening 1P trim_correction      -32         interpolated
   7  opening 1P list_correction        6         interpolated
   8  opening 1P corrected_depth     5204
   9  opening 1P observed_volume  498.078  m3     interpolated
  10  opening 1P vcf               0.9791         interpolated
  11  opening 1P standard_volume  487.668  m3
  12  opening 1P wcf               0.9901  t/m3
  13  opening 1P mass             482.840  t

  14  opening total                482.84  t

  15  closing trim                   1.60
  16  closing list                    0.0

  17  closing 1P depth               1412
  18  closing 1P temperature         44.0  °C
  19  closing 1P density            991.2  kg/m3
  20  closing 1P trim_correction      -59         interpolated
  21  closing 1P list_correction        0         interpolated
  22  closing 1P corrected_depth     1353
  23  closing 1P observed_volume  122.040  m3     interpolated
  24  closing 1P vcf               0.9801         interpolated
  25  closing 1P standard_volume  119.611  m3
  26  closing 1P wcf               0.9901  t/m3
  27  closing 1P mass             118.427  t

  28  closing total                118.43  t

  29  delivered                    364.41  t

Not gauged, so not counted: slop
Not gauged, so not counted: 1S

Change in the delivered mass, in tonnes, if one reading were a step lower or higher:
reading                 step  lower  higher
opening trim            0.05  +0.19   -0.19
opening list             0.1  +0.19   -0.09
opening 1P depth           1  -0.09   +0.10
opening 1P temperature   0.5  +0.15   -0.20
opening 1P density       0.1  -0.10   +0.05
closing trim            0.05  -0.18   +0.19
closing list             0.1  -0.09   +0.09
closing 1P depth           1  +0.09   -0.09
closing 1P temperature   0.5  -0.03   +0.05
closing 1P density       0.1  +0.01   -0.01
