line  figure                        value
   1  opening trim                   0.75
   2  opening list                   -0.5

   3  opening 1P depth               5230
   4  opening 1P temperature         45.5  °C
   5  opening 1P density            991.2  kg/m3
   6  opening 1P trim_correction      -32         interpolated
   7  opening 1P list_correction        6         interpolated
   8  opening 1P corrected_depth     5204
   9  opening 1P observed_volume  498.078  m3     interpolated
  10  opening 1P vcf               0.9791         interpolated
  11  opening 1P standard_volume  487.668  m3
  12  opening 1P wcf               0.9901  t/m3
  13  opening 1P mass             482.840  t

  14  opening 1S depth               5185
  15  opening 1S temperature         46.0  °C
  16  opening 1S density            991.2  kg/m3
  17  opening 1S trim_correction      -32         interpolated
  18  opening 1S list_correction       -6         interpolated
  19  opening 1S corrected_depth     5147
  20  opening 1S observed_volume  491.800  m3     interpolated
  21  opening 1S vcf               0.9787         interpolated
  22  opening 1S standard_volume  481.325  m3
  23  opening 1S wcf               0.9901  t/m3
  24  opening 1S mass             476.560  t

  25  opening total                959.40  t

  26  closing trim                   1.60
  27  closing list                    0.0

  28  closing 1P depth              empty
  29  closing 1P observed_volume    0.000  m3
  30  closing 1P standard_volume    0.000  m3
  31  closing 1P mass               0.000  t

  32  closing 1S depth               1367
  33  closing 1S temperature         44.5  °C
  34  closing 1S density            991.2  kg/m3
  35  closing 1S trim_correction      -59         interpolated
  36  closing 1S list_correction        0         interpolated
  37  closing 1S corrected_depth     1308
  38  closing 1S observed_volume  117.343  m3     interpolated
  39  closing 1S vcf               0.9797         interpolated
  40  closing 1S standard_volume  114.961  m3
  41  closing 1S wcf               0.9901  t/m3
  42  closing 1S mass             113.823  t

  43  closing total                113.82  t

  44  delivered                    845.58  t

Change in the delivered mass, in tonnes, if one reading were a step lower or higher:
reading                 step  lower  higher
opening trim            0.05  +0.38   -0.38
opening list             0.1   0.00    0.00
opening 1P depth           1  -0.09   +0.10
opening 1P temperature   0.5  +0.15   -0.20
opening 1P density       0.1  -0.10   +0.05
opening 1S depth           1  -0.09   +0.10
opening 1S temperature   0.5  +0.19   -0.15
opening 1S density       0.1  -0.05   +0.05
closing trim            0.05  -0.19   +0.18
closing list             0.1  +0.09   -0.10
closing 1S depth           1  +0.09   -0.10
closing 1S temperature   0.5  -0.05   +0.03
closing 1S density       0.1  +0.01   -0.01
