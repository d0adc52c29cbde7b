line  figure                          value
   1  opening trim                     0.75
   2  opening list                     -0.5

   3  opening 1P depth                 5230
   4  opening 1P temperature           45.5  °C
   5  opening 1P density              991.2  kg/m3
   6  opening 1P trim_correction        -32         interpolated
   7  opening 1P list_correction          6         interpolated
   8  opening 1P corrected_depth       5204
   9  opening 1P observed_volume    498.078  m3     interpolated
  10  opening 1P vcf                 0.9791         interpolated
  11  opening 1P standard_volume    487.668  m3
  12  opening 1P wcf                 0.9901  t/m3
  13  opening 1P mass               482.840  t

  14  opening slop depth              empty
  15  opening slop observed_volume    0.000  m3
  16  opening slop standard_volume    0.000  m3
  17  opening slop mass               0.000  t

  18  opening 1S depth                 5185
  19  opening 1S temperature           46.0  °C
  20  opening 1S density              991.2  kg/m3
  21  opening 1S trim_correction        -32         interpolated
  22  opening 1S list_correction         -6         interpolated
  23  opening 1S corrected_depth       5147
  24  opening 1S observed_volume    491.800  m3     interpolated
  25  opening 1S vcf                 0.9787         interpolated
  26  opening 1S standard_volume    481.325  m3
  27  opening 1S wcf                 0.9901  t/m3
  28  opening 1S mass               476.560  t

  29  opening total                  959.40  t

  30  closing trim                     1.60
  31  closing list                      0.0

  32  closing 1P depth                empty
  33  closing 1P observed_volume      0.000  m3
  34  closing 1P standard_volume      0.000  m3
  35  closing 1P mass                 0.000  t

  36  closing slop depth              empty
  37  closing slop observed_volume    0.000  m3
  38  closing slop standard_volume    0.000  m3
  39  closing slop mass               0.000  t

  40  closing 1S depth                 1367
  41  closing 1S temperature           44.5  °C
  42  closing 1S density              991.2  kg/m3
  43  closing 1S trim_correction        -59         interpolated
  44  closing 1S list_correction          0         interpolated
  45  closing 1S corrected_depth       1308
  46  closing 1S observed_volume    117.343  m3     interpolated
  47  closing 1S vcf                 0.9797         interpolated
  48  closing 1S standard_volume    114.961  m3
  49  closing 1S wcf                 0.9901  t/m3
  50  closing 1S mass               113.823  t

  51  closing total                  113.82  t

  52  delivered                      845.58  t

Change in the delivered mass, in tonnes, if one reading were a step lower or higher:
reading                 step  lower  higher
opening trim            0.05  +0.38   -0.38
opening list             0.1   0.00    0.00
opening 1P depth           1  -0.09   +0.10
opening 1P temperature   0.5  +0.15   -0.20
opening 1P density       0.1  -0.10   +0.05
opening 1S depth           1  -0.09   +0.10
opening 1S temperature   0.5  +0.19   -0.15
opening 1S density       0.1  -0.05   +0.05
closing trim            0.05  -0.19   +0.18
closing list             0.1  +0.09   -0.10
closing 1S depth           1  +0.09   -0.10
closing 1S temperature   0.5  -0.05   +0.03
closing 1S density       0.1  +0.01   -0.01
