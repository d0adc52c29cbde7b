line  figure                        value
   1  opening trim                   1.60
   2  opening list                    0.0

   3  opening 1P depth               1412
   4  opening 1P temperature         44.0  °C
   5  opening 1P density            991.2  kg/m3
   6  opening 1P trim_correction      -59         interpolated
   7  opening 1P list_correction        0         interpolated
   8  opening 1P corrected_depth     1353
   9  opening 1P observed_volume  122.040  m3     interpolated
  10  opening 1P vcf               0.9801         interpolated
  11  opening 1P standard_volume  119.611  m3
  12  opening 1P wcf               0.9901  t/m3
  13  opening 1P mass             118.427  t

  14  opening 1S depth               1367
  15  opening 1S temperature         44.5  °C
  16  opening 1S density            991.2  kg/m3
  17  opening 1S trim_correction      -59         interpolated
  18  opening 1S list_correction        0         interpolated
  19  opening 1S corrected_depth     1308
  20  opening 1S observed_volume  117.343  m3     interpolated
  21  opening 1S vcf               0.9797         interpolated
  22  opening 1S standard_volume  114.961  m3
  23  opening 1S wcf               0.9901  t/m3
  24  opening 1S mass             113.823  t

  25  opening total                232.25  t

  26  closing trim                   0.75
  27  closing list                   -0.5

  28  closing 1P depth               5230
  29  closing 1P temperature         45.5  °C
  30  closing 1P density            991.2  kg/m3
  31  closing 1P trim_correction      -32         interpolated
  32  closing 1P list_correction        6         interpolated
  33  closing 1P corrected_depth     5204
  34  closing 1P observed_volume  498.078  m3     interpolated
  35  closing 1P vcf               0.9791         interpolated
  36  closing 1P standard_volume  487.668  m3
  37  closing 1P wcf               0.9901  t/m3
  38  closing 1P mass             482.840  t

  39  closing 1S depth               5185
  40  closing 1S temperature         46.0  °C
  41  closing 1S density            991.2  kg/m3
  42  closing 1S trim_correction      -32         interpolated
  43  closing 1S list_correction       -6         interpolated
  44  closing 1S corrected_depth     5147
  45  closing 1S observed_volume  491.800  m3     interpolated
  46  closing 1S vcf               0.9787         interpolated
  47  closing 1S standard_volume  481.325  m3
  48  closing 1S wcf               0.9901  t/m3
  49  closing 1S mass             476.560  t

  50  closing total                959.40  t

  51  delivered                   -727.15  t      the barge gained fuel: are the gaugings swapped?

Gained 364.413 t, so check its readings: 1P
Gained 362.737 t, so check its readings: 1S

What each tank gave, in tonnes:
1P         -364.41
1S         -362.74
delivered  -727.15

Change in the delivered mass, in tonnes, if one reading were a step lower or higher:
reading                 step  lower  higher
opening trim            0.05  +0.37   -0.37
opening list             0.1   0.00    0.00
opening 1P depth           1  -0.09   +0.09
opening 1P temperature   0.5  +0.04   -0.05
opening 1P density       0.1  -0.01   +0.01
opening 1S depth           1  -0.09   +0.09
opening 1S temperature   0.5  +0.05   -0.03
opening 1S density       0.1  -0.01   +0.01
closing trim            0.05  -0.38   +0.38
closing list             0.1   0.00    0.00
closing 1P depth           1  +0.09   -0.10
closing 1P temperature   0.5  -0.15   +0.20
closing 1P density       0.1  +0.10   -0.05
closing 1S depth           1  +0.09   -0.10
closing 1S temperature   0.5  -0.19   +0.15
closing 1S density       0.1  +0.05   -0.05
