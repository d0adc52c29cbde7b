line  figure                        value
   1  opening trim                   0.00
   2  opening list                    0.0

   3  opening 1P depth               6000
   4  opening 1P temperature         40.0  °C
   5  opening 1P density            990.0  kg/m3
   6  opening 1P trim_correction        0         table entry
   7  opening 1P list_correction        0         table entry
   8  opening 1P corrected_depth     6000
   9  opening 1P observed_volume    576.0  m3     table entry 575.96, then rounded
  10  opening 1P vcf                0.983         table entry 0.9828, then rounded
  11  opening 1P standard_volume  566.208  m3
  12  opening 1P wcf               0.9889  t/m3
  13  opening 1P mass             559.923  t

  14  opening 1S depth               5000
  15  opening 1S temperature         60.0  °C
  16  opening 1S density            990.0  kg/m3
  17  opening 1S trim_correction        0         interpolated
  18  opening 1S list_correction        0         interpolated
  19  opening 1S corrected_depth     5000
  20  opening 1S observed_volume    477.4  m3     table entry 477.43, then rounded
  21  opening 1S vcf                0.969         table entry
  22  opening 1S standard_volume  462.601  m3
  23  opening 1S wcf               0.9889  t/m3
  24  opening 1S mass             457.466  t

  25  opening total               1017.39  t

  26  closing trim                   1.60
  27  closing list                    0.0

  28  closing 1P depth               1412
  29  closing 1P temperature         44.0  °C
  30  closing 1P density            991.2  kg/m3
  31  closing 1P trim_correction      -59         interpolated
  32  closing 1P list_correction        0         interpolated
  33  closing 1P corrected_depth     1353
  34  closing 1P observed_volume    122.0  m3     interpolated
  35  closing 1P vcf                0.980         interpolated
  36  closing 1P standard_volume  119.560  m3
  37  closing 1P wcf               0.9901  t/m3
  38  closing 1P mass             118.376  t

  39  closing 1S depth               1367
  40  closing 1S temperature         44.5  °C
  41  closing 1S density            991.2  kg/m3
  42  closing 1S trim_correction      -59         interpolated
  43  closing 1S list_correction        0         interpolated
  44  closing 1S corrected_depth     1308
  45  closing 1S observed_volume    117.3  m3     interpolated
  46  closing 1S vcf                0.980         interpolated
  47  closing 1S standard_volume  114.954  m3
  48  closing 1S wcf               0.9901  t/m3
  49  closing 1S mass             113.816  t

  50  closing total                232.19  t

  51  delivered                    785.20  t

Change in the delivered mass, in tonnes, if one reading were a step lower or higher:
reading                 step    lower   higher
opening trim            0.05  refused    -0.39
opening list             0.1  refused     0.00
opening 1P depth           1    -0.10  refused
opening 1P temperature   0.5     0.00    -0.57
opening 1P density       0.1    -0.06    +0.06
opening 1S depth           1    -0.10    +0.10
opening 1S temperature   0.5     0.00  refused
opening 1S density       0.1    -0.05    +0.05
closing trim            0.05    -0.39    +0.19
closing list             0.1     0.00     0.00
closing 1P depth           1    +0.09    -0.10
closing 1P temperature   0.5     0.00     0.00
closing 1P density       0.1    +0.01    -0.01
closing 1S depth           1    +0.09    -0.10
closing 1S temperature   0.5     0.00    +0.11
closing 1S density       0.1    +0.01    -0.01
