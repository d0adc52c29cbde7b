line  figure                        value
   1  opening trim                   0.50
   2  opening list                    0.0

   3  opening 2C depth               3500
   4  opening 2C temperature         42.0  °C
   5  opening 2C density            987.5  kg/m3
   6  opening 2C trim_correction        0         the volume table allows for trim
   7  opening 2C list_correction        0         no table
   8  opening 2C corrected_depth     3500
   9  opening 2C observed_volume  356.575  m3     interpolated
  10  opening 2C vcf               0.9814         interpolated
  11  opening 2C standard_volume  349.943  m3
  12  opening 2C wcf               0.9875  t/m3
  13  opening 2C mass             345.569  t

  14  opening total                345.57  t

  15  closing trim                   2.00
  16  closing list                    0.0

  17  closing 2C depth               2000
  18  closing 2C temperature         40.0  °C
  19  closing 2C density            985.0  kg/m3
  20  closing 2C trim_correction        0         the volume table allows for trim
  21  closing 2C list_correction        0         no table
  22  closing 2C corrected_depth     2000
  23  closing 2C observed_volume  196.300  m3     table entry
  24  closing 2C vcf               0.9827         table entry
  25  closing 2C standard_volume  192.904  m3
  26  closing 2C wcf               0.9850  t/m3
  27  closing 2C mass             190.010  t

  28  closing total                190.01  t

  29  delivered                    155.56  t

Change in the delivered mass, in tonnes, if one reading were a step lower or higher:
reading                 step    lower   higher
opening trim            0.05    +0.14    -0.15
opening list             0.1  refused  refused
opening 2C depth           1    -0.10    +0.10
opening 2C temperature   0.5    +0.10    -0.14
opening 2C density       0.1    -0.04    +0.03
closing trim            0.05    -0.13  refused
closing list             0.1  refused  refused
closing 2C depth           1    +0.09    -0.10
closing 2C temperature   0.5    -0.06    +0.06
closing 2C density       0.1    +0.02    -0.02
