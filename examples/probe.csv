# A thermistor probe, calibrated only from 300 to 3900.
# A 12-bit reading, and the temperature in hundredths of a degree.
300,   -2293
400,   -1785
500,   -1365
600,   -1001
700,    -676
800,    -379
900,    -103
1000,    157
1100,    404
1200,    641
1300,    871
1400,   1095
1500,   1315
1600,   1532
1700,   1747
1800,   1962
1900,   2178
2000,   2395
2100,   2615
2200,   2838
2300,   3067
2400,   3302
2500,   3545
2600,   3798
2700,   4062
2800,   4341
2900,   4636
3000,   4952
3100,   5295
3200,   5669
3300,   6085
3400,   6555
3500,   7098
3600,   7745
3700,   8549
3800,   9615
3900,  11192
