# A 12-bit reading, and the temperature in hundredths of a degree.
0,    -4000
211,  -1000
613,   1500
1777,  4000
3001,  6500
3733,  9500
4095, 15000
