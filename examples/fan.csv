# A 12-bit reading, and a fan's duty out of 4095.
1000, 800
3000, 3600
