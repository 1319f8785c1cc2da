Date: 2026-12-08
Key: 2 | 4 | 5 = 42 and 45 cedis per bucket

Makola |   | Kejetia
 8 5 2 | 4 | 0 1 3
   1 0 | 5 | 2
