Key: 2 | 4 | 5 = 42 and 45 cedis per bucket

Makolla |   | Kejetia
      9 | 4 | 4 6
  7 5 3 | 5 | 0
