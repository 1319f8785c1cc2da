Date: 2027-01-05
Key: 4 | 5 = 45 cedis per bucket

  | Makola
5 | 0 3
