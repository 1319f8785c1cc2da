Date: 2027-01-05
Key: 44 | 8 = 44.8 cedis per bucket

   | Makola
44 | 8 9 9
