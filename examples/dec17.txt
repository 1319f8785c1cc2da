Date: 2026-12-17
Key: 4 | 5 = 45 cedis per bucket

  | Makola
4 | 9
5 | 3 5 7
