Date: 2026-12-08
Key: 4 | 5 = 45 cedis

  | Makola
4 | 1 7 2
5 | 3 4
