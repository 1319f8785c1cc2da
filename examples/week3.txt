Title: Tomatoes, week 3
Key: 0 | 42 | 5 = 42.00 and 42.50 cedis per bucket

Makola |    | Kejetia
       | 40 | 0 5 5
       | 41 |
     0 | 42 | 5
   8 5 | 43 |
