Title: Tomatoes, week 1
Key: 2 | 4 | 5 = 42 and 45 cedis per bucket

 Makola |    | Kejetia
        | 3L | 2 4
      8 | 3H | 5 5 8
3 2 0 0 | 4L | 0 0 2
  8 5 5 | 4H | 6
    2 0 | 5L |
     95 | HI |
