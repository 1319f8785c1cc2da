Title: Tomatoes, week 2
Key: 6 | 3 | 9 = GH₵36 and GH₵39 per bucket

Kejetia |    | Makola
     12 | LO |
   9866 |  3 | 9
   5310 |  4 | 24557
        |  5 | 0036
