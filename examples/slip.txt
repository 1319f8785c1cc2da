Title: Onions, with two slips of the pen
Key: 2 | 5 = 25 cedis

2L | 0 3 7
2H | 5 5 8
3L | 1 4 2
