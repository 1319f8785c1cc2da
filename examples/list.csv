market,price
Makola,42
Makola,45
Makola,51
