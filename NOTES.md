# Notes

## Open questions
- Does a collector who records whole cedis write 41.80 as 41 or as 42? Stem plots usually cut digits off, so that's how finer prices are brought to a coarser precision. If collectors round, cut prices will sit about half a leaf below theirs.
- Redrawing has to preserve every price, but plots of different precision can only share a plot if some prices change. So they're refused until the user names a precision, and the loss is listed both times. Should it go ahead unasked?

## Rules that must always hold
1. Each digit beside a stem is one quote, worth what the key says. Digits on the left are read outward from the center.
2. A digit on a row that can't hold it is pointed out to me, and no price from that plot is used.
3. Redrawing keeps every price, in its own market, as many times as it was quoted.
4. Plots of different precision are never combined without telling me which prices lose detail.
5. A market's median is exact, with at least half of its quotes at or below it, and at least half at or above it.
6. Prices in different units are never mixed.
