columns name level  -- Nulls and text don't count, and the largest number may be negative.
unique level
row Ann -5
row Bo -3
row Cy null
row Di "900"
set #1 level=-3
set #2 level=-5
save
