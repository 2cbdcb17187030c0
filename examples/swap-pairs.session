columns id name  -- Each temporary number is one more than the last, and the next save starts afresh.
row 1 Ann
row 2 Bo
row 3 Cy
row 4 Di
set #1 id=2
set #2 id=1
set #3 id=4
set #4 id=3
save
set #1 id=2
set #2 id=1
save
