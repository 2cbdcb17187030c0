-- Two rows trade keys.
columns id name
row 1 Ann
row 2 Bo

set #1 id=2
set #2 id=1
save
