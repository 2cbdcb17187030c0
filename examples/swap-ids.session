columns id name  -- The temporary key is one more than the largest, even in a row that isn't edited.
row 1 Ann
row 2 Bo
row 7 Cy
set #1 id=2
set #2 id=1
save
show
