columns id name  -- A row that someone else added counts, though the grid hasn't read it.
row 1 Ann
row 2 Bo
set #1 id=2
set #2 id=1
other insert id=50 name=Cy
save
