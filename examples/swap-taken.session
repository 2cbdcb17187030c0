columns id name  -- A temporary number passes over a taken one, and wraps around to 1.
row 1 Ann
row 2 Bo
row 3 Cy
set #1 id=4
set #2 id=3
set #3 id=2
save
other insert id=9223372036854775807 name=Di
set #1 id=3
set #2 id=2
save
