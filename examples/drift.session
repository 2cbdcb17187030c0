columns id name  -- Once the sides drift apart, each skips the steps that it cannot take.
row 1 Ann
row 2 Bo
set #1 id=null
delete #1
save
revert #1
delete #2
other insert id=1 name=Cy
other delete id=2
