columns id stock  -- A kept cell conflicts with a change that the grid hadn't read.
row 1 10
set #1 stock=9
other update id=1 set stock=8
refresh
other update id=1 set stock=7
keep #1
show
save
keep #1 stock
set #1 stock=10
save
