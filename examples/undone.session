columns id stock  -- Neither a cell typed back in time nor a reverted new row is written.
row 1 10
set #1 stock=9
other update id=1 set stock=8
set #1 stock=10
save
add id=2 stock=5
delete #2
revert #2
save
