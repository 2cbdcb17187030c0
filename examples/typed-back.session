columns id stock  -- Typing a cell back doesn't settle it.
row 1 10
set #1 stock=9
other update id=1 set stock=8
save
set #1 stock=10
save
keep #1
set #1 stock=8
show
save
