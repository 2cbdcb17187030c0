columns id stock  -- Each side counts the rows that its own grid marks.
row 1 10
row 2 40
row 3 5
set #1 stock=9
other update id=1 set stock=8
save
set #2 stock=39
set #2 stock=40
add id=4 stock=1
delete #4
delete #3
revert #3
show
