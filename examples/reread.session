columns id name stock  -- A save with conflicts reads the edited row again, and no other.
row 1 Tea 10
row 2 Rice 40
set #1 stock=9
other update id=1 set id=5 name=Chai stock=8
other update id=2 set stock=41
other insert id=3 name=Oil stock=5
save
show
revert #1
set #1 stock=7
save
