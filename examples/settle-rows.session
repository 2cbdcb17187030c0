columns id name stock  -- Settle rows that one side or the other has deleted.
row 1 Tea 10
row 2 Rice 40
row 3 Oil 5
row 4 Salt 7
set #1 stock=9
set #2 stock=39
delete #3
delete #4
other delete id=1
other delete id=2
other update id=3 set stock=6
other update id=4 set name="Sea salt" stock=8
refresh
show
keep #1
take #2
keep #3
take #4
show
save
