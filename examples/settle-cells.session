columns id name stock price  -- Take one cell and keep another.
row 1 Tea 10 300
row 2 Rice 40 150
set #1 name="Green tea"
set #1 stock=9
set #1 price=320
other update id=1 set stock=8 price=310
save
show
take #1 stock name
show
keep #1
save
