columns id stock price  -- Settle one column in every row, and then the rest.
row 1 10 300
row 2 40 150
row 3 5 900
set #1 stock=9
set #1 price=320
set #2 price=160
delete #3
other update id=1 set id=7 stock=8 price=310
other update id=2 set price=160
other update id=3 set price=950
refresh
keep all price
sort price desc
show
take all
show
save
