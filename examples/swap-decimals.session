columns id price  -- Decimals are text, and a row that's deleted and added again is written twice.
unique price
row 1 9.50
row 2 10.50
row 3 "~1"
set #1 price=10.50
set #2 price=9.50
delete #3
add id=3 price="~1"
save
