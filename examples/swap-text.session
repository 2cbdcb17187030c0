columns id code  -- A row that gives up only numbers doesn't use up a temporary text.
unique code
row 1 A
row 2 B
row 3 C
row 4 D
set #1 id=2
set #2 id=1
set #3 code=D
set #4 code=C
save
