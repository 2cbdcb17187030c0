columns id email position  -- A row takes all its temporary values in one write, and each column counts by itself.
unique email
unique position
row 1 ann@example.com 10
row 2 bo@example.com 20
set #1 id=2
set #1 email=bo@example.com
set #1 position=20
set #2 id=1
set #2 email=ann@example.com
set #2 position=10
save
