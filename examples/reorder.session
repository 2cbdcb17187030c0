columns id name position  -- A row that the save deletes still counts toward the largest position.
unique position
row 101 Salt 10
row 102 Pepper 20
row 103 Cumin 30
row 104 Paprika 40
set #3 position=10
set #1 position=20
set #1 name="Sea salt"
set #2 position=30
delete #4
save
