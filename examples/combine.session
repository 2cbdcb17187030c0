-- Many edits come to one write, and a row that's added and then deleted comes to none.
columns id email name
unique email
row 1 ann@example.com Ann

set #1 name=Anne
set #1 name="Anna Lee"
set #1 email=anna@example.com
add id=2 name=Oops
delete #2
save
