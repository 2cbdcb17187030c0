columns id email name  -- A kept row is added again, and its email has been taken.
unique email
row 1 ann@example.com Ann
set #1 name=Anna
other delete id=1
other insert id=2 email=ann@example.com name=Annie
save
keep all
save
delete #1
save
