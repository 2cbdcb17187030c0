columns id email  -- A null key and a duplicate are conflicts, until they are mended.
unique email
row 1 null
row 2 bo@x
add
add id=3 email=bo@x
save
set #3 id=4
set #2 email=null
save
