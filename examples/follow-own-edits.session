columns id name  -- Edits follow a row through a sort, a change to its key and a refresh.
row 1 Ann
row 2 Bo
add id=3 name=Cy
delete #3
set #1 name=Zed
sort name
set #3 id=9
refresh
set #3 name=Zoe
show
save
