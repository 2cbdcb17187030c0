columns id v  -- Null sorts first, then numbers, and then text. An edit moves no row.
row 5 null
row 4 10
row 3 "9"
row 2 10
row 1 Z
row 6 a
row 7 9
sort v desc
set #1 v=-1
show
refresh
show
