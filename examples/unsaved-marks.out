line 7: save
  old: saved with 1 write
    update id=1 set stock=9
  new: 1 conflict, nothing written
    id=1: someone else changed stock from 10 to 8
line 14: show
  old:  id  stock
    #1  1   9
    #2  2   40     (edited)
    #3  3   5
    #4  4   1      (deleted)
  new:  id  stock
    #1  1   9      (edited; theirs: stock=8)
    #2  2   40
    #3  3   5
    #4  4   1      (deleted)
left unsaved on the old side: 2 rows
left unsaved on the new side: 2 rows
1 final row differs
  old: id=1 stock=9
  new: id=1 stock=8
