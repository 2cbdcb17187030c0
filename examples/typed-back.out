line 5: save
  old: saved with 1 write
    update id=1 set stock=9
  new: 1 conflict, nothing written
    id=1: someone else changed stock from 10 to 8
line 7: save
  old: saved with 1 write
    update id=1 set stock=10
  new: 1 conflict, nothing written
    id=1: someone else changed stock from 10 to 8
line 8: skipped on the old side: it can't settle conflicts
line 10: show
  old:  id  stock
    #1  1   8      (edited)
  new:  id  stock
    #1  1   8
line 11: save
  old: saved with 1 write
    update id=1 set stock=8
  new: saved with 0 writes
final rows are the same
