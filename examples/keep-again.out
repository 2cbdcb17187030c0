line 7: skipped on the old side: it can't settle conflicts
line 8: show
  old:  id  stock
    #1  1   9      (edited)
  new:  id  stock
    #1  1   9      (edited)
line 9: save
  old: saved with 1 write
    update id=1 set stock=9
  new: 1 conflict, nothing written
    id=1: someone else changed stock from 8 to 7
line 10: skipped on the old side: it can't settle conflicts
line 12: save
  old: saved with 1 write
    update id=1 set stock=10
  new: saved with 1 write
    update id=1 set stock=10
final rows are the same
