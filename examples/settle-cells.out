line 8: save
  old: saved with 3 writes
    update id=1 set name="Green tea"
    update id=1 set stock=9
    update id=1 set price=320
  new: 2 conflicts, nothing written
    id=1: someone else changed stock from 10 to 8
    id=1: someone else changed price from 300 to 310
line 9: show
  old:  id  name         stock  price
    #1  1   "Green tea"  9      320
    #2  2   "Rice"       40     150
  new:  id  name         stock  price
    #1  1   "Green tea"  9      320    (edited; theirs: stock=8 price=310)
    #2  2   "Rice"       40     150
line 10: skipped on the old side: it can't settle conflicts
line 11: show
  old:  id  name         stock  price
    #1  1   "Green tea"  9      320
    #2  2   "Rice"       40     150
  new:  id  name         stock  price
    #1  1   "Green tea"  8      320    (edited; theirs: price=310)
    #2  2   "Rice"       40     150
line 12: skipped on the old side: it can't settle conflicts
line 13: save
  old: saved with 0 writes
  new: saved with 1 write
    update id=1 set name="Green tea" price=320
1 final row differs
  old: id=1 name="Green tea" stock=9 price=320
  new: id=1 name="Green tea" stock=8 price=320
