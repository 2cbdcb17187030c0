line 8: save
  old: refused, nothing written
    update id=1 set stock=9  <- no row has id=1
  new: 1 conflict, nothing written
    id=5: someone else changed stock from 10 to 8
line 9: show
  old:  id  name    stock
    #1  1   "Tea"   9      (edited)
    #2  2   "Rice"  40
  new:  id  name    stock
    #1  5   "Chai"  9      (edited; theirs: stock=8)
    #2  2   "Rice"  40
line 10: #1 is id=1 in the old grid, but id=5 in the new
line 11: #1 is id=1 in the old grid, but id=5 in the new
line 12: save
  old: refused, nothing written
    update id=1 set stock=7  <- no row has id=1
  new: saved with 1 write
    update id=5 set stock=7
left unsaved on the old side: 1 row
1 final row differs
  old: id=5 name="Chai" stock=8
  new: id=5 name="Chai" stock=7
