line 13: skipped on the old side: it can't settle conflicts
line 15: show
  old:  id  stock  price
    #1  3   5      900    (deleted)
    #2  1   9      320    (edited)
    #3  7   8      310
    #4  2   40     160    (edited)
  new:  id  stock  price
    #1  3   5      950    (deleted; theirs: price=950)
    #2  7   9      320    (edited; theirs: stock=8)
    #3  2   40     160
line 16: skipped on the old side: it can't settle conflicts
line 17: show
  old:  id  stock  price
    #1  3   5      900    (deleted)
    #2  1   9      320    (edited)
    #3  7   8      310
    #4  2   40     160    (edited)
  new:  id  stock  price
    #1  3   5      950
    #2  7   8      320    (edited)
    #3  2   40     160
line 18: save
  old: refused, nothing written
    update id=1 set stock=9  <- no row has id=1
    update id=1 set price=320
    update id=2 set price=160
    delete id=3
  new: saved with 1 write
    update id=7 set price=320
left unsaved on the old side: 3 rows
1 final row differs
  old: id=7 stock=8 price=310
  new: id=7 stock=8 price=320
