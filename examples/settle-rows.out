line 15: show
  old:  id  name    stock
    #1  1   "Tea"   9      (edited)
    #2  2   "Rice"  39     (edited)
    #3  3   "Oil"   5      (deleted)
    #4  4   "Salt"  7      (deleted)
  new:  id  name        stock
    #1  1   "Tea"       9      (edited; theirs: deleted)
    #2  2   "Rice"      39     (edited; theirs: deleted)
    #3  3   "Oil"       6      (deleted; theirs: stock=6)
    #4  4   "Sea salt"  8      (deleted; theirs: name="Sea salt" stock=8)
line 16: skipped on the old side: it can't settle conflicts
line 17: skipped on the old side: it can't settle conflicts
line 18: skipped on the old side: it can't settle conflicts
line 19: skipped on the old side: it can't settle conflicts
line 20: show
  old:  id  name    stock
    #1  1   "Tea"   9      (edited)
    #2  2   "Rice"  39     (edited)
    #3  3   "Oil"   5      (deleted)
    #4  4   "Salt"  7      (deleted)
  new:  id  name        stock
    #1  1   "Tea"       9      (added)
    #2  2   "Rice"      39     (deleted)
    #3  3   "Oil"       6      (deleted)
    #4  4   "Sea salt"  8
line 21: save
  old: refused, nothing written
    update id=1 set stock=9  <- no row has id=1
    update id=2 set stock=39
    delete id=3
    delete id=4
  new: saved with 2 writes
    delete id=3
    insert id=1 name="Tea" stock=9
left unsaved on the old side: 4 rows
2 final rows differ
  old: no row has id=1
  new: id=1 name="Tea" stock=9
  old: id=3 name="Oil" stock=6
  new: no row has id=3
