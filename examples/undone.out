line 6: save
  old: saved with 2 writes
    update id=1 set stock=9
    update id=1 set stock=10
  new: saved with 0 writes
line 10: save
  old: saved with 0 writes
  new: saved with 0 writes
1 final row differs
  old: id=1 stock=10
  new: id=1 stock=8
