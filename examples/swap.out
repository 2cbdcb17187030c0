line 8: save
  old: refused, nothing written
    update id=1 set id=2  <- another row has id=2
    update id=2 set id=1
  new: saved with 3 writes
    update id=1 set id=3
    update id=2 set id=1
    update id=3 set id=2
left unsaved on the old side: 2 rows
2 final rows differ
  old: id=1 name="Ann"
  new: id=1 name="Bo"
  old: id=2 name="Bo"
  new: id=2 name="Ann"
