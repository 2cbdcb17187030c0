line 8: save
  old: refused, nothing written
    update id=1 set id=4
    update id=2 set id=3  <- another row has id=3
    update id=3 set id=2
  new: saved with 4 writes
    update id=1 set id=4
    update id=2 set id=5
    update id=3 set id=2
    update id=5 set id=3
line 10: #1 is id=4 in the old grid, but id=2 in the new
line 12: save
  old: refused, nothing written
    update id=1 set id=4
    update id=2 set id=3  <- another row has id=3
    update id=3 set id=2
    update id=4 set id=3
    update id=3 set id=2
  new: saved with 3 writes
    update id=2 set id=1
    update id=3 set id=2
    update id=1 set id=3
left unsaved on the old side: 3 rows
2 final rows differ
  old: id=1 name="Ann"
  new: no row has id=1
  old: no row has id=4
  new: id=4 name="Ann"
