line 7: save
  old: refused, nothing written
    update id=1 set id=2  <- another row has id=2
    update id=2 set id=1
  new: saved with 3 writes
    update id=1 set id=8
    update id=2 set id=1
    update id=8 set id=2
line 8: show
  old:  id  name
    #1  2   "Ann"  (edited)
    #2  1   "Bo"   (edited)
    #3  7   "Cy"
  new:  id  name
    #1  1   "Bo"
    #2  2   "Ann"
    #3  7   "Cy"
left unsaved on the old side: 2 rows
2 final rows differ
  old: id=1 name="Ann"
  new: id=1 name="Bo"
  old: id=2 name="Bo"
  new: id=2 name="Ann"
