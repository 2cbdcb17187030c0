line 6: save
  old: refused, nothing written
    update id=1 set id=null  <- id can't be null
    delete id=null
  new: saved with 1 write
    delete id=1
line 7: #1 is id=null in the old grid, but id=2 in the new
line 8: skipped on the new side: the grid has no such row
line 9: skipped on the old side: another row has id=1
left unsaved on the old side: 1 row
1 final row differs
  old: id=1 name="Ann"
  new: id=1 name="Cy"
