line 10: save
  old: refused, nothing written
    update id=1 set id=2  <- another row has id=2
    update id=2 set id=1
    update id=3 set id=4
    update id=4 set id=3
  new: saved with 6 writes
    update id=1 set id=5
    update id=2 set id=1
    update id=5 set id=2
    update id=3 set id=6
    update id=4 set id=3
    update id=6 set id=4
line 11: #1 is id=2 in the old grid, but id=1 in the new
line 12: #2 is id=1 in the old grid, but id=2 in the new
line 13: save
  old: refused, nothing written
    update id=1 set id=2  <- another row has id=2
    update id=2 set id=1
    update id=3 set id=4
    update id=4 set id=3
    update id=2 set id=2
    update id=1 set id=1
  new: saved with 3 writes
    update id=1 set id=5
    update id=2 set id=1
    update id=5 set id=2
left unsaved on the old side: 4 rows
2 final rows differ
  old: id=3 name="Cy"
  new: id=3 name="Di"
  old: id=4 name="Di"
  new: id=4 name="Cy"
