line 11: show
  old:  id  name
    #1  2   "Bo"
    #2  3   "Cy"   (deleted)
    #3  9   "Zoe"  (edited)
  new:  id  name
    #1  2   "Bo"
    #2  3   "Cy"   (deleted)
    #3  9   "Zoe"  (edited)
line 12: save
  old: saved with 5 writes
    insert id=3 name="Cy"
    delete id=3
    update id=1 set name="Zed"
    update id=1 set id=9
    update id=9 set name="Zoe"
  new: saved with 1 write
    update id=1 set id=9 name="Zoe"
final rows are the same
