line 7: save
  old: refused, nothing written
    insert id=null email=null  <- id can't be null
    insert id=3 email="bo@x"
  new: 2 conflicts, nothing written
    a row would have no key: id=null email=null
    more than one row would have email="bo@x"
line 10: save
  old: refused, nothing written
    insert id=null email=null  <- id can't be null
    insert id=3 email="bo@x"
    update id=null set id=4
    update id=2 set email=null
  new: saved with 3 writes
    update id=2 set email=null
    insert id=4 email=null
    insert id=3 email="bo@x"
left unsaved on the old side: 3 rows
3 final rows differ
  old: id=2 email="bo@x"
  new: id=2 email=null
  old: no row has id=3
  new: id=3 email="bo@x"
  old: no row has id=4
  new: id=4 email=null
