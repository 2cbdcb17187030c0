line 12: save
  old: refused, nothing written
    update id=103 set position=10  <- another row has position=10
    update id=101 set position=20
    update id=101 set name="Sea salt"
    update id=102 set position=30
    delete id=104
  new: saved with 5 writes
    delete id=104
    update id=101 set position=41
    update id=103 set position=10
    update id=102 set position=30
    update id=101 set name="Sea salt" position=20
left unsaved on the old side: 4 rows
4 final rows differ
  old: id=101 name="Salt" position=10
  new: id=101 name="Sea salt" position=20
  old: id=102 name="Pepper" position=20
  new: id=102 name="Pepper" position=30
  old: id=103 name="Cumin" position=30
  new: id=103 name="Cumin" position=10
  old: id=104 name="Paprika" position=40
  new: no row has id=104
