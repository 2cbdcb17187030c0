line 10: save
  old: refused, nothing written
    update id=1 set price="10.50"  <- another row has price="10.50"
    update id=2 set price="9.50"
    delete id=3
    insert id=3 price="~1"
  new: saved with 5 writes
    delete id=3
    update id=1 set price="~2"
    update id=2 set price="9.50"
    update id=1 set price="10.50"
    insert id=3 price="~1"
left unsaved on the old side: 4 rows
2 final rows differ
  old: id=1 price="9.50"
  new: id=1 price="10.50"
  old: id=2 price="10.50"
  new: id=2 price="9.50"
