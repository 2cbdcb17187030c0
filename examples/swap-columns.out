line 12: save
  old: refused, nothing written
    update id=1 set id=2  <- another row has id=2
    update id=2 set email="bo@example.com"
    update id=2 set position=20
    update id=2 set id=1
    update id=1 set email="ann@example.com"
    update id=1 set position=10
  new: saved with 3 writes
    update id=1 set id=3 email="~1" position=21
    update id=2 set id=1 email="ann@example.com" position=10
    update id=3 set id=2 email="bo@example.com" position=20
left unsaved on the old side: 2 rows
final rows are the same
