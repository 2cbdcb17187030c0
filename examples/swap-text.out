line 11: save
  old: refused, nothing written
    update id=1 set id=2  <- another row has id=2
    update id=2 set id=1
    update id=3 set code="D"
    update id=4 set code="C"
  new: saved with 6 writes
    update id=1 set id=5
    update id=2 set id=1
    update id=5 set id=2
    update id=3 set code="~1"
    update id=4 set code="C"
    update id=3 set code="D"
left unsaved on the old side: 4 rows
4 final rows differ
  old: id=1 code="A"
  new: id=1 code="B"
  old: id=2 code="B"
  new: id=2 code="A"
  old: id=3 code="C"
  new: id=3 code="D"
  old: id=4 code="D"
  new: id=4 code="C"
