line 7: save
  old: refused, nothing written
    update id=1 set name="Anna"  <- no row has id=1
  new: 1 conflict, nothing written
    id=1: someone else deleted the row
line 8: skipped on the old side: it can't settle conflicts
line 9: save
  old: refused, nothing written
    update id=1 set name="Anna"  <- no row has id=1
  new: 1 conflict, nothing written
    more than one row would have email="ann@example.com"
line 11: save
  old: refused, nothing written
    update id=1 set name="Anna"  <- no row has id=1
    delete id=1
  new: saved with 0 writes
left unsaved on the old side: 1 row
final rows are the same
