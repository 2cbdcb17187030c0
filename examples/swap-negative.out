line 9: save
  old: refused, nothing written
    update name="Ann" set level=-3  <- another row has level=-3
    update name="Bo" set level=-5
  new: saved with 3 writes
    update name="Ann" set level=-2
    update name="Bo" set level=-5
    update name="Ann" set level=-3
left unsaved on the old side: 2 rows
2 final rows differ
  old: name="Ann" level=-5
  new: name="Ann" level=-3
  old: name="Bo" level=-3
  new: name="Bo" level=-5
