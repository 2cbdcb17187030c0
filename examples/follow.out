line 12: show
  old:  id  name   city
    #1  1   "Ann"  "Accra"  (edited)
    #2  9   "Ann"  "Oslo"
  new:  id  name   city
    #1  1   "Bo"   "Lima"
    #2  9   "Ann"  "Accra"  (edited)
line 13: save
  old: saved with 1 write
    update id=1 set city="Accra"
  new: saved with 1 write
    update id=9 set city="Accra"
2 final rows differ
  old: id=1 name="Bo" city="Accra"
  new: id=1 name="Bo" city="Lima"
  old: id=9 name="Ann" city="Oslo"
  new: id=9 name="Ann" city="Accra"
