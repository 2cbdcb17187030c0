line 11: save
  old: saved with 5 writes
    update id=1 set name="Anne"
    update id=1 set name="Anna Lee"
    update id=1 set email="anna@example.com"
    insert id=2 email=null name="Oops"
    delete id=2
  new: saved with 1 write
    update id=1 set email="anna@example.com" name="Anna Lee"
final rows are the same
