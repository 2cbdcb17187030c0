line 4: save
  old: saved with 2 writes
    insert id=0 a=-7 b="0.5" c="0123abc" d="+1555" e="02134" f=null
    insert id=10 a="O'Neil" b="1,000" c="Nullable" d="NULL" e="8," f="'tis"
  new: saved with 2 writes
    insert id=0 a=-7 b="0.5" c="0123abc" d="+1555" e="02134" f=null
    insert id=10 a="O'Neil" b="1,000" c="Nullable" d="NULL" e="8," f="'tis"
left unsaved on the old side: 1 row
left unsaved on the new side: 1 row
final rows are the same
