columns id name  -- The save is forgotten, so neither table changes.
row 1 Ann
row 2 Bo
set #1 id=2
set #2 id=1
