line 11: show
  old:  id  v
    #1  6   -1    (edited)
    #2  1   "Z"
    #3  3   "9"
    #4  2   10
    #5  4   10
    #6  7   9
    #7  5   null
  new:  id  v
    #1  6   -1    (edited)
    #2  1   "Z"
    #3  3   "9"
    #4  2   10
    #5  4   10
    #6  7   9
    #7  5   null
line 13: show
  old:  id  v
    #1  1   "Z"
    #2  3   "9"
    #3  2   10
    #4  4   10
    #5  7   9
    #6  6   -1    (edited)
    #7  5   null
  new:  id  v
    #1  1   "Z"
    #2  3   "9"
    #3  2   10
    #4  4   10
    #5  7   9
    #6  6   -1    (edited)
    #7  5   null
left unsaved on the old side: 1 row
left unsaved on the new side: 1 row
final rows are the same
