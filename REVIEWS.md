# Reviews

## 2027-01-08, at 97a5353

**No bug found.**

### What was tried
- 30,000 random sessions on the built program, against a separate model of NOTES.md. They mixed
  every kind of step, up to four unique columns, negative numbers, the 64-bit limits, and text such
  as `"~1"` and `"900"`. Every new grid, mark, conflict and write agreed. That's 84,000 saves, and
  4,900 writes of temporary values, each checked for the very number or text that the notes give.
  The old buffer and the list of differing rows were only read and tried by hand.
- The 15 given cases, and odd input: NUL, control characters, wide text, broken UTF-8, an unclosed
  quote, a stray CR, huge row numbers, columns named `set` and `all`, and an empty table.
- A link, a folder, a missing file among good ones, one file 20,000 times, a session doubled, the
  program's own report as its input, a full disk, and a missing main.foreign.
- Size. Two shuffled unique columns of 100,000 rows take 5 s, 2,000 unique columns 2 s, a million
  rows 20 s, and a 1.2 GB session 44 s. Every save reads the whole table, so even a one-cell save
  takes about half a second for each 100,000 rows.

### For the owner to decide
Each of these follows README.md or NOTES.md, but could hurt a user. A `/` separates lines.

1. **Edits that were never saved pass for agreement.** `columns id name / row 1 Ann / row 2 Bo /
   set #1 id=2 / set #2 id=1` prints just "final rows are the same", and exits with 0. Add the
   forgotten `save`, and two rows differ. Nothing says that edits were still pending. The exit code
   is also 0 when both sides refuse a save.
2. **A save can succeed with a different value from the one that I typed last.** `columns id stock
   / row 1 10 / set #1 stock=9 / other update id=1 set stock=8 / set #1 stock=10 / save` gives
   "saved with 0 writes", and the stock is 8. A cell that's typed back isn't edited, so there's no
   conflict. It's the same after I keep a 9 over their 9 and they then write 5: the 5 stands.
3. **Leading zeros are dropped without a warning.** `columns id zip / row 1 01234 /
   set #1 zip=02134 / save` proposes `update id=1 set zip=2134`. Such a code has to be quoted.
4. **Keeping a row that they deleted brings back old values in cells that I never edited.**
   `columns id name stock / row 1 Tea 10 / set #1 stock=9 / other update id=1 set name=Chai /
   other delete id=1 / save / keep #1 / save` inserts `name="Tea"`, as the grid last read it.
5. **A temporary number isn't always the one that the ticket gives.** This is the open question in
   NOTES.md. With the keys 1, 2 and 3, `set #1 id=4 / set #2 id=3 / set #3 id=2 / save` uses 5,
   since 4 is taken by then. With a key of 9223372036854775807 as well, swapping 1 and 2 uses 4.
   Both saves end with the right rows.
