# Reviews

## 2027-01-08, at 97a5353

**No bug found.**

### What was tried
- 30,000 random sessions on the built program, against a separate model of NOTES.md. They mixed
  every kind of step, up to four unique columns, negative numbers, the 64-bit limits, and text such
  as `"~1"` and `"900"`. Every new grid, mark, conflict and write agreed. That's 84,000 saves, and
  4,900 writes of temporary values, each checked for the very number or text that the notes give.
  The old buffer and the list of differing rows were only read and tried by hand.
- The 15 given cases, and odd input: NUL, control characters, wide text, broken UTF-8, an unclosed
  quote, a stray CR, huge row numbers, columns named `set` and `all`, and an empty table.
- A link, a folder, a missing file among good ones, one file 20,000 times, a session doubled, the
  program's own report as its input, a full disk, and a missing main.foreign.
- Size. Two shuffled unique columns of 100,000 rows take 5 s, 2,000 unique columns 2 s, a million
  rows 20 s, and a 1.2 GB session 44 s. Every save reads the whole table, so even a one-cell save
  takes about half a second for each 100,000 rows.

### For the owner to decide
Each of these follows README.md or NOTES.md, but could hurt a user. A `/` separates lines.

1. **Edits that were never saved pass for agreement.** `columns id name / row 1 Ann / row 2 Bo /
   set #1 id=2 / set #2 id=1` prints just "final rows are the same", and exits with 0. Add the
   forgotten `save`, and two rows differ. Nothing says that edits were still pending. The exit code
   is also 0 when both sides refuse a save.
2. **A save can succeed with a different value from the one that I typed last.** `columns id stock
   / row 1 10 / set #1 stock=9 / other update id=1 set stock=8 / set #1 stock=10 / save` gives
   "saved with 0 writes", and the stock is 8. A cell that's typed back isn't edited, so there's no
   conflict. It's the same after I keep a 9 over their 9 and they then write 5: the 5 stands.
3. **Leading zeros are dropped without a warning.** `columns id zip / row 1 01234 /
   set #1 zip=02134 / save` proposes `update id=1 set zip=2134`. Such a code has to be quoted.
4. **Keeping a row that they deleted brings back old values in cells that I never edited.**
   `columns id name stock / row 1 Tea 10 / set #1 stock=9 / other update id=1 set name=Chai /
   other delete id=1 / save / keep #1 / save` inserts `name="Tea"`, as the grid last read it.
5. **A temporary number isn't always the one that the ticket gives.** This is the open question in
   NOTES.md. With the keys 1, 2 and 3, `set #1 id=4 / set #2 id=3 / set #3 id=2 / save` uses 5,
   since 4 is taken by then. With a key of 9223372036854775807 as well, swapping 1 and 2 uses 4.
   Both saves end with the right rows.

## 2027-01-08, a second review, at d2ad8d4

**No bug found.** This one looked where the first didn't.

### What was tried
- The old buffer, the Go table and the list of differing rows. 10,000 random sessions on the built
  program were compared with a separate model whose tables are in SQLite. The exit codes and every
  line of the reports agreed, with 92,000 old saves, 42,000 steps that one side skipped and 6,400
  differing rows. The new buffer's conflicts were compared in any order. Its 26,000 printed writes
  were run on SQLite, which took them all and ended with the wanted rows.
- Every Unicode character, raw and escaped, through a save on both sides and a `show`. All came
  back unchanged.
- Each example cut short at every byte, and 100,000 damaged copies. Each gave a report or one
  mistake, and none panicked.
- Running it through a link, with no environment, on one core, with odd file names, into a slow
  pipe, and with its report added to its own input. Pausing it does no harm. If its Go process is
  killed, it says so and exits with 101. Memory doesn't grow with the number of files.
- Other shapes of 100,000 rows: keys that could hash alike, 200-byte keys, keys from `~0` up, all
  null, all the same, all deleted and added again, and all deleted by someone else and kept. Each
  takes at most 6 s, as do 1,000 rows of 1,600 columns, and 100,000 saves of a one-row table.

### For the owner to decide
These go on from the five above, which still stand.

6. **`keep` can override a value that was never printed.** `columns id stock / row 1 10 /
   set #1 stock=9 / other update id=1 set stock=8 / save / other update id=1 set stock=2 / refresh /
   keep #1 / save` reports only the change to 8, and then writes 9 over the 2. That follows rule 8,
   since the refresh read the 2, but only a `show` would have printed it as a conflict.
7. **Decimals are text, so the ticket's trouble remains for them.** `columns id position /
   unique position / row 1 1.5 / row 2 2.5 / set #1 position=2.5 / set #2 position=1.5 / save`
   proposes `update id=1 set position="~1"`. Prices sort as 10, 10.50, 9.50.
8. **SQL's habits give text without a warning.** `other update id=1 set stock=8, price=310` stores
   `"8,"`, and `set #1 email=NULL` writes `"NULL"`.
9. **A row that's deleted and then added again is written, even if it's identical.**
   `columns id name / row 1 Ann / delete #1 / add id=1 name=Ann / save` proposes a delete and an
   insert. README.md's "a save that changes nothing has no writes" holds only because the new row
   has another hidden id. In a real database, that delete could cascade.
10. **Deleting an added row can't be undone.** `columns id name / add id=1 name=Ann / delete #1 /
    revert #1 / save` writes nothing, and the revert is accepted though it does nothing. It's the
    same for a row that I kept after they deleted it.
11. **Many saves of a large table are slow.** With 100,000 rows of 10 columns, 100 one-cell saves
    take 110 s, against 3 s for the same edits unsaved. 1,000 saves of 10,000 rows take 37 s. It
    isn't counted as a bug, since each save is meant to read the table and reload both grids.
