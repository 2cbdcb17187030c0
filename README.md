# Pending edits in the grid

Users of a query console edit rows in a grid and save them all at once. This command runs the same
editing sessions through two change buffers, each on its own copy of one table, and prints their
proposed writes, any conflicts and the final rows that differ.

- **The old buffer** and the in-memory table are the Go package in console/. It replays every edit
  literally, by key, in one transaction. The table checks its unique columns after each write.
- **The new buffer** is in Stet, in src/, and saves to the same Go table. It combines each row's
  edits, follows rows by the table's hidden ids, and writes nothing if there's a conflict. It orders
  its writes so that a unique value is freed before it's taken. When rows trade values, one of them
  holds a temporary value inside the transaction. For a number, that's the next one above the
  column's largest, and for text it's `"~1"`, `"~2"` and so on. NOTES.md has the details.

## Running it

`stet build` writes tmp/main, and needs Go 1.23 and a C compiler. Keep main.foreign beside it.
Give it any number of session files, or one session on standard input.

    $ cat examples/swap.session
    -- Two rows trade keys.
    columns id name
    row 1 Ann
    row 2 Bo

    set #1 id=2
    set #2 id=1
    save
    $ tmp/main examples/swap.session
    line 8: save
      old: refused, nothing written
        update id=1 set id=2  <- another row has id=2
        update id=2 set id=1
      new: saved with 3 writes
        update id=1 set id=3
        update id=2 set id=1
        update id=3 set id=2
    left unsaved on the old side: 2 rows
    2 final rows differ
      old: id=1 name="Ann"
      new: id=1 name="Bo"
      old: id=2 name="Bo"
      new: id=2 name="Ann"

There are more in examples/.

Just before the final rows, each side says how many rows it has left unsaved. Those are the rows
that a last `show` would mark as edited, added or deleted, whether their save was refused or never
tried. A side with none has no line.

The exit code goes by the final rows alone. Like diff's, it's 0 if they're the same and 1 if any
differ. It's 2 if a session can't be read or has a mistake, or its report can't be printed.

## Sessions

A session gives its table and then its steps, one on each line. `--` begins a comment. It's a
mistake straight after a bare word, so put a space before it, or quote text that has it. Lines end
with LF or CR LF, and any other CR is a mistake.

| Line | Meaning |
|-|-|
| `columns id email name` | The columns. The first is the key, which is unique and never null. |
| `unique email` | More columns that are each unique, apart from nulls. |
| `row 1 ann@example.com Ann` | A row that the table starts with. |
| `set #1 name="Anna Lee"` | Type in a cell of the grid's first row. |
| `add id=2 name=Bo` | Add a row at the bottom. Its other cells are null. |
| `delete #2` | Delete a row. It keeps its place in the grid until it's saved. |
| `revert #1` | Drop a row's edits, and with them its conflicts. |
| `keep #1` | Settle a row's known conflicts by choosing mine, |
| `take all stock price` | or theirs. Either takes `#N` or `all`, and then any columns to limit it to. |
| `sort name desc` | Sort by what a column shows, `asc` unless it says `desc`. |
| `refresh` | Read the table again, and keep the pending edits. |
| `show` | Print both grids, with the new one's known conflicts. |
| `save` | Save all the pending edits. |
| `other insert id=3 name=Cy` | Someone else adds a row to the table, |
| `other update id=3 set name=Di` | changes the row with that key, |
| `other delete id=3` | or deletes it. |

A value is `null`, a 64-bit whole number, or text, as a bare word or a JSON string. Any column takes
any of them. These rules apply wherever a value is given, including `row` lines and the keys of
`other` steps. Any text can be given in double quotes.

- **A bare word of digits,** with or without a minus, has to be written just as a report would print
  that number. `0` and `-7` are numbers, while `02134`, `00`, `-007` and `-0` are mistakes. `0.5`,
  `0123abc` and `+1555` are text.
- **SQL's habits are mistakes.** A bare value can't end with a comma or a semicolon, begin with a
  single quote, or be `null` with any of its letters in capitals. `O'Neil`, `1,000` and `Nullable`
  are text.

A column's name can't end with a comma or a semicolon either. A row is named just as `show` labels
it, so `#+1` and `#01` are mistakes. A session with a mistake prints no report, only a message that
gives the line. If a word breaks a rule on values, the message also says what to write instead.

## Settling conflicts

Once a refresh or a save has found a conflict with someone else, `show` marks its row with their
values, as in `(edited; theirs: stock=8 price=310)` or `(edited; theirs: deleted)`.

| Known conflict | `keep` | `take` |
|-|-|-|
| They changed a cell that I edited. | My value is an edit over theirs. | My edit is dropped, so the cell shows theirs. |
| They changed a row that I deleted. | It stays deleted, over the values last read. | As `revert`. |
| They deleted a row that I edited. | It becomes a row that I added, with the values that it shows. | As `delete`. |

Naming columns passes over the last two kinds. Neither step touches the table, so a later change
conflicts again. One that settles nothing is a mistake, and the old side skips them all. See
examples/settle-cells.session.

## Limits

- Decimals are text. So 9.50 sorts after 10.50, and swapping two of them in a unique column uses
  `"~1"` as the temporary value.
- Deleting a row and adding an identical one writes both the delete and the insert, since the added
  row is a different row, with its own hidden id.

## What's proved

These are proved of the new buffer, the comparison and the reading of bare words, for calls that
don't panic. The numbers are those of the rules in NOTES.md.

- **Editing (2, 4).** Typing, deleting and reverting reach the row that they name, and no other.
  Typing, even in a key, touches no other cell. An added row has the values given, and null in its
  other cells. An action is refused only if its row is missing or deleted, and then changes nothing.
- **Sorting and refreshing (2, 3).** Sorting moves rows whole. Refreshing takes in every row that it
  reads, loses no edit, moves none to another row, and remembers what each edited cell held at
  first. Once it has found a conflict, typing in that row can't hide it. The grid never has a stored
  row twice.
- **Conflicts (3, 5).** A save reports each edited cell that someone else has changed, each edited
  row that they've deleted, and each duplicate or null key that it would leave. It reports nothing
  else, and if there are none of those, it has no conflict. Deleting a row counts as editing all its
  cells, but a row that we've both deleted is no conflict. A cell that's typed back to its first
  value isn't edited, unless a refresh or a save has already found a conflict there.
- **Marks.** A row is marked with just its known conflicts, and with the values last read. If nobody
  has changed the row since the grid read it, it has a mark exactly if a save would report that
  someone else changed or deleted it. That `show` prints those marks is only tested.
- **Settling (8, 9, 10).** `keep` and `take` do what the table above says to the known conflicts
  that they name. Every other row is untouched, and so is every other cell, except that choosing for
  a deleted row covers the whole row. They're refused only for a missing row or if there's nothing
  to settle, and then change nothing. A kept cell that's still edited, or a kept delete, conflicts
  with any value but the one that it was kept over. Once no conflict is marked, a save goes through,
  if the edited rows are as last read and it would leave no duplicate or null key.
- **Writes (1, 4, 5).** The table takes each of a save's writes in turn, however the rows trade
  their unique values. It ends up with the edited cells' values, with the added rows and without
  the deleted ones. Every other cell is as it was, so no temporary value is left. A row that's added
  and then deleted is never inserted. A save that adds no row, deletes none and changes no value has
  no writes. Planning a save never loops forever.
- **Numbers (11).** If a column has only numbers and nulls, in the table and in my edits, a save
  never writes text in it, even for a moment.
- **Saving (6).** A save with conflicts doesn't write to the table, and keeps every edit. It reads
  the edited and deleted rows again, moves none, and leaves the other rows as they were. Any other
  save sends the table just its planned writes, as one transaction, and leaves no edits. That a
  transaction happens whole or not at all is up to the Go table, and is only tested.
- **Comparing (7).** Given the rows of the two final tables, every row that differs is found, and no
  other.
- **Bare words (12).** A bare value that's accepted is just the null, number or text that was typed,
  and a row's number is just its label. For numbers, that's checked on every call. Every 64-bit
  number is accepted in its plain spelling. Splitting a line into words, and printing the values,
  are only tested.
- **Unsaved rows (13).** The new buffer counts just the rows that it shows as edited, added or
  deleted. The old buffer's count, and the lines in the report, are only tested.

**The proofs stop at the Go code.** They take it that the rows read from the table have different
ids, a cell for each column, no null key and no duplicate in a unique column. "The table" in the
proofs about writes is `replay` in src/replaying.stet, a short description of the Go table. The
command panics if the real one ever refuses a write of the new buffer's, or if the grid reads a row
of the wrong width.

`stet prove --list-claims` prints the claims. The longer proofs are in src/proofs/.

## What's only tested

- That the Go table does what `replay` says, undoes a refused transaction, and keeps each row's
  hidden id. Random transactions are compared with a plain table, and that with `replay`
  (src/replaying.tests).
- The old buffer. Random sessions, with someone else writing, are compared with a plain model after
  every step (src/old_model.tests).
- Whole sessions of the new buffer on the real table, including that a refresh reads that table, the
  grid's order, the values, states and marks that it shows, how many times each conflict is listed,
  and that nothing panics. They're compared with a plain model too, with up to five unique columns
  (src/trials.tests).
- Passing each line of a session to both sides, and reading their final tables
  (src/comparing.tests).
- That edits are combined. A changed row gets one write, or two if it's in a cycle, and they name
  only the cells that change (src/trials.tests). A single cycle needs just one extra write.
- Which temporary numbers and text are chosen. Random saves, and every rearrangement of two unique
  columns in four rows, are compared with a plain model (src/trials.tests).
- That numbers take no more writes than text (11), and in the same order. The order is settled
  before any temporary value is chosen (src/ordering.tests).
- That SQL's habits are refused, that any text can be quoted, and that printed values read back
  (14), in every place that takes a value (src/reports.tests).
- That a report's "left unsaved" lines agree with a last `show`, wherever a random session ends
  (src/reports.tests).
- The rest of reading sessions, printing reports, exit codes and the time that a long session takes.
