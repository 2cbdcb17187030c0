# Pending edits in the grid

Users of a database console edit rows in a grid, and save them all at once. Until then, a change
buffer holds their edits. This program shows what would happen if the console's old buffer were
replaced by a new one.

The old buffer replays every edit just as it was typed, so it can't save two rows that trade keys,
and it overwrites other people's changes. The new buffer combines each row's edits, puts its writes
in an order that the table will take, and reports a conflict if someone else got there first.

You write an editing session in a text file. The program runs it through both buffers, each with its
own copy of an in-memory table, and prints their writes, any conflicts and the final rows that
differ.

## Running it

Run `stet build`, which needs Go 1.23 and a C compiler. It writes the program to tmp/main, along
with a file main.foreign that has to stay beside it. Give the program any number of session files,
or one session on standard input.

    $ cat examples/swap.session
    -- Two rows trade keys.
    columns id name
    row 1 Ann
    row 2 Bo

    set #1 id=2
    set #2 id=1
    save
    $ tmp/main examples/swap.session
    line 8: save
      old: refused, nothing written
        update id=1 set id=2  <- another row has id=2
        update id=2 set id=1
      new: saved with 3 writes
        update id=1 set id=3
        update id=2 set id=1
        update id=3 set id=2
    left unsaved on the old side: 2 rows
    2 final rows differ
      old: id=1 name="Ann"
      new: id=1 name="Bo"
      old: id=2 name="Bo"
      new: id=2 name="Ann"

The table checks its unique columns after every write, so it refuses the old buffer's first one. The
new buffer moves Ann to the temporary key 3 until Bo has given up the key 2. There are more sessions
in examples/, each with its report beside it.

Edits that are still pending when a session ends aren't saved. So just before the final rows, each
side says how many rows it has left unsaved, if it has any. Those are the rows that a last `show`
would mark as edited, added or deleted, whether their save was refused or never tried.

The exit code is 0 if the final rows are the same, and 1 if any differ, whatever was left unsaved.
It's 2 if a session can't be read or has a mistake, or its report can't be printed. The table and
the old buffer run in a separate Go process, and the code is 101 if that process is lost.

## What's proved and what's tested, in short

It's proved that the new buffer keeps each edit with its row, and that a save writes nothing if
someone else has changed an edited cell. It's also proved that the table takes the writes of a save
that has no conflicts, and ends up with just the rows that the user wanted. Those proofs rest on a
short description of the Go table.

That the real table fits that description is only tested. So are the old buffer, printing reports,
and nearly all of reading sessions. The full lists are [further down](#whats-proved).

## Sessions

A session gives its table and then its steps, one on each line. `--` begins a comment. It's a
mistake straight after a bare word, so put a space before it, or quote text that has it. Lines end
with LF or CR LF, and any other CR is a mistake.

| Line | Meaning |
|-|-|
| `columns id email name` | The columns. The first is the key, which is unique and never null. |
| `unique email` | More columns that are each unique, apart from nulls. |
| `row 1 ann@example.com Ann` | A row that the table starts with. |
| `set #1 name="Anna Lee"` | Type in a cell of the grid's first row. |
| `add id=2 name=Bo` | Add a row at the bottom. Its other cells are null. |
| `delete #2` | Delete a row. It keeps its place in the grid until it's saved. |
| `revert #1` | Drop a row's edits, and with them its conflicts. |
| `keep #1` | Settle a row's known conflicts by choosing mine, |
| `take all stock price` | or theirs. Either takes `#N` or `all`, and then any columns to limit it to. |
| `sort name desc` | Sort by what a column shows, `asc` unless it says `desc`. |
| `refresh` | Read the table again, and keep the pending edits. |
| `show` | Print both grids, with the new one's known conflicts. |
| `save` | Save all the pending edits. |
| `other insert id=3 name=Cy` | Someone else adds a row to the table, |
| `other update id=3 set name=Di` | changes the row with that key, |
| `other delete id=3` | or deletes it. |

A value is `null`, a 64-bit whole number, or text, as a bare word or a JSON string. Any column takes
any of them. These rules apply wherever a value is given, including `row` lines and the keys of
`other` steps. Any text can be given in double quotes.

- **A bare word of digits,** with or without a minus, has to be written just as a report would print
  that number. `0` and `-7` are numbers, while `02134`, `00`, `-007` and `-0` are mistakes. `0.5`,
  `0123abc` and `+1555` are text.
- **SQL's habits are mistakes.** A bare value can't end with a comma or a semicolon, begin with a
  single quote, or be `null` with any of its letters in capitals. `O'Neil`, `1,000` and `Nullable`
  are text.

A column's name can't end with a comma or a semicolon either. A row is named just as `show` labels
it, so `#+1` and `#01` are mistakes. A session with a mistake prints no report, only a message that
gives the line. If a word breaks a rule on values, the message also says what to write instead.

## Settling conflicts

Once a refresh or a save has found a conflict with someone else, `show` marks its row with their
values, as in `(edited; theirs: stock=8 price=310)` or `(edited; theirs: deleted)`.

| Known conflict | `keep` | `take` |
|-|-|-|
| They changed a cell that I edited. | My value is an edit over theirs. | My edit is dropped, so the cell shows theirs. |
| They changed a row that I deleted. | It stays deleted, over the values last read. | As `revert`. |
| They deleted a row that I edited. | It becomes a row that I added, with the values that it shows. | As `delete`. |

Naming columns passes over the last two kinds. Neither step touches the table, so a later change
conflicts again. One that settles nothing is a mistake, and the old side skips them all. See
examples/settle-cells.session.

## Limits

- Every save reads the whole table, however little has changed, so many saves of a large table are
  slow.
- Decimals are text. So 9.50 sorts after 10.50, and swapping two of them in a unique column uses
  `"~1"` as the temporary value.
- Deleting a row and adding an identical one writes both the delete and the insert, since the added
  row is a different row.

## What's proved

The proofs cover every call that doesn't panic. They stop at the Go code, and take it that each row
read from the table has its own id, a cell for each column and a key, and that no unique value is
duplicated. "The table" here is `replay` in src/replaying.stet, which describes the Go table. The
program panics if the real one ever refuses a write of the new buffer's, or if the grid reads a row
of the wrong width.

- **Editing.** Typing, deleting and reverting change only the row that they name, and typing changes
  only one cell. They're refused only for a missing or deleted row, and then change nothing. An
  added row has the values that were given, and null in its other cells.
- **Sorting and refreshing.** Neither loses an edit or moves one to another row. A refresh takes in
  every row that it reads, and remembers the value that each edit was made over. Typing can't hide a
  conflict that it has found.
- **Conflicts.** A save reports each cell that I've edited or deleted and someone else has changed,
  each row that I've edited and they've deleted, and each duplicate or null key that it would leave.
  It reports nothing else. If there are any, it writes nothing and keeps every edit, and otherwise
  it goes through.
- **Settling.** `keep` and `take` do what the table above says to the known conflicts that they
  name, and touch nothing else. A kept delete, or a kept cell that's still edited, conflicts with
  any value but the one that it was kept over. While the grid's reading of a row is current, the row
  has a mark just when a save would report that someone else changed or deleted it.
- **Writes.** A save that goes through is one transaction. The table takes each of its writes,
  however the rows trade their unique values, and ends up with the edited values, with the added
  rows and without the deleted ones. Every other cell is as it was, and a row that's added and then
  deleted is never inserted. Planning the writes never loops forever.
- **Temporary values.** None is left after a save. If a column has only numbers and nulls, in the
  table and in the edits, a save never writes text in it.
- **Comparing.** Given the rows of the two final tables, every row that differs is found, and no
  other. The new buffer counts as unsaved just the rows that it shows as edited, added or deleted.
- **Bare words.** Every 64-bit number is accepted in its plain spelling. A bare value or a row's
  number that's accepted is just what was typed. For numbers, that's checked on every call.

`stet prove` checks the claims, and `stet prove --list-claims` prints them.

## What's only tested

`stet test --scripts` runs the tests.

- The Go table does what `replay` says, undoes a refused transaction, and keeps each row's id. It's
  compared with a plain table on random transactions (src/replaying.tests).
- The old buffer agrees with a plain model of it in random sessions (src/old_model.tests).
- The new buffer agrees with a plain model in whole sessions on the real table, and doesn't panic.
  That covers the grid's order, what it shows, and how often each conflict is listed
  (src/trials.tests).
- A changed row gets one write, or two if it's in a cycle, and they name only the cells that change.
  The temporary values are those that NOTES.md gives (src/write_checks.tests), and numbers take no
  more writes than text (src/ordering.tests).
- Each line of a session reaches both sides, and their final tables are read (src/comparing.tests).
- SQL's habits are refused, any text can be quoted, and printed values read back
  (src/spelling.tests).
- A report prints the marks, and its "left unsaved" lines agree with a last `show`
  (src/reports.tests).
- The rest of reading sessions and printing reports is tested by examples, as are the exit codes 0
  to 2 and the time that a long session takes (test/run.sh).

## Finding your way around

NOTES.md has the rules that must always hold, and the finer points that this page leaves out.

| Where | What's there |
|-|-|
| console/, src/legacy.* | The Go table and the old buffer, and the port that calls them. The table gives each row a hidden id, which outlasts changes to its key. |
| src/sessions.stet, src/spelling.stet | Reading a session, and reading and printing a value. |
| src/buffers.stet, src/rows.stet, src/rows/ | The new buffer, which follows each row by its id. |
| src/saving.stet, src/ordering.stet, src/temporaries.stet | Checking a save, ordering its writes and choosing its temporary values. |
| src/comparing.stet, src/reports.stet | Running both sides, and putting the result into words. |
| src/proofs/ | The longer proofs. |
| examples/ | Sessions and their reports. Every pair that's put here is tested. |
