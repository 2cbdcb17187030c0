# Pending edits in the grid

Users of a query console edit rows in a grid and save them all at once. This command runs the same
editing sessions through two change buffers, each on its own copy of one table, and prints their
proposed writes, any conflicts and the final rows that differ.

- **The old buffer** and the in-memory table are the Go package in console/. It replays every edit
  literally, by key, in one transaction. The table checks its unique columns after each write.
- **The new buffer** is in Stet, in src/, and saves to the same Go table. It combines each row's
  edits, follows rows by the table's hidden ids, and writes nothing if there's a conflict. It orders
  its writes so that a unique value is freed before it's taken. When rows trade values, one of them
  holds a temporary value such as `"~1"` inside the transaction.

## Running it

`stet build` writes tmp/main, and needs Go 1.23 and a C compiler. Keep main.foreign beside it.
Give it any number of session files, or one session on standard input.

    $ cat examples/swap.session
    -- Two rows trade keys.
    columns id name
    row 1 Ann
    row 2 Bo

    set #1 id=2
    set #2 id=1
    save
    $ tmp/main examples/swap.session
    line 8: save
      old: refused, nothing written
        update id=1 set id=2  <- another row has id=2
        update id=2 set id=1
      new: saved with 3 writes
        update id=1 set id="~1"
        update id=2 set id=1
        update id="~1" set id=2
    2 final rows differ
      old: id=1 name="Ann"
      new: id=1 name="Bo"
      old: id=2 name="Bo"
      new: id=2 name="Ann"

There are more in examples/. Like diff, it exits with 0 if the final rows are the same, with 1 if
any differ, and with 2 if a session can't be read or has a mistake.

## Sessions

A session gives its table and then its steps, one on each line. `--` begins a comment.

| Line | Meaning |
|-|-|
| `columns id email name` | The columns. The first is the key, which is unique and never null. |
| `unique email` | More columns that are each unique, apart from nulls. |
| `row 1 ann@example.com Ann` | A row that the table starts with. |
| `set #1 name="Anna Lee"` | Type in a cell of the grid's first row. |
| `add id=2 name=Bo` | Add a row at the bottom. Its other cells are null. |
| `delete #2` | Delete a row. It keeps its place in the grid until it's saved. |
| `revert #1` | Drop a row's edits, which is how a conflict with someone else is cleared. |
| `sort name desc` | Sort by what a column shows, `asc` unless it says `desc`. |
| `refresh` | Read the table again, and keep the pending edits. |
| `show` | Print both grids. |
| `save` | Save all the pending edits. |
| `other insert id=3 name=Cy` | Someone else adds a row to the table, |
| `other update id=3 set name=Di` | changes the row with that key, |
| `other delete id=3` | or deletes it. |

A value is `null`, a 64-bit whole number, or text, as a bare word or a JSON string. Any column takes
any of them.

## What's proved

These are proved of the new buffer, for calls that don't panic.

- A row that's added and then deleted comes to no change. An edited row's change has what was
  typed, and the table's own values in its other cells.
- Typing in a cell, even a key, touches no other cell or row. Sorting moves rows whole. Refreshing
  loses no edit, moves none to another row, and remembers what each edited cell held at first.
- If the rows that a save reads show that someone else changed an edited cell, it finds a conflict.
  A save with conflicts doesn't write to the table, and keeps every edit. Any other save sends the
  table one transaction, of just the writes that it returns.
- Given the two final tables by key, every row that differs is found, and no other.

## What's only tested

- Turning changes into ordered writes, and finding duplicate or null keys. The Go table also checks
  each write as it runs, and the command panics if it refuses one of the new buffer's.
- The code that joins the proved parts: passing each step to its row, and reading the tables for a
  save or the final comparison. Random sessions are compared with a plain model after every step.
- All of the Go code, including its rollback and its hidden ids.
- The order of a sort, reading sessions and printing reports.
