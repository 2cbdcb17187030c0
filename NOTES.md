# Notes

## Rules that must always hold
1. A row that I add and then delete is never written.
2. My edits stay with their row when I sort or refresh, and when I or anyone else changes its key.
3. If someone else has changed a cell that I edited, my save reports a conflict and writes nothing, even if I've refreshed since, until I settle that conflict or revert the row.
4. A save writes the last value that I typed in each edited cell, and leaves every other cell as the table has it.
5. If the rows that I want have unique keys, my save goes through, in whatever order I typed them.
6. A save happens whole or not at all, and one that doesn't happen loses none of my edits.
7. Every row that differs between the two final tables is reported, and no other.
8. Keeping mine overrides only the change that the grid had read. Any other change to an edited cell still makes my save report a conflict and write nothing.
9. Settling one conflict loses none of my other edits and hides no other conflict, except that choosing for a deleted row covers the whole row.
10. Once I've settled every conflict, my save goes through, if nobody has written since the grid last read my edited rows, and no key is null or unique value duplicated.
11. If a column has only numbers and nulls, in the table and in my edits, my save never writes text in it, and takes no more writes than it would with text for its temporary values.
12. Any number that a session accepts is printed just as I typed it.
13. A report says "left unsaved" of a side exactly when a last `show` would mark one of its rows.
14. Any text can be given in double quotes, and any value that a report prints reads back as that same value.

## Other rules

### Editing
- A cell's base is the value that it showed before I edited it or deleted its row. Settling its conflict makes their value the base. A cell that's typed back to its base, or kept with the same value as theirs, isn't edited, so it's neither written nor a conflict. But while it has a known conflict, it stays edited and in conflict whatever I type.
- A deleted row takes no action but a revert, a `keep` or a `take`.
- Reverting an added row deletes it. Any other row goes back to what the grid last read, even if someone else is known to have deleted it. That row looks unchanged until the next refresh or save that goes through, and typing in it is a conflict.
- The grid starts in the order of its keys. A sort, a refresh and a save that goes through each apply the latest sort, with ties in the order of their keys. Nothing else moves a row.
- Null sorts first, then numbers, and then text by its bytes. The number 1 and the text "1" are different values.

### Conflicts
- An edited cell, or any cell of a row that I deleted, is in conflict if the table's value differs from its base, which the report gives as "from". So a change that someone else has undone is no conflict, even if a refresh came in between. A change to the very value that I typed is one, or two people who each take a stock of 10 down to 9 would lose a sale.
- Editing a row that someone else has deleted is a conflict, even if they've added an identical one. Deleting it is no conflict, and no write.
- A save that would leave a duplicate in a unique column, or a null key, reports a conflict too. Those are neither marked nor settled.
- A save reports all its conflicts at once. Each changed cell has its own, under the key that the table now has for its row. A row that someone else deleted has one, under the key that the grid last read.
- A conflict with someone else is known if the grid's last reading of its row gives it. A refresh reads every row. A save that has conflicts, even just duplicates or null keys, reads only the rows that I've edited or deleted, and no row appears or leaves.
- A row that's known to be deleted is marked just as that, whatever had changed in its cells before. If I've deleted it too, it has no mark.
- A settled conflict stays settled through sorts, refreshes and changes of key. Settling `all` takes time in proportion to the grid's size.

### Temporary values
- A row that needs temporary values takes them in one write, with one for each unique value that it gives up, and every save chooses them afresh.
  - A number gets a number. Each column counts up from its largest number when the save reads the table, including rows that the save deletes. It passes over a number that the save gives to another row before this row's last write, but not one that goes to this row, or to another row later, as an added row's always does. After 9223372036854775807 it goes on from 1, and also passes over the numbers that the column had or has used since.
  - Text gets "~1", "~2" and so on, passing over any that a unique column has or is about to have. A row uses the same one for all the text that it gives up, and uses none up if it gives up only numbers.

### Sessions and reports
- Quoted text with half of a surrogate pair, such as `"\ud83d"`, is a mistake.
- A column's name isn't a value, so `NULL` and `007` can be names.
- When the old buffer refreshes, a row with edits stays as it is, and hides whichever stored row now has the key that it was loaded with.
- Each side counts `#N` in its own grid. If the two rows there show different keys, the report says so, except for a `keep` or a `take`.
- A step that only one side can carry out is skipped on the other, and reported. One that neither can is a mistake, as is a `keep` or a `take` of a row that the new grid doesn't have.
- A row that's added and then deleted counts as left unsaved, since `show` marks it, though the new side would write nothing for it.
- Final rows are matched by key.
