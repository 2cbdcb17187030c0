# Notes

## Open questions
None.

## Rules that must always hold
1. A row that I add and then delete is never written.
2. My edits stay with their row when I sort or refresh, and when I or anyone else changes its key.
3. If someone else has changed a cell that I edited, my save reports a conflict and writes nothing, even if I've refreshed since, until I settle that conflict or revert the row.
4. A save writes the last value that I typed in each edited cell, and leaves every other cell as the table has it.
5. If the rows that I want have unique keys, my save goes through, in whatever order I typed them.
6. A save happens whole or not at all, and one that doesn't happen loses none of my edits.
7. Every row that differs between the two final tables is reported, and no other.
8. Keeping mine overrides only the change that the grid had read. Any other change to an edited cell still makes my save report a conflict and write nothing.
9. Settling one conflict loses none of my other edits and hides no other conflict, except that choosing for a deleted row covers the whole row.
10. Once I've settled every conflict, my save goes through, if nobody has written since the grid last read my edited rows, and no key is null or unique value duplicated.
11. If a column has only numbers and nulls, in the table and in my edits, my save never writes text in it.
12. Temporary numbers cost no writes: no save takes more than it would with text for every temporary value.
13. Any number that a session accepts is printed just as I typed it.
14. A report says "left unsaved" of a side exactly when a last `show` would mark one of its rows.
15. Any text can be given in double quotes, and any value that a report prints reads back as that same value.

## Other rules
- It's a conflict even if someone else changed an edited cell to the very value that I typed. Two people who each take a stock of 10 down to 9 would otherwise lose a sale.
- A cell that's typed back to its first value isn't edited, so it's neither written nor a conflict. But if a refresh or a save has already found that someone else changed it or deleted its row, it stays edited and in conflict, whatever I type.
- Deleting a row edits its cells, so someone else's change to any of them is a conflict.
- A cell that someone else changed and then changed back hasn't changed, even if a refresh came in between. Only values are compared.
- Editing a row that someone else has deleted is a conflict, even if they've added an identical one. Deleting it is no conflict, and no write.
- A save that would leave a duplicate in a unique column, or a null key, reports a conflict too.
- A save reports all its conflicts at once. Each changed cell has its own, under the key that the table now has for its row. A row that someone else deleted has one, under the key that the grid last read.
- A save that has conflicts, even just duplicates or null keys, reads each row that I've edited or deleted again, and what it finds counts as found by a refresh. Other rows stay as they were, and no row moves, appears or leaves.
- A conflict with someone else is known if the grid's last reading of its row gives it. `show` marks those, and only those can be settled. Duplicates and null keys are neither marked nor settled.
- A row that's known to be deleted is marked just as that, whatever had changed in its cells before. If I've deleted it too, it has no mark.
- For a changed cell, `keep` makes my value an edit over theirs, which becomes its first value, and `take` drops my edit. If the two values are equal, neither leaves it edited.
- For a changed row that I deleted, `keep` leaves it deleted over the values last read, and `take` reverts it. For a deleted row that I edited, `keep` makes it a row that I added, with the values that it shows, and `take` deletes it. Naming columns passes over both kinds of row.
- A kept cell or delete conflicts again if the table's value differs from the one that I kept it over, and the report gives that one as "from".
- Settling doesn't read or write the table or move a row, and it lasts through sorts, refreshes and changes of key. `all` takes time in proportion to the grid's size.
- The old side skips every `keep` and `take`, and the two grids' keys aren't compared. So one that settles nothing, or names a row that the new grid doesn't have, is a mistake.
- A row that needs temporary values takes them in one write, with one for each unique value that it gives up. A number gets a number, and text gets text.
- A column's first temporary number is one more than its largest number when the save reads the table, counting rows that the save deletes, and ignoring nulls and text. Each further one is one more than the last. Every column counts by itself, and every save starts afresh.
- A temporary number is passed over if the save gives it to another row before this row's last write. It isn't passed over for a row that gets it later, as an added row always does, or for this row itself.
- After 9223372036854775807, a column's temporary numbers go on from 1, and also pass over those that the column had when the save read it or has used since.
- Temporary text is "~1", "~2" and so on, passing over any that a unique column has or is about to have. A row uses the same one for all the text that it gives up, and uses none up if it gives up only numbers.
- The grid starts in the order of its keys. A sort, a refresh and a save that goes through each apply the latest sort, with ties in the order of their keys. Nothing else moves a row.
- Null sorts first, then numbers, and then text by its bytes. The number 1 and the text "1" are different values.
- Quoted text with half of a surrogate pair, such as `"\ud83d"`, is a mistake.
- The rules on bare values don't apply to a column's name, except that it can't end with a comma or a semicolon. So `NULL` and `007` can be names.
- A deleted row takes no action but a revert, a `keep` or a `take`. Reverting an added row deletes it, and any other row goes back to what the grid last read.
- A revert doesn't remove a row that's known to be deleted. The row looks unchanged until the next refresh or save that goes through, and typing in it is a conflict.
- When the old buffer refreshes, a row with edits stays as it is, and hides whichever stored row now has the key that it was loaded with.
- Each side counts `#N` in its own grid. If the two rows there show different keys, the report says so.
- A step that only one side can carry out is skipped on the other, and reported. One that neither can is a mistake, and that session prints no report.
- Edits that are still pending when a session ends aren't saved. A row that's added and then deleted counts as left unsaved, since `show` marks it, though the new side would write nothing for it.
- Final rows are matched by key.
