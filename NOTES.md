# Notes

## Open questions
- **Is it a conflict if someone else changed an edited cell to the very value that I typed?** It is, as the spec makes no exception. Two people who each take a stock of 10 down to 9 would otherwise lose a sale.
- **Is a cell still edited once it's typed back to its first value?** It isn't, so it's neither written nor a conflict, and any change that someone else has made to it stands, even one that a save has reported. But if a refresh has already found that someone else changed it or deleted its row, it stays edited and in conflict, whatever I type.
- **Does deleting a row edit its cells?** It does, so someone else's change to any of them is a conflict.
- **Has a cell changed if someone else changed it and then changed it back?** It hasn't, even if a refresh came in between. Only values are compared.
- **Should a revert remove a row that a refresh has found deleted?** It doesn't, so no other row moves. The row looks unchanged until the next refresh or save that goes through, and typing in it is a conflict.
- **Should a save that has conflicts refresh the grid?** It doesn't. So after a revert, the grid shows the earlier value, and editing that cell conflicts again unless I refresh first.

## Rules that must always hold
1. A row that I add and then delete is never written.
2. My edits stay with their row when I sort or refresh, and when I or anyone else changes its key.
3. If someone else has changed a cell that I edited, my save reports a conflict and writes nothing, even if I've refreshed since.
4. A save writes the last value that I typed in each edited cell, and leaves every other cell as the table has it.
5. If the rows that I want have unique keys, my save goes through, in whatever order I typed them.
6. A save happens whole or not at all, and one that doesn't happen loses none of my edits.
7. Every row that differs between the two final tables is reported, and no other.

## Other rules
- Editing a row that someone else has deleted is a conflict, even if they've added an identical one. Deleting it is no conflict, and no write.
- A save that would leave a duplicate in a unique column, or a null key, reports a conflict too.
- A save reports all its conflicts at once. Each changed cell has its own, under the key that the table now has for its row. A row that someone else deleted has one, under the key that the grid last read.
- The grid starts in the order of its keys. A sort, a refresh and a save that goes through each apply the latest sort, with ties in the order of their keys. Nothing else moves a row.
- Null sorts first, then numbers, and then text by its bytes. The number 1 and the text "1" are different values.
- Quoted text with half of a surrogate pair, such as `"\ud83d"`, is a mistake.
- A deleted row takes no action but a revert. Reverting an added row deletes it, and any other row goes back to what the grid last read.
- When the old buffer refreshes, a row with edits stays as it is, and hides whichever stored row now has the key that it was loaded with.
- Each side counts `#N` in its own grid. If the two rows there show different keys, the report says so.
- A step that only one side can carry out is skipped on the other, and reported. One that neither can is a mistake, and that session prints no report.
- Edits that are still pending when a session ends aren't saved. Final rows are matched by key.
