left unsaved on the old side: 2 rows
left unsaved on the new side: 2 rows
final rows are the same
