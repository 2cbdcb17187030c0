// Why the rows' changes, taken together, come to the table that the user wants.
part of saving

spec fn is_change_of(row: Row, snapshot: Snapshot, change: Change?) -> Bool {
  id = row.id else {
    return if row.is_deleted_by_me {
      change is none
    } else {
      change is some(:insert(after)) and after == shown_values(row)
    }
  }

  stored = snapshot.get(id) else return change is none
  wanted = edited_row(row, stored)
  made = change else return wanted == stored
  row_before(made) == stored and row_after(made) == wanted and wanted != stored
}

// What's known of the changes of the first rows of a grid.
spec fn are_changes_of(grid: [Row], snapshot: Snapshot, changes: [Change]) -> Bool {
  start = contents_of(snapshot)
  can_be_made(start, changes)
    and changed(start, changes) == edited_rows(grid, snapshot)
    and inserted(changes) == added_rows(grid)
    and (changes.is_empty() or changed(start, changes) != start or not inserted(changes).is_empty())
    and every change in changes {
      if place_changed(start, change) is some(place) {
        any row in grid { row.id == snapshot.entry_list()[place].key }
      }
    }
}

proof fn one_more_row(
  columns: Columns,
  grid: [Row],
  snapshot: Snapshot,
  changes: [Change],
  row: Row,
  change: Change?,
) {
  require is_legal(columns, contents_of(snapshot)), are_changes_of(grid, snapshot, changes)
  require is_change_of(row, snapshot, change),
    every other in grid { row.id is none or other.id != row.id }

  spec longer = changes + if change is some(made) { [made] } else { [] }
  claim are_changes_of(grid + [row], snapshot, longer)

  start = contents_of(snapshot)

  if snapshot.entry_list().find_where(entry => row.id == entry.key) is some(place) {
    stored = snapshot.entry_list()[place].value
    prove edited_rows(grid + [row], snapshot)
      == edited_rows(grid, snapshot).with_item_at(place, edited_row(row, stored))
    key_finds_row(columns, start, place)
  }

  prove can_be_made(start, longer)
}

proof fn changes_are_wanted(columns: Columns, grid: [Row], snapshot: Snapshot) {
  require is_legal(columns, contents_of(snapshot)), has_no_row_twice(grid)
  require every row in grid {
    row.cells.size == columns.size and row.change(snapshot) returns _
  }

  claim are_changes_of(grid, snapshot, grid.filter_map(row => row.change(snapshot)))

  if grid.last() is some(last) {
    earlier = grid[..grid.size - 1]
    changes_are_wanted(columns, earlier, snapshot)
    one_more_row(
      columns,
      earlier,
      snapshot,
      earlier.filter_map(row => row.change(snapshot)),
      last,
      last.change(snapshot),
    )
  }
}

proof fn faults_make_illegal(columns: Columns, rows: Contents, faults: [Conflict]) {
  require every row in rows { row is none or row?.size == columns.size }
  require every conflict: Conflict { faults.has(conflict) == is_fault_of(columns, rows, conflict) }
  claim faults.is_empty() == is_legal(columns, rows)

  if faults.first() is some(fault) {
    // Any one fault shows that the rows aren't legal.
    prove is_fault_of(columns, rows, fault)
  } else {
    prove every row in rows {
      if row is some(values) { not is_fault_of(columns, rows, :null_key(values)) }
    }

    prove every slot: Slot {
      every j, b in rows {
        every i in 0..j {
          not (holds(columns, rows[i], slot) and holds(columns, b, slot))
        }
      }
    } by {
      prove not is_fault_of(columns, rows, :duplicate(slot))
    }
  }
}
