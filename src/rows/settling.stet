// Settles a row's known conflicts, for `keep` and `take`.
part of rows

// With no columns, any known conflict will do. Naming columns passes over a row that either side
// has deleted, since a choice for that covers the whole row.
pub fn Row.can_settle(self, columns: [Size]) -> Bool {
  claim result == has_conflict_in(self, columns)

  if columns.is_empty() { return @known_conflict() is not none }
  not @is_deleted_by_me and columns.any(column => @has_known_change(column))
}

pub spec fn has_conflict_in(row: Row, columns: [Size]) -> Bool {
  (columns.is_empty() and is_known_deleted(row))
    or any column, _ in row.cells { is_chosen(row, columns, column) }
}

// The cell has a known conflict, and a step that names these columns settles it.
pub spec fn is_chosen(row: Row, columns: [Size], column: Int) -> Bool {
  is_known_changed(row, column)
    and (columns.is_empty()
      or (not row.is_deleted_by_me and any named in columns { named == column }))
}

// Settles the known conflicts in these columns, or all of them if there are no columns.
pub fn Row.settle(edit self, choice: Choice, columns: [Size]) {
  claim is_settled(old self, self, choice, columns)

  if not @can_settle(columns) { return }
  match choice {
    :mine if @is_deleted_by_them => self = Row {
      id: none,
      cells: @cells.map(cell => Cell.loaded(cell.shown())),
    }
    :theirs if @is_deleted_by_them => @is_deleted_by_me = true
    :theirs if @is_deleted_by_me => @revert()
    _ if columns.is_empty() => @settle_cells(choice, List.filled_by(@cells.size, column => column))
    else => @settle_cells(choice, columns)
  }
}

fn Row.settle_cells(edit self, choice: Choice, columns: [Size]) {
  claim are_cells_settled(old self, self, choice, columns)

  for column in columns {
    if @has_known_change(column) { @cells[column].settle(choice) }
  }
}

// Their value becomes the cell's base, whichever is chosen.
fn Cell.settle(edit self, choice: Choice) {
  @base = @latest
  if choice is :theirs or @typed == @latest { @typed = none }
}

pub spec fn is_settled(before: Row, after: Row, choice: Choice, columns: [Size]) -> Bool {
  if not has_conflict_in(before, columns) { return after == before }
  if is_known_deleted(before) {
    return match choice {
      :mine =>
        after.id is none and not after.is_deleted_by_me and shows(after, shown_values(before))
      :theirs => after == Row { ..before, is_deleted_by_me: true }
    }
  }

  if before.is_deleted_by_me and choice is :theirs { return is_reverted(before, after) }

  are_cells_settled(
    before,
    after,
    choice,
    if columns.is_empty() { range_list(0, before.cells.size) } else { columns },
  )
}

// Those of these cells that had a known conflict are settled, and nothing else changes.
spec fn are_cells_settled(before: Row, after: Row, choice: Choice, columns: [Int]) -> Bool {
  after.id == before.id
    and after.is_deleted_by_me == before.is_deleted_by_me
    and after.is_deleted_by_them == before.is_deleted_by_them
    and after.cells.size == before.cells.size
    and every column, was in before.cells {
      if is_known_changed(before, column) and columns.has(column) {
        is_cell_settled(was, after.cells[column], choice)
      } else {
        after.cells[column] == was
      }
    }
}

spec fn is_cell_settled(was: Cell, now: Cell, choice: Choice) -> Bool {
  now.base == was.latest
    and now.latest == was.latest
    and now.typed == if choice is :mine and was.typed != was.latest { was.typed } else { none }
}
