// Finds where someone else's writes conflict with a row's edits.
//
// A cell that I've edited, or whose row I've deleted, is in conflict if their value isn't its base.
// So is a row that I've edited and they've deleted. There are two ways to ask about that:
// - A known conflict goes by the grid's last reading of the row, which may be out of date. It's
//   what `show` marks, and what `keep` and `take` settle.
// - Interference goes by a snapshot of the table as it is now. It's what a save reports.
// They agree while that reading is current, as `marks_match_the_save` proves.
part of rows

// The conflicts that the grid's last reading of the row gives.
pub fn Row.known_conflict(self) -> Theirs? {
  claim (result is some(:deleted)) == is_known_deleted(self)
  claim (result is some(:changed(_))) == any column, _ in @cells { is_known_changed(self, column) }
  claim if result is some(:changed(marks)) {
    every mark: Assignment {
      marks.has(mark)
        == (is_known_changed(self, mark.column) and mark.value == @cells[mark.column].latest)
    }
  }

  if @is_deleted_by_them {
    return if @state() is :edited { Theirs.deleted } else { none }
  }

  var changed = List<Assignment>()
  for column, cell in @cells {
    if @has_known_change(column) { changed.push(Assignment { column, value: cell.latest }) }
  }

  if changed.is_empty() { none } else { Theirs.changed(changed) }
}

fn Row.has_known_change(self, column: Size) -> Bool {
  claim result == is_known_changed(self, column)

  cell = @cells[column]
  @id is not none
    and not @is_deleted_by_them
    and @is_edited_or_deleted(column)
    and cell.latest != cell.base
}

// The grid has found that someone else deleted a row that the user edited.
pub spec fn is_known_deleted(row: Row) -> Bool {
  row.id is not none
    and row.is_deleted_by_them
    and not row.is_deleted_by_me
    and any cell in row.cells { cell.typed is not none }
}

// The grid has found that someone else changed a cell that the user edited or deleted.
pub spec fn is_known_changed(row: Row, column: Int) -> Bool {
  cell = row.cells.get(column) else return false
  row.id is not none
    and not row.is_deleted_by_them
    and (row.is_deleted_by_me or cell.typed is not none)
    and cell.latest != cell.base
}

// A conflict with someone else, as a save reports it.
pub type Interference =
  | cell_changed(key: Value, column: Size, base: Value, theirs: Value)
  | row_deleted(key: Value)

// Someone else has changed or deleted a cell that the user edited, or changed a row that the user
// deleted.
pub spec fn has_interference(row: Row, snapshot: Snapshot) -> Bool {
  id = row.id else return false
  stored = snapshot.get(id)
    else return not row.is_deleted_by_me and any cell in row.cells { cell.typed is not none }

  any column, cell in row.cells {
    (row.is_deleted_by_me or cell.typed is not none) and stored.get(column) != cell.base
  }
}

// One report for each such cell, from left to right, or one for the row if it's gone.
pub spec fn interference_with(row: Row, snapshot: Snapshot) -> [Interference] {
  id = row.id else return []
  stored = snapshot.get(id) else {
    key = row.cells.get(key_column)?.latest else :null
    return if has_interference(row, snapshot) { [:row_deleted(key)] } else { [] }
  }

  range_list(0, row.cells.size).flat_map(column => interference_at(row, stored, column))
}

spec fn interference_at(row: Row, stored: [Value], column: Int) -> [Interference] {
  cell = row.cells.get(column) else return []
  theirs = stored.get(column) else return []
  if (not row.is_deleted_by_me and cell.typed is none) or theirs == cell.base { return [] }
  [:cell_changed(stored[key_column], column, cell.base, theirs)]
}

pub fn Row.interference(self, snapshot: Snapshot) -> List<Interference> {
  claim result.is_empty() == not has_interference(self, snapshot)
  claim result == interference_with(self, snapshot)

  id = @id else return []
  stored = snapshot.get(id) else {
    return if @state() is :edited { [:row_deleted(@cells[key_column].latest)] } else { [] }
  }

  var found = List<Interference>()
  for column, cell in @cells {
    if @is_edited_or_deleted(column) and stored[column] != cell.base {
      found.push(:cell_changed(stored[key_column], column, cell.base, stored[column]))
    }
  }

  found
}
