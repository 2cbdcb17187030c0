// Finds where someone else's writes conflict with a row's edits.
part of rows

// The conflicts that the grid's last reading of the row gives.
pub fn Row.theirs(self) -> Theirs? {
  claim (result is some(:deleted)) == is_known_deleted(self)
  claim (result is some(:changed(_))) == any column, _ in @cells { is_known_changed(self, column) }
  claim if result is some(:changed(marks)) {
    every mark: Assignment {
      marks.has(mark)
        == (is_known_changed(self, mark.column) and mark.value == @cells[mark.column].latest)
    }
  }

  if @is_gone {
    return if @state() is :edited { Theirs.deleted } else { none }
  }

  var changed = List<Assignment>()
  for column, cell in @cells {
    if @is_contested(column) { changed.push(Assignment { column, value: cell.latest }) }
  }

  if changed.is_empty() { none } else { Theirs.changed(changed) }
}

fn Row.is_contested(self, column: Size) -> Bool {
  cell = @cells[column]
  @id is not none and not @is_gone and @is_at_stake(column) and cell.latest != cell.seen
}

// The grid has found that someone else deleted a row that the user edited.
pub spec fn is_known_deleted(row: Row) -> Bool {
  row.id is not none
    and row.is_gone
    and not row.is_deleted
    and any cell in row.cells { cell.typed is not none }
}

// The grid has found that someone else changed a cell that the user edited or deleted.
pub spec fn is_known_changed(row: Row, column: Int) -> Bool {
  cell = row.cells.get(column) else return false
  row.id is not none
    and not row.is_gone
    and (row.is_deleted or cell.typed is not none)
    and cell.latest != cell.seen
}

// Someone else got there first.
pub type Interference =
  | cell_changed(key: Value, column: Size, seen: Value, theirs: Value)
  | row_deleted(key: Value)

// Someone else has changed or deleted a cell that the user edited, or changed a row that the user
// deleted.
pub spec fn is_overtaken(row: Row, snapshot: Snapshot) -> Bool {
  id = row.id else return false
  stored = snapshot.get(id)
    else return not row.is_deleted and any cell in row.cells { cell.typed is not none }

  any column, cell in row.cells {
    (row.is_deleted or cell.typed is not none) and stored.get(column) != cell.seen
  }
}

// One report for each such cell, from left to right, or one for the row if it's gone.
pub spec fn interference_with(row: Row, snapshot: Snapshot) -> [Interference] {
  id = row.id else return []
  stored = snapshot.get(id) else {
    key = row.cells.get(key_column)?.latest else :null
    return if is_overtaken(row, snapshot) { [:row_deleted(key)] } else { [] }
  }

  range_list(0, row.cells.size).flat_map(column => interference_at(row, stored, column))
}

spec fn interference_at(row: Row, stored: [Value], column: Int) -> [Interference] {
  cell = row.cells.get(column) else return []
  theirs = stored.get(column) else return []
  if (not row.is_deleted and cell.typed is none) or theirs == cell.seen { return [] }
  [:cell_changed(stored[key_column], column, cell.seen, theirs)]
}

pub fn Row.interference(self, snapshot: Snapshot) -> List<Interference> {
  claim result.is_empty() == not is_overtaken(self, snapshot)
  claim result == interference_with(self, snapshot)

  id = @id else return []
  stored = snapshot.get(id) else {
    return if @state() is :edited { [:row_deleted(@cells[key_column].latest)] } else { [] }
  }

  var found = List<Interference>()
  for column, cell in @cells {
    if @is_at_stake(column) and stored[column] != cell.seen {
      found.push(:cell_changed(stored[key_column], column, cell.seen, stored[column]))
    }
  }

  found
}
