// One row of the new buffer. It keeps the outcome of its edits and not their history, so any number
// of them come to at most one change. This file loads, edits and refreshes it.
part rows/changes, rows/conflicts, rows/settling, proofs/conflicts, proofs/settling

import ./grids { Choice, RowState, ShownRow, Theirs }
import ./tables { Assignment, RowId, Snapshot, Value, assigned, key_column }

pub data Cell {
  // The value that an edit or a delete is made over, which a save expects the table to have. It's
  // what the grid showed beforehand, until settling a conflict makes it theirs.
  base: Value,
  latest: Value,  // What the table held when the grid last read the row.
  typed: Value?,
}

fn Cell.loaded(value: Value) -> Cell { Cell { base: value, latest: value, typed: none } }

pub fn Cell.shown(self) -> Value { @typed else @latest }

pub data Row {
  id: RowId?,  // This is none for a row that the user added.
  cells: List<Cell>,
  is_deleted_by_me: Bool = false,
  is_deleted_by_them: Bool = false,  // As of the grid's last reading.
}

pub spec fn nulls(width: Int) -> [Value] { range_list(0, width).map(_ => Value.null) }

pub spec fn shown_value(cell: Cell) -> Value { cell.typed else cell.latest }

pub spec fn shown_values(row: Row) -> [Value] { row.cells.map(cell => shown_value(cell)) }

pub spec fn shows(row: Row, values: [Value]) -> Bool {
  row.cells.size == values.size
    and every column, cell in row.cells { shown_value(cell) == values[column] }
}

pub spec fn has_read(row: Row, stored: [Value]) -> Bool {
  not row.is_deleted_by_them
    and row.cells.size == stored.size
    and every column, cell in row.cells { cell.latest == stored[column] }
}

// The grid's last reading of the row is still true of the table.
pub spec fn is_current(row: Row, snapshot: Snapshot) -> Bool {
  id = row.id else return true
  if snapshot.get(id) is some(stored) { has_read(row, stored) } else { row.is_deleted_by_them }
}

// So the next edit is checked against the value that the user was looking at.
pub spec fn remembers_what_is_shown(row: Row) -> Bool {
  row.is_deleted_by_me
    or every cell in row.cells { cell.typed is not none or cell.base == cell.latest }
}

pub fn Row.loaded(id: RowId, values: [Value]) -> Row {
  claim result.id == id and not result.has_edits()
  claim has_read(result, values) and remembers_what_is_shown(result)

  Row { id, cells: values.map(value => Cell.loaded(value)) }
}

// Cells that aren't given a value are null.
pub fn Row.added(width: Size, assignments: [Assignment]) -> Row {
  claim result.id is none and not result.is_deleted_by_me
  claim shows(result, assigned(nulls(width), assignments)) and remembers_what_is_shown(result)

  var row = Row { id: none, cells: List.filled(width, Cell.loaded(:null)) }
  for at, assignment in assignments {
    invariant shows(row, assigned(nulls(width), assignments[..at]))

    row.set(assignment.column, assignment.value)
  }

  row
}

pub fn Row.has_edits(self) -> Bool {
  @id is none or @is_deleted_by_me or @cells.any(cell => cell.typed is not none)
}

fn Row.state(self) -> RowState {
  if @is_deleted_by_me { return :deleted }
  if @id is none { return :added }
  if @has_edits() { :edited } else { :unchanged }
}

pub fn Row.key(self) -> Value { @cells[key_column].shown() }

pub fn Row.shown(self) -> ShownRow {
  ShownRow { values: @cells.map(cell => cell.shown()), state: @state(), theirs: @known_conflict() }
}

// Typing a cell's base again undoes its edit, unless the grid has found that someone else changed
// it or deleted its row. That's a conflict, which typing doesn't settle.
pub fn Row.set(edit self, column: Size, value: Value) {
  require column < @cells.size

  claim is_typed_in(old self, self, column, value)

  edit cell = @cells[column]
  cell.typed = if value == cell.base and value == cell.latest and not @is_deleted_by_them {
    none
  } else {
    value
  }
}

// The cell shows the value, and is edited unless it has held that all along. Nothing else changes.
pub spec fn is_typed_in(before: Row, after: Row, column: Int, value: Value) -> Bool {
  was = before.cells.get(column) else return false
  now = after.cells.get(column) else return false
  shown_value(now) == value
    and (now.typed is none)
      == (value == was.base and value == was.latest and not before.is_deleted_by_them)
    and now.base == was.base
    and now.latest == was.latest
    and after.id == before.id
    and after.is_deleted_by_me == before.is_deleted_by_me
    and after.is_deleted_by_them == before.is_deleted_by_them
    and after.cells.size == before.cells.size
    and every other, cell in after.cells { other == column or cell == before.cells[other] }
}

pub fn Row.delete(edit self) { @is_deleted_by_me = true }

// Drops the row's edits. An added row has nothing to go back to, so it's deleted.
pub fn Row.revert(edit self) {
  claim is_reverted(old self, self)

  @is_deleted_by_me = @id is none
  if @id is not none { @cells = @cells.map(cell => Cell.loaded(cell.latest)) }
}

pub spec fn is_reverted(before: Row, after: Row) -> Bool {
  if after.id != before.id or after.cells.size != before.cells.size { return false }
  if after.is_deleted_by_them != before.is_deleted_by_them { return false }
  if before.id is none { return after.is_deleted_by_me }

  not after.is_deleted_by_me and every column, cell in after.cells {
    cell.typed is none and cell.base == cell.latest and cell.latest == before.cells[column].latest
  }
}

// Takes in what the table holds now. An edited cell keeps its base, or a refresh would hide a
// conflict.
pub fn Row.refreshed(self, snapshot: Snapshot) -> Row {
  claim has_same_edits(result, self)
  claim if remembers_what_is_shown(self) { remembers_what_is_shown(result) }
  claim if @id is some(id) and snapshot.get(id) is some(stored) and stored.size == @cells.size {
    has_read(result, stored)
  }

  claim if @id is some(id) { result.is_deleted_by_them == not snapshot.has(id) }

  id = @id else return self
  stored = snapshot.get(id) else return Row { ..self, is_deleted_by_them: true }
  cells = List.filled_by(@cells.size, column => {
    if @is_edited_or_deleted(column) {
      Cell { ..@cells[column], latest: stored[column] }
    } else {
      Cell.loaded(stored[column])
    }
  })

  Row { id, cells, is_deleted_by_me: @is_deleted_by_me }
}

// They're the same row, with the same values typed over the same bases.
pub spec fn has_same_edits(a: Row, b: Row) -> Bool {
  a.id == b.id
    and a.is_deleted_by_me == b.is_deleted_by_me
    and a.cells.size == b.cells.size
    and every column, cell in a.cells {
      cell.typed == b.cells[column].typed
        and if a.is_deleted_by_me or cell.typed is not none { cell.base == b.cells[column].base }
    }
}

// Whether a save would overwrite or delete what the table has in this cell.
fn Row.is_edited_or_deleted(self, column: Size) -> Bool {
  @is_deleted_by_me or @cells[column].typed is not none
}
