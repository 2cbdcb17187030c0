// One row of the new buffer. It keeps the outcome of its edits and not their history, so any number
// of them come to at most one change.
part proofs/settling

import ./grids { Choice, RowState, ShownRow, Theirs }
import ./tables { Assignment, RowId, Snapshot, Value, assigned, key_column }

pub data Cell {
  seen: Value,    // What the user saw before editing it or deleting its row.
  latest: Value,  // What the table held when the grid last read the row.
  typed: Value?,
}

fn Cell.loaded(value: Value) -> Cell { Cell { seen: value, latest: value, typed: none } }

pub fn Cell.shown(self) -> Value { @typed else @latest }

// Their value becomes the cell's first value, whichever is chosen.
fn Cell.settle(edit self, choice: Choice) {
  @seen = @latest
  if choice is :theirs or @typed == @latest { @typed = none }
}

pub data Row {
  id: RowId?,  // This is none for a row that the user added.
  cells: List<Cell>,
  is_deleted: Bool = false,
  is_gone: Bool = false,  // The last reading found that someone else had deleted it.
}

// The net effect of a row's edits. `before` is what the table holds now.
pub type Change =
  | insert(after: List<Value>)
  | update(before: List<Value>, after: List<Value>)
  | delete(before: List<Value>)

pub spec fn nulls(width: Int) -> [Value] { range_list(0, width).map(_ => Value.null) }

pub spec fn shows(row: Row, values: [Value]) -> Bool {
  row.cells.size == values.size
    and every column, cell in row.cells { (cell.typed else cell.latest) == values[column] }
}

pub spec fn has_read(row: Row, stored: [Value]) -> Bool {
  not row.is_gone
    and row.cells.size == stored.size
    and every column, cell in row.cells { cell.latest == stored[column] }
}

// The grid's last reading of the row is still true of the table.
pub spec fn is_current(row: Row, snapshot: Snapshot) -> Bool {
  id = row.id else return true
  if snapshot.get(id) is some(stored) { has_read(row, stored) } else { row.is_gone }
}

// So the next edit is checked against the value that the user was looking at.
pub spec fn remembers_what_is_shown(row: Row) -> Bool {
  row.is_deleted or every cell in row.cells { cell.typed is not none or cell.seen == cell.latest }
}

pub fn Row.loaded(id: RowId, values: [Value]) -> Row {
  claim result.id == id and not result.has_edits()
  claim has_read(result, values) and remembers_what_is_shown(result)

  Row { id, cells: values.map(value => Cell.loaded(value)) }
}

// Cells that aren't given a value are null.
pub fn Row.added(width: Size, assignments: [Assignment]) -> Row {
  claim result.id is none and not result.is_deleted
  claim shows(result, assigned(nulls(width), assignments)) and remembers_what_is_shown(result)

  var row = Row { id: none, cells: List.filled(width, Cell.loaded(:null)) }
  for at, assignment in assignments {
    invariant shows(row, assigned(nulls(width), assignments[..at]))

    row.set(assignment.column, assignment.value)
  }

  row
}

pub fn Row.has_edits(self) -> Bool {
  @id is none or @is_deleted or @cells.any(cell => cell.typed is not none)
}

fn Row.state(self) -> RowState {
  if @is_deleted { return :deleted }
  if @id is none { return :added }
  if @has_edits() { :edited } else { :unchanged }
}

pub fn Row.key(self) -> Value { @cells[key_column].shown() }

pub fn Row.shown(self) -> ShownRow {
  ShownRow { values: @cells.map(cell => cell.shown()), state: @state(), theirs: @theirs() }
}

// The conflicts that the grid's last reading of the row gives.
pub fn Row.theirs(self) -> Theirs? {
  claim (result is some(:deleted)) == is_known_deleted(self)
  claim (result is some(:changed(_))) == any column, _ in @cells { is_known_changed(self, column) }
  claim if result is some(:changed(marks)) {
    every mark: Assignment {
      marks.has(mark)
        == (is_known_changed(self, mark.column) and mark.value == @cells[mark.column].latest)
    }
  }

  if @is_gone {
    return if @state() is :edited { Theirs.deleted } else { none }
  }

  var changed = List<Assignment>()
  for column, cell in @cells {
    if @is_contested(column) { changed.push(Assignment { column, value: cell.latest }) }
  }

  if changed.is_empty() { none } else { Theirs.changed(changed) }
}

fn Row.is_contested(self, column: Size) -> Bool {
  cell = @cells[column]
  @id is not none and not @is_gone and @is_at_stake(column) and cell.latest != cell.seen
}

// The grid has found that someone else deleted a row that the user edited.
pub spec fn is_known_deleted(row: Row) -> Bool {
  row.id is not none
    and row.is_gone
    and not row.is_deleted
    and any cell in row.cells { cell.typed is not none }
}

// The grid has found that someone else changed a cell that the user edited or deleted.
pub spec fn is_known_changed(row: Row, column: Int) -> Bool {
  cell = row.cells.get(column) else return false
  row.id is not none
    and not row.is_gone
    and (row.is_deleted or cell.typed is not none)
    and cell.latest != cell.seen
}

// Typing a cell's first value again undoes its edit, unless the grid has found that someone else
// changed it or deleted its row. That's a conflict, which typing doesn't settle.
pub fn Row.set(edit self, column: Size, value: Value) {
  require column < @cells.size

  claim is_typed_in(old self, self, column, value)

  edit cell = @cells[column]
  cell.typed = if value == cell.seen and value == cell.latest and not @is_gone {
    none
  } else {
    value
  }
}

// The cell shows the value, and is edited unless it has held that all along. Nothing else changes.
pub spec fn is_typed_in(before: Row, after: Row, column: Int, value: Value) -> Bool {
  was = before.cells.get(column) else return false
  now = after.cells.get(column) else return false
  (now.typed else now.latest) == value
    and (now.typed is none) == (value == was.seen and value == was.latest and not before.is_gone)
    and now.seen == was.seen
    and now.latest == was.latest
    and after.id == before.id
    and after.is_deleted == before.is_deleted
    and after.is_gone == before.is_gone
    and after.cells.size == before.cells.size
    and every other, cell in after.cells { other == column or cell == before.cells[other] }
}

// Drops the row's edits. An added row has nothing to go back to, so it's deleted.
pub fn Row.revert(edit self) {
  claim is_reverted(old self, self)

  @is_deleted = @id is none
  if @id is not none { @cells = @cells.map(cell => Cell.loaded(cell.latest)) }
}

pub spec fn is_reverted(before: Row, after: Row) -> Bool {
  if after.id != before.id or after.cells.size != before.cells.size { return false }
  if after.is_gone != before.is_gone { return false }
  if before.id is none { return after.is_deleted }

  not after.is_deleted and every column, cell in after.cells {
    cell.typed is none and cell.seen == cell.latest and cell.latest == before.cells[column].latest
  }
}

// With no columns, any known conflict will do. Naming columns passes over a row that either side
// has deleted, since a choice for that covers the whole row.
pub fn Row.can_settle(self, columns: [Size]) -> Bool {
  claim result == has_conflict_in(self, columns)

  if columns.is_empty() { return @theirs() is not none }
  not @is_deleted and columns.any(column => @is_contested(column))
}

pub spec fn has_conflict_in(row: Row, columns: [Size]) -> Bool {
  (columns.is_empty() and is_known_deleted(row))
    or any column, _ in row.cells { is_chosen(row, columns, column) }
}

// The cell has a known conflict, and a step that names these columns settles it.
pub spec fn is_chosen(row: Row, columns: [Size], column: Int) -> Bool {
  is_known_changed(row, column)
    and (columns.is_empty() or (not row.is_deleted and any named in columns { named == column }))
}

// Settles the known conflicts in these columns, or all of them if there are no columns.
pub fn Row.settle(edit self, choice: Choice, columns: [Size]) {
  claim is_settled(old self, self, choice, columns)

  if not @can_settle(columns) { return }
  match choice {
    :mine if @is_gone => self = Row {
      id: none,
      cells: @cells.map(cell => Cell.loaded(cell.shown())),
    }
    :theirs if @is_gone => @is_deleted = true
    :theirs if @is_deleted => @revert()
    _ if columns.is_empty() => @settle_cells(choice, List.filled_by(@cells.size, column => column))
    else => @settle_cells(choice, columns)
  }
}

fn Row.settle_cells(edit self, choice: Choice, columns: [Size]) {
  claim are_cells_settled(old self, self, choice, columns)

  for column in columns {
    if @is_contested(column) { @cells[column].settle(choice) }
  }
}

pub spec fn is_settled(before: Row, after: Row, choice: Choice, columns: [Size]) -> Bool {
  if not has_conflict_in(before, columns) { return after == before }
  if is_known_deleted(before) {
    return match choice {
      :mine => after.id is none
        and not after.is_deleted
        and shows(after, before.cells.map(cell => cell.typed else cell.latest))
      :theirs => after == Row { ..before, is_deleted: true }
    }
  }

  if before.is_deleted and choice is :theirs { return is_reverted(before, after) }

  are_cells_settled(
    before,
    after,
    choice,
    if columns.is_empty() { range_list(0, before.cells.size) } else { columns },
  )
}

// Those of these cells that had a known conflict are settled, and nothing else changes.
spec fn are_cells_settled(before: Row, after: Row, choice: Choice, columns: [Int]) -> Bool {
  after.id == before.id
    and after.is_deleted == before.is_deleted
    and after.is_gone == before.is_gone
    and after.cells.size == before.cells.size
    and every column, was in before.cells {
      if is_known_changed(before, column) and columns.has(column) {
        is_cell_settled(was, after.cells[column], choice)
      } else {
        after.cells[column] == was
      }
    }
}

spec fn is_cell_settled(was: Cell, now: Cell, choice: Choice) -> Bool {
  now.seen == was.latest
    and now.latest == was.latest
    and now.typed == if choice is :mine and was.typed != was.latest { was.typed } else { none }
}

// Takes in what the table holds now. An edited cell goes on remembering what the user saw, or a
// refresh would hide a conflict.
pub fn Row.refreshed(self, snapshot: Snapshot) -> Row {
  claim has_same_edits(result, self)
  claim if remembers_what_is_shown(self) { remembers_what_is_shown(result) }
  claim if @id is some(id) and snapshot.get(id) is some(stored) and stored.size == @cells.size {
    has_read(result, stored)
  }

  claim if @id is some(id) { result.is_gone == not snapshot.has(id) }

  id = @id else return self
  stored = snapshot.get(id) else return Row { ..self, is_gone: true }
  cells = List.filled_by(@cells.size, column => {
    if @is_at_stake(column) {
      Cell { ..@cells[column], latest: stored[column] }
    } else {
      Cell.loaded(stored[column])
    }
  })

  Row { id, cells, is_deleted: @is_deleted }
}

// They're the same row, with the same values typed over the same values seen.
pub spec fn has_same_edits(a: Row, b: Row) -> Bool {
  a.id == b.id
    and a.is_deleted == b.is_deleted
    and a.cells.size == b.cells.size
    and every column, cell in a.cells {
      cell.typed == b.cells[column].typed
        and if a.is_deleted or cell.typed is not none { cell.seen == b.cells[column].seen }
    }
}

// Whether a save would overwrite or delete what the table has in this cell.
fn Row.is_at_stake(self, column: Size) -> Bool { @is_deleted or @cells[column].typed is not none }

// Someone else got there first.
pub type Interference =
  | cell_changed(key: Value, column: Size, seen: Value, theirs: Value)
  | row_deleted(key: Value)

// Someone else has changed or deleted a cell that the user edited, or changed a row that the user
// deleted.
pub spec fn is_overtaken(row: Row, snapshot: Snapshot) -> Bool {
  id = row.id else return false
  stored = snapshot.get(id)
    else return not row.is_deleted and any cell in row.cells { cell.typed is not none }

  any column, cell in row.cells {
    (row.is_deleted or cell.typed is not none) and stored.get(column) != cell.seen
  }
}

// Once a refresh has found a conflict, nothing that's typed can hide it from the save.
pub proof fn typing_hides_no_conflict(row: Row, snapshot: Snapshot, typed: Assignment, after: Row) {
  claim if is_overtaken(row, snapshot) and row.refreshed(snapshot) returns found {
    if is_typed_in(found, after, typed.column, typed.value) { is_overtaken(after, snapshot) }
  }
}

// While the grid's reading of a row is current, it marks just the conflicts that a save reports.
pub proof fn marks_match_the_save(row: Row, snapshot: Snapshot) {
  require is_current(row, snapshot)

  claim (row.theirs() is not none) == is_overtaken(row, snapshot)
}

// One report for each such cell, from left to right, or one for the row if it's gone.
pub spec fn interference_with(row: Row, snapshot: Snapshot) -> [Interference] {
  id = row.id else return []
  stored = snapshot.get(id) else {
    key = row.cells.get(key_column)?.latest else :null
    return if is_overtaken(row, snapshot) { [:row_deleted(key)] } else { [] }
  }

  range_list(0, row.cells.size).flat_map(column => interference_at(row, stored, column))
}

spec fn interference_at(row: Row, stored: [Value], column: Int) -> [Interference] {
  cell = row.cells.get(column) else return []
  theirs = stored.get(column) else return []
  if (not row.is_deleted and cell.typed is none) or theirs == cell.seen { return [] }
  [:cell_changed(stored[key_column], column, cell.seen, theirs)]
}

pub fn Row.interference(self, snapshot: Snapshot) -> List<Interference> {
  claim result.is_empty() == not is_overtaken(self, snapshot)
  claim result == interference_with(self, snapshot)

  id = @id else return []
  stored = snapshot.get(id) else {
    return if @state() is :edited { [:row_deleted(@cells[key_column].latest)] } else { [] }
  }

  var found = List<Interference>()
  for column, cell in @cells {
    if @is_at_stake(column) and stored[column] != cell.seen {
      found.push(:cell_changed(stored[key_column], column, cell.seen, stored[column]))
    }
  }

  found
}

// Lays the row's edits over what the table holds now. Returns none if there's nothing to write.
pub fn Row.change(self, snapshot: Snapshot) -> Change? {
  // A row that's added and then deleted is never written, and nor is one without edits.
  claim if (@id is none and @is_deleted) or not @has_edits() { result is none }

  // Any other added row is inserted as it's shown.
  claim if @id is none and not @is_deleted { result == Change.insert(@shown().values) }

  // A stored row is deleted if the user deleted it. Otherwise it ends up with what was typed, and
  // its other cells are left alone.
  claim if @id is some(id) and snapshot.get(id) is some(stored) and stored.size == @cells.size {
    match result {
      some(:delete(before)) => @is_deleted and before == stored
      some(:update(before, after)) =>
        before == stored and after != stored and is_typed_over(self, stored, after)
      some(:insert(_)) => false
      none => is_typed_over(self, stored, stored)
    }
  }

  claim if @id is some(id) and not snapshot.has(id) { result is none }

  if not @has_edits() { return none }
  id = @id else return if @is_deleted { none } else { Change.insert(@shown().values) }
  before = try snapshot.get(id)
  if @is_deleted { return Change.delete(before) }

  after = List.filled_by(@cells.size, column => @cells[column].typed else before[column])
  if after == before { none } else { Change.update(before, after) }
}

spec fn is_typed_over(row: Row, before: [Value], after: [Value]) -> Bool {
  not row.is_deleted and after.size == before.size and every column, cell in row.cells {
    after.get(column) == if cell.typed is none { before.get(column) } else { cell.typed }
  }
}
