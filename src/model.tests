// A plain model of the rules in NOTES.md, which trials.tests compares the new buffer with.
//
// It knows nothing of hidden ids, positions or the order of writes. It tells rows apart by a tag,
// in a last column that nobody edits.
import ./grids { Choice, RowState, Theirs }
import ./saving { Conflict }
import ./tables { Assignment, Columns, Slot, Value }

pub type Tag = Value
pub type Rows = Map<Tag, List<Value>>

pub fn tag_of(row: [Value]) -> Tag { row[row.size - 1] }
pub fn by_tag(rows: [List<Value>]) -> Rows { Map.of(rows, row => (tag_of(row), row)) }

pub data Model {
  loaded: Rows,
  added: Rows = Map(),
  deleted: Set<Tag> = Set(),
  missing: List<Tag> = [],  // The loaded rows that weren't there when they were last read.
  typed: Map<(Tag, Int), Value> = Map(),
  base: Map<(Tag, Int), Value> = Map(),  // What each edit or delete is made over.
}

pub fn Model.set(edit self, tag: Tag, column: Int, value: Value) {
  if edit @added.get(tag) is some(row) {
    row[column] = value
    return
  }

  @typed[(tag, column)] = value
  if not @base.has((tag, column)) { @base[(tag, column)] = @loaded[tag][column] }
  if @base[(tag, column)] == value and @loaded[tag][column] == value and not @missing.has(tag) {
    @typed.swap_remove((tag, column))
    @base.swap_remove((tag, column))
  }
}

pub fn Model.delete(edit self, tag: Tag) {
  @deleted.add(tag)
  row = @loaded.get(tag) else return
  for column, value in row {
    if not @base.has((tag, column)) { @base[(tag, column)] = value }
  }
}

pub fn Model.revert(edit self, tag: Tag) {
  if @added.has(tag) { @deleted.add(tag) } else { @deleted.swap_remove(tag) }
  @typed.retain((cell, _) => cell.0 != tag)
  @base.retain((cell, _) => cell.0 != tag)
}

pub fn Model.refresh(edit self, stored: Rows) {
  edited = @base.keys().map(cell => cell.0)
  @loaded.retain((tag, _) => edited.has(tag))
  @missing = @loaded.keys().filter(tag => not stored.has(tag))
  for tag, row in stored { @loaded[tag] = row }
}

pub fn Model.reread_edited(edit self, stored: Rows) {
  for (tag, _), _ in @base {
    if stored.get(tag) is some(row) { @loaded[tag] = row } else { @missing.push_unique(tag) }
  }
}

pub fn Model.laid_over(self, take rows: Rows) -> Rows {
  for (tag, column), value in @typed {
    if edit rows.get(tag) is some(row) { row[column] = value }
  }

  for tag, row in @added { rows[tag] = row }
  rows.filter((tag, _) => not @deleted.has(tag))
}

pub fn Model.state(self, tag: Tag) -> RowState {
  if @deleted.has(tag) { return :deleted }
  if @added.has(tag) { return :added }
  if @typed.any((cell, _) => cell.0 == tag) { :edited } else { :unchanged }
}

pub fn Model.interference(self, stored: Rows) -> List<Conflict> {
  var found = List<Conflict>()
  for (tag, column), value in @base {
    if stored.get(tag) is some(row) and row[column] != value {
      found.push(:interference(:cell_changed(row[0], column, value, row[column])))
    }
  }

  for tag in Set.of(@base.keys().map(cell => cell.0)) {
    if not stored.has(tag) and not @deleted.has(tag) {
      found.push(:interference(:row_deleted(@loaded[tag][0])))
    }
  }

  found
}

// What a save would report of one row, if the table were as the grid last read it.
pub fn Model.theirs(self, tag: Tag) -> Theirs? {
  if @state(tag) is :unchanged or @added.has(tag) { return none }
  if @missing.has(tag) {
    return if @deleted.has(tag) { none } else { Theirs.deleted }
  }

  cells = List.filled_by(@loaded[tag].size, column => {
    Assignment { column, value: @loaded[tag][column] }
  })

  changed = cells.filter(cell => @base.get((tag, cell.column)) is some(was) and was != cell.value)
  if changed.is_empty() { none } else { Theirs.changed(changed) }
}

// Returns whether the row had anything to settle.
pub fn Model.settle(edit self, tag: Tag, choice: Choice, columns: [Size]) -> Bool {
  theirs = @theirs(tag) else return false
  if not columns.is_empty() and (theirs is :deleted or @deleted.has(tag)) { return false }

  match (theirs, choice) {
    (:deleted, :mine) => {
      shown = @laid_over(@loaded)[tag]
      @revert(tag)
      @loaded.swap_remove(tag)
      @added[tag] = shown
    }
    (:deleted, :theirs) => @delete(tag)
    (:changed(_), :mine) if @deleted.has(tag) => for column, value in @loaded[tag] {
      @base[(tag, column)] = value
    }
    (:changed(_), :theirs) if @deleted.has(tag) => @revert(tag)
    (:changed(cells), _) => {
      chosen = cells.filter(cell => columns.is_empty() or columns.has(cell.column))
      for cell in chosen {
        mine = @typed[(tag, cell.column)]
        @base[(tag, cell.column)] = cell.value
        @set(tag, cell.column, if choice is :mine { mine } else { cell.value })
      }

      return not chosen.is_empty()
    }
  }

  true
}

pub fn faults_in(rows: [List<Value>], columns: Columns) -> List<Conflict> {
  var found = List<Conflict>()
  for row in rows {
    if row[0] is :null { found.push(:null_key(row)) }
    for column, value in row {
      is_shared = value is not :null and rows.count(other => other[column] == value) > 1
      if is_shared and columns[column].is_unique {
        found.push_unique(:duplicate(Slot { column, value }))
      }
    }
  }

  found
}
