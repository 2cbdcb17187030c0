// What a save has to write for one row.
part of rows

// The net effect of a row's edits. `before` is what the table holds now.
pub type Change =
  | insert(after: List<Value>)
  | update(before: List<Value>, after: List<Value>)
  | delete(before: List<Value>)

// Lays the row's edits over what the table holds now. Returns none if there's nothing to write.
pub fn Row.change(self, snapshot: Snapshot) -> Change? {
  // A row that's added and then deleted is never written, and nor is one without edits.
  claim if (@id is none and @is_deleted_by_me) or not @has_edits() { result is none }

  // Any other added row is inserted as it's shown.
  claim if @id is none and not @is_deleted_by_me { result == Change.insert(@shown().values) }

  // A stored row is deleted if the user deleted it. Otherwise it ends up with what was typed, and
  // its other cells are left alone.
  claim if @id is some(id) and snapshot.get(id) is some(stored) and stored.size == @cells.size {
    match result {
      some(:delete(before)) => @is_deleted_by_me and before == stored
      some(:update(before, after)) =>
        before == stored and after != stored and is_typed_over(self, stored, after)
      some(:insert(_)) => false
      none => is_typed_over(self, stored, stored)
    }
  }

  claim if @id is some(id) and not snapshot.has(id) { result is none }

  if not @has_edits() { return none }
  id = @id else return if @is_deleted_by_me { none } else { Change.insert(@shown().values) }
  before = try snapshot.get(id)
  if @is_deleted_by_me { return Change.delete(before) }

  after = List.filled_by(@cells.size, column => @cells[column].typed else before[column])
  if after == before { none } else { Change.update(before, after) }
}

spec fn is_typed_over(row: Row, before: [Value], after: [Value]) -> Bool {
  not row.is_deleted_by_me and after.size == before.size and every column, cell in row.cells {
    after.get(column) == if cell.typed is none { before.get(column) } else { cell.typed }
  }
}
