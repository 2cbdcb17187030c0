// The new buffer. Each row holds its own edits and the table's hidden id for it, so neither its
// position nor its key is needed to find them again.
import ./grids { Action, Position, Rejection, Settlement, ShownRow, Sorting }
import ./rows {
  Row, has_conflict_in, has_read, has_same_edits, is_current, is_reverted, is_settled, is_typed_in,
  nulls, remembers_what_is_shown, shows,
}
import ./tables { Assignment, Columns, Snapshot, Value, assigned, key_column, sorts_before }

pub type Buffer {
  pub readonly columns: Columns,
  pub readonly rows: List<Row> = [],  // These are in the grid's order.
  sorting: Sorting = Sorting { column: key_column },
}
  claim every row in @rows {
    row.cells.size == @columns.size and remembers_what_is_shown(row)
  }
  claim has_no_row_twice(@rows)

pub spec fn has_no_row_twice(grid: [Row]) -> Bool {
  every i, a in grid {
    every j, b in grid { i == j or a.id is none or a.id != b.id }
  }
}

pub spec fn Buffer.has_layout_of(self, other: Buffer) -> Bool {
  @columns == other.columns and @sorting == other.sorting
}

pub fn Buffer.open(take columns: Columns, snapshot: Snapshot) -> Buffer {
  claim result.columns == columns and is_freshly_loaded(result.rows, snapshot)

  var buffer = Buffer { columns }
  buffer.reload(snapshot)
  buffer
}

pub fn Buffer.shown(self) -> List<ShownRow> { @rows.map(row => row.shown()) }

pub fn Buffer.unsaved_count(self) -> Size {
  claim result == @rows.count(row => row.shown().state is not :unchanged)

  @rows.count(row => row.has_edits())
}

pub fn Buffer.key_at(self, position: Position) -> Value { @row_at(position).key() }

fn Buffer.row_at(self, position: Position) -> edit Row fails Rejection {
  @rows.get(position) else fail Rejection.no_such_row
}

// A row that the user has deleted can only be reverted or settled.
fn Buffer.live_row_at(self, position: Position) -> edit Row fails Rejection {
  if @row_at(position).is_deleted_by_me { fail Rejection.row_deleted }
  @row_at(position)
}

// Only a refresh calls `read_table`.
pub fn Buffer.perform(edit self, action: Action, read_table: fn() -> Snapshot) {
  claim if fails { self == old self }
  claim match rejection_of(action, old @rows) {
    some(reason) => fails reason
    none => succeeds
  }

  claim if succeeds { is_performed(action, @columns.size, old @rows, @rows) }
  claim if action is :refresh { Buffer.refresh called }

  match action {
    :set(position, assignment) => @live_row_at(position).set(assignment.column, assignment.value)
    :add(assignments) => @rows.push(Row.added(@columns.size, assignments))
    :delete(position) => @live_row_at(position).delete()
    :revert(position) => @row_at(position).revert()
    :sort(sorting) => @sort(sorting)
    :refresh => @refresh(read_table())
  }
}

spec fn rejection_of(action: Action, grid: [Row]) -> Rejection? {
  (:set(position, _) | :delete(position) | :revert(position)) = action else return none
  row = grid.get(position) else return Rejection.no_such_row
  if row.is_deleted_by_me and action is not :revert(_) { Rejection.row_deleted } else { none }
}

// An action does what it says to the row that it names, and nothing to the edits of any other.
spec fn is_performed(action: Action, width: Int, before: [Row], after: [Row]) -> Bool {
  match action {
    :set(at, assignment) => differs_only_at(at, before, after)
      and is_typed_in(before[at], after[at], assignment.column, assignment.value)
    :add(assignments) => after.last() is some(row)
      and after == before + [row]
      and row.id is none
      and not row.is_deleted_by_me
      and shows(row, assigned(nulls(width), assignments))
    :delete(at) => differs_only_at(at, before, after)
      and after[at] == Row { ..before[at], is_deleted_by_me: true }
    :revert(at) => differs_only_at(at, before, after) and is_reverted(before[at], after[at])
    :sort(_) => is_permutation(after, before)
    :refresh => has_edits_of(after, before) and has_edits_of(before, after)
  }
}

spec fn differs_only_at(at: Position, before: [Row], after: [Row]) -> Bool {
  at < before.size
    and after.size == before.size
    and every other, row in after { other == at or row == before[other] }
}

spec fn has_edits_of(grid: [Row], other_grid: [Row]) -> Bool {
  every other in other_grid {
    if other.has_edits() {
      any row in grid { has_same_edits(row, other) }
    }
  }
}

// It goes by what the grid last read, and has no way to reach the table.
pub fn Buffer.settle(edit self, settlement: Settlement) {
  claim if fails { self == old self }
  claim match refusal_to_settle(settlement, old @rows) {
    some(reason) => fails reason
    none => succeeds
  }

  // The rows that it names are settled where they stand, and the others are untouched.
  claim @has_layout_of(old self) and @rows.size == old @rows.size
  claim if succeeds {
    every at, was in old @rows {
      if is_named(settlement, at) {
        is_settled(was, @rows[at], settlement.choice, settlement.columns)
      } else {
        @rows[at] == was
      }
    }
  }

  (start, end) = if settlement.position is some(at) { (at, at + 1) } else { (0, @rows.size) }
  if end > @rows.size { fail Rejection.no_such_row }
  if not @rows[start..end].any(row => row.can_settle(settlement.columns)) {
    fail Rejection.no_conflict
  }

  for at in start..end { @rows[at].settle(settlement.choice, settlement.columns) }
}

spec fn is_named(settlement: Settlement, at: Int) -> Bool {
  if settlement.position is some(position) { at == position } else { true }
}

spec fn refusal_to_settle(settlement: Settlement, grid: [Row]) -> Rejection? {
  if settlement.position is some(at) and at >= grid.size { return Rejection.no_such_row }
  has_conflict = any at, row in grid {
    is_named(settlement, at) and has_conflict_in(row, settlement.columns)
  }

  if has_conflict { none } else { Rejection.no_conflict }
}

// The grid has every row of the table as it is now. Any that has left it has edits, and is marked.
spec fn is_up_to_date(grid: [Row], snapshot: Snapshot) -> Bool {
  (every id, stored in snapshot {
    any row in grid { row.id == id and has_read(row, stored) }
  })
    and every row in grid {
      if row.id is some(id) and not snapshot.has(id) { row.has_edits() and row.is_deleted_by_them }
    }
}

pub spec fn is_freshly_loaded(grid: [Row], snapshot: Snapshot) -> Bool {
  is_up_to_date(grid, snapshot) and every row in grid { not row.has_edits() }
}

fn Buffer.sort(edit self, sorting: Sorting) {
  // Rows move whole, with their edits.
  claim is_permutation(@rows, old @rows)

  @sorting = sorting
  @rows.sort_with((a, b) => comes_before(a, b, sorting))
}

// Rows are ordered by what the grid shows, and ties by their keys.
fn comes_before(a: Row, b: Row, sorting: Sorting) -> Bool {
  first = a.cells[sorting.column].shown()
  second = b.cells[sorting.column].shown()
  if first == second { return sorts_before(a.key(), b.key()) }

  if sorting.is_descending { sorts_before(second, first) } else { sorts_before(first, second) }
}

// A row with edits stays in the grid even if it has left the table, so the save can report that.
fn Buffer.refresh(edit self, snapshot: Snapshot) {
  require every _, values in snapshot { values.size == @columns.size }

  // No edit is lost or moved to another row, and none appears from nowhere.
  claim has_edits_of(@rows, old @rows) and has_edits_of(old @rows, @rows)
  claim is_up_to_date(@rows, snapshot)

  spec edited = @rows.filter(row => row.has_edits())
  prove has_no_row_twice(edited)
  @rows = @rows.filter(row => row.has_edits()).map(row => row.refreshed(snapshot))
  prove every i, row in @rows {
    has_same_edits(row, edited[i]) and has_same_edits(edited[i], row)
  }

  prove every row in @rows { row.has_edits() }
  prove has_edits_of(@rows, old @rows) and has_edits_of(old @rows, @rows)

  spec refreshed = @rows
  kept = Set.of(@rows.filter_map(row => row.id))
  for id, values in snapshot {
    invariant refreshed.is_prefix_of(@rows) and has_no_row_twice(@rows)
    invariant every i in refreshed.size..@rows.size {
      not @rows[i].has_edits()
        and @rows[i].id is some(done)
        and snapshot.has(done)
        and not _rest.has(done)
    }

    invariant every done, stored in snapshot {
      (_rest.has(done) and not kept.has(done))
        or any row in @rows { row.id == done and has_read(row, stored) }
    }

    if not kept.has(id) { @rows.push(Row.loaded(id, values)) }
  }

  prove has_edits_of(@rows, old @rows) and has_edits_of(old @rows, @rows)
  prove is_up_to_date(@rows, snapshot)
  @sort(@sorting)
}

// Refreshes just the rows that have edits, and leaves them where they are.
pub fn Buffer.reread_edited(edit self, snapshot: Snapshot) {
  require every _, values in snapshot { values.size == @columns.size }

  claim is_reread(old @rows, @rows, snapshot)

  @rows = @rows.map(row => if row.has_edits() { row.refreshed(snapshot) } else { row })
}

// Every row keeps its place and its edits. One that's edited or deleted knows what the table has
// now, and any other is as it was.
pub spec fn is_reread(before: [Row], after: [Row], snapshot: Snapshot) -> Bool {
  after.size == before.size and every at, row in after {
    if before[at].id is not none and before[at].has_edits() {
      has_same_edits(row, before[at]) and is_current(row, snapshot)
    } else {
      row == before[at]
    }
  }
}

// Drops every edit, and shows the table as it is.
pub fn Buffer.reload(edit self, snapshot: Snapshot) {
  claim is_freshly_loaded(@rows, snapshot)

  @rows.clear()
  @refresh(snapshot)
}
