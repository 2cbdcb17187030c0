// The new buffer. Each row holds its own edits and the table's hidden id for it, so neither its
// position nor its key is needed to find them again.
import ./grids { Action, Position, Rejection, ShownRow, Sorting }
import ./rows { Row, has_same_edits }
import ./tables { Assignment, Columns, Snapshot, Value, key_column, sorts_before }

pub type Buffer {
  pub readonly columns: Columns,
  pub readonly rows: List<Row> = [],  // These are in the grid's order.
  sorting: Sorting = Sorting { column: key_column },
}

pub fn Buffer.open(take columns: Columns, snapshot: Snapshot) -> Buffer {
  var buffer = Buffer { columns }
  buffer.reload(snapshot)
  buffer
}

pub fn Buffer.shown(self) -> List<ShownRow> { @rows.map(row => row.shown()) }

pub fn Buffer.key_at(self, position: Position) -> Value {
  row = @rows.get(position) else fail Rejection.no_such_row
  row.key()
}

// Only a refresh calls `read_table`.
pub fn Buffer.perform(edit self, action: Action, read_table: fn() -> Snapshot) {
  claim if fails { self == old self }

  match action {
    :set(position, assignment) => @set(position, assignment)
    :add(assignments) => @rows.push(Row.added(@columns.size, assignments))
    :delete(position) => {
      @check_editable(position)
      @rows[position].is_deleted = true
    }
    :revert(position) => {
      edit row = @rows.get(position) else fail Rejection.no_such_row
      row.revert()
    }
    :sort(sorting) => @sort(sorting)
    :refresh => @refresh(read_table())
  }
}

fn Buffer.check_editable(self, position: Position) {
  row = @rows.get(position) else fail Rejection.no_such_row
  if row.is_deleted { fail Rejection.row_deleted }
}

fn Buffer.set(edit self, position: Position, assignment: Assignment) {
  // Typing in a row, even a key that another row has, does nothing to any other row.
  claim @rows.size == old @rows.size
  claim every other, row in @rows { other == position or row == (old @rows)[other] }

  @check_editable(position)
  @rows[position].set(assignment.column, assignment.value)
}

fn Buffer.sort(edit self, sorting: Sorting) {
  // Rows move whole, with their edits.
  claim is_permutation(@rows, old @rows)

  @sorting = sorting
  @rows.sort_with((a, b) => comes_before(a, b, sorting))
}

// Rows are ordered by what the grid shows, and ties by their keys.
fn comes_before(a: Row, b: Row, sorting: Sorting) -> Bool {
  first = a.cells[sorting.column].shown()
  second = b.cells[sorting.column].shown()
  if first == second { return sorts_before(a.key(), b.key()) }

  if sorting.is_descending { sorts_before(second, first) } else { sorts_before(first, second) }
}

// A row with edits stays in the grid even if it has left the table, so the save can report that.
fn Buffer.refresh(edit self, snapshot: Snapshot) {
  // No edit is lost or moved to another row.
  claim every before in old @rows {
    if before.has_edits() {
      any after in @rows { has_same_edits(after, before) }
    }
  }

  // No edit appears from nowhere.
  claim every after in @rows {
    if after.has_edits() {
      any before in old @rows { has_same_edits(after, before) }
    }
  }

  @rows = @rows.filter(row => row.has_edits()).map(row => row.refreshed(snapshot))
  kept = Set.of(@rows.filter_map(row => row.id))
  for id, values in snapshot {
    if not kept.has(id) { @rows.push(Row.loaded(id, values)) }
  }

  @sort(@sorting)
}

// Drops every edit, and shows the table as it is.
pub fn Buffer.reload(edit self, snapshot: Snapshot) {
  @rows.clear()
  @refresh(snapshot)
}
