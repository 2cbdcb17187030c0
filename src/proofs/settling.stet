// The harm that settling must never do. These are rules 8 to 10 in NOTES.md.
part of rows

// If the table has anything but the value that a cell was kept over, the save reports a change from
// that value. A kept cell that has their value is no longer edited, so it's left out.
pub proof fn keeping_overrides_only_what_was_read(
  before: Row,
  after: Row,
  columns: [Size],
  column: Size,
  snapshot: Snapshot,
) {
  require is_settled(before, after, :mine, columns), is_chosen(before, columns, column)

  spec was = before.cells[column]
  claim if (before.is_deleted_by_me or was.typed != was.latest)
      and before.id is some(id)
      and snapshot.get(id) is some(stored)
      and stored.get(column) is some(theirs)
      and theirs != was.latest {
    has_interference(after, snapshot)
      and interference_at(after, stored, column)
        == [:cell_changed(stored[key_column], column, was.latest, theirs)]
  }
}

// In a row that neither side is known to have deleted, a cell that isn't settled keeps its edit and
// its mark. Whatever the table comes to hold, a save reports the same of it as it would have.
pub proof fn settling_spares_other_cells(
  before: Row,
  after: Row,
  choice: Choice,
  columns: [Size],
  other: Size,
  snapshot: Snapshot,
) {
  require is_settled(before, after, choice, columns), not is_chosen(before, columns, other)
  require not before.is_deleted_by_me, not is_known_deleted(before), other < before.cells.size

  claim after.cells[other].typed == before.cells[other].typed
  claim is_known_changed(after, other) == is_known_changed(before, other)
  claim if before.id is some(id) {
    if snapshot.get(id) is some(stored) {
      interference_at(after, stored, other) == interference_at(before, stored, other)
    } else {
      before.cells[other].typed is none or has_interference(after, snapshot)
    }
  }
}

// Keeping mine never changes a value that the grid shows, or undoes a delete.
pub proof fn keeping_loses_nothing(before: Row, after: Row, columns: [Size]) {
  require is_settled(before, after, :mine, columns)

  claim shows(after, shown_values(before))
  claim after.is_deleted_by_me == before.is_deleted_by_me
}

// Settling never makes a new conflict or spoils the grid's reading, and with no columns it leaves
// none that's known.
pub proof fn settling_makes_progress(
  before: Row,
  after: Row,
  choice: Choice,
  columns: [Size],
  snapshot: Snapshot,
) {
  require is_settled(before, after, choice, columns)

  claim if is_current(before, snapshot) { is_current(after, snapshot) }
  claim if is_known_deleted(after) { is_known_deleted(before) and not columns.is_empty() }
  claim every column, _ in after.cells {
    is_known_changed(after, column)
      == (is_known_changed(before, column) and not is_chosen(before, columns, column))
  }
}
