// How the conflicts that the grid knows of bear on what a save reports.
part of rows

// Once a refresh has found a conflict, nothing that's typed can hide it from the save.
pub proof fn typing_hides_no_conflict(row: Row, snapshot: Snapshot, typed: Assignment, after: Row) {
  claim if has_interference(row, snapshot) and row.refreshed(snapshot) returns found {
    if is_typed_in(found, after, typed.column, typed.value) { has_interference(after, snapshot) }
  }
}

// While the grid's reading of a row is current, it marks just the conflicts that a save reports.
pub proof fn marks_match_the_save(row: Row, snapshot: Snapshot) {
  require is_current(row, snapshot)

  claim (row.known_conflict() is not none) == has_interference(row, snapshot)
}
