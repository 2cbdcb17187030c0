// Why counting the holders of each slot finds all that's wrong with the wanted rows.
part of saving

spec fn count_in(counts: Map<Slot, Int>, slot: Slot) -> Int { counts.get(slot) else 0 }

spec fn leaving_count(columns: Columns, changes: [Change], slot: Slot) -> Int {
  changes.count(change => holds(columns, row_before(change), slot))
}

spec fn arriving_count(columns: Columns, changes: [Change], slot: Slot) -> Int {
  changes.count(change => holds(columns, row_after(change), slot))
}

// What has been found, once the changes in `keyed` have had their keys checked. `staying` counts
// the holders that no change touches.
spec fn has_found(
  conflicts: [Conflict],
  keyed: [Change],
  staying: Map<Slot, Int>,
  counts: Map<Slot, Int>,
) -> Bool {
  every conflict: Conflict {
    conflicts.has(conflict) == match conflict {
      :duplicate(slot) => count_in(staying, slot) < 2 <= count_in(counts, slot)
      :null_key(row) => cell_of(row, key_column) is :null
        and any change in keyed { row_after(change) == row }
      :interference(_) => false
    }
  }
}

proof fn holders_add_up(columns: Columns, start: Contents, changes: [Change], slot: Slot) {
  require can_be_made(start, changes)
  claim holder_count(columns, outcome(start, changes), slot)
    == holder_count(columns, start, slot)
      - leaving_count(columns, changes, slot)
      + arriving_count(columns, changes, slot)

  if changes.last() is some(last) {
    earlier = changes[..changes.size - 1]
    holders_add_up(columns, start, earlier, slot)
    if place_changed(start, last) is some(place) {
      changed_at(start, earlier, place)
      prove changed(start, earlier)[place] == row_before(last)
      count_with(changed(start, earlier), place, row_after(last), row => holds(columns, row, slot))
    }
  }
}

proof fn outcome_has(start: Contents, changes: [Change], row: [Value]) {
  require can_be_made(start, changes), not start.has(some(row))
  claim outcome(start, changes).has(some(row)) == any change in changes { row_after(change) == row }

  inserted_has(changes, row)
  prove every change in changes {
    if place_changed(start, change) is some(place) {
      changed(start, changes)[place] == row_after(change)
    }
  } by {
    if place_changed(start, change) is some(found) { changed_at(start, changes, found) }
  }
}

proof fn inserted_has(changes: [Change], row: [Value]) {
  claim inserted(changes).has(some(row))
    == any change in changes { change is :insert(after) and after == row }

  if changes.size > 0 { inserted_has(changes[..changes.size - 1], row) }
}
