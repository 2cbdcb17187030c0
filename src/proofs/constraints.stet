// Why counting the holders of each slot finds all that's wrong with the wanted rows.
part of saving

spec fn count_in(counts: Map<Slot, Int>, slot: Slot) -> Int { counts.get(slot) else 0 }

spec fn leaving_count(columns: Columns, changes: [Change], slot: Slot) -> Int {
  changes.count(change => holds(columns, row_before(change), slot))
}

spec fn arriving_count(columns: Columns, changes: [Change], slot: Slot) -> Int {
  changes.count(change => holds(columns, row_after(change), slot))
}

spec fn is_adjusted(
  before: Map<Slot, Int>,
  after: Map<Slot, Int>,
  slots: [Slot],
  amount: Int,
) -> Bool {
  every slot: Slot {
    count_in(after, slot) == count_in(before, slot) + if slots.has(slot) { amount } else { 0 }
  }
}

spec fn counts_holders(columns: Columns, rows: Contents, counts: Map<Slot, Int>) -> Bool {
  every slot: Slot { count_in(counts, slot) == holder_count(columns, rows, slot) }
}

spec fn has_left(
  columns: Columns,
  start: Contents,
  changes: [Change],
  counts: Map<Slot, Int>,
) -> Bool {
  every slot: Slot {
    count_in(counts, slot)
      == holder_count(columns, start, slot) - leaving_count(columns, changes, slot)
  }
}

spec fn has_arrived(
  columns: Columns,
  changes: [Change],
  staying: Map<Slot, Int>,
  counts: Map<Slot, Int>,
) -> Bool {
  every slot: Slot {
    count_in(counts, slot) == count_in(staying, slot) + arriving_count(columns, changes, slot)
  }
}

// What has been found, once the changes in `keyed` have had their keys checked. `staying` counts
// the holders that no change touches.
spec fn has_found(
  conflicts: [Conflict],
  keyed: [Change],
  staying: Map<Slot, Int>,
  counts: Map<Slot, Int>,
) -> Bool {
  every conflict: Conflict {
    conflicts.has(conflict) == match conflict {
      :duplicate(slot) => count_in(staying, slot) < 2 <= count_in(counts, slot)
      :null_key(row) => cell_of(row, key_column) is :null
        and any change in keyed { row_after(change) == row }
      :interference(_) => false
    }
  }
}

proof fn finds_every_fault(
  columns: Columns,
  start: Contents,
  changes: [Change],
  staying: Map<Slot, Int>,
  counts: Map<Slot, Int>,
  conflicts: [Conflict],
) {
  require is_legal(columns, start), can_be_made(start, changes)
  require has_left(columns, start, changes, staying), has_arrived(columns, changes, staying, counts)
  require has_found(conflicts, changes, staying, counts)
  claim every conflict: Conflict {
    conflicts.has(conflict) == is_fault_of(columns, outcome(start, changes), conflict)
  } by {
    if conflict is :duplicate(slot) {
      holders_add_up(columns, start, changes, slot)
      two_holders(columns, start, slot)
    }

    if conflict is :null_key(row) and cell_of(row, key_column) is :null {
      outcome_has(start, changes, row)
    }
  }
}

proof fn holders_add_up(columns: Columns, start: Contents, changes: [Change], slot: Slot) {
  require can_be_made(start, changes)
  claim holder_count(columns, outcome(start, changes), slot)
    == holder_count(columns, start, slot)
      - leaving_count(columns, changes, slot)
      + arriving_count(columns, changes, slot)

  if changes.last() is some(last) {
    earlier = changes[..changes.size - 1]
    holders_add_up(columns, start, earlier, slot)
    if place_changed(start, last) is some(place) {
      changed_at(start, earlier, place)
      prove changed(start, earlier)[place] == row_before(last)
      count_with(changed(start, earlier), place, row_after(last), row => holds(columns, row, slot))
    }
  }
}

proof fn outcome_has(start: Contents, changes: [Change], row: [Value]) {
  require can_be_made(start, changes), not start.has(some(row))
  claim outcome(start, changes).has(some(row)) == any change in changes { row_after(change) == row }

  inserted_has(changes, row)
  prove every change in changes {
    if place_changed(start, change) is some(place) {
      changed(start, changes)[place] == row_after(change)
    }
  } by {
    if place_changed(start, change) is some(found) { changed_at(start, changes, found) }
  }
}

proof fn inserted_has(changes: [Change], row: [Value]) {
  claim inserted(changes).has(some(row))
    == any change in changes { change is :insert(after) and after == row }

  if changes.size > 0 { inserted_has(changes[..changes.size - 1], row) }
}
