// Saves the new buffer to the older console's table.
part proofs/constraints, proofs/saving

import ./buffers { Buffer, has_no_row_twice, is_freshly_loaded, is_reread }
import ./legacy { Table }
import ./ordering { order_writes, slots_of }
import ./outcomes {
  can_be_made, changed, changed_at, inserted, outcome, place_changed, row_after, row_before,
}
import ./replaying {
  Contents, cell_of, contents_of, holder_count, holds, is_legal, keeps_text_in_place, key_finds_row,
  replay, two_holders,
}
import ./rows {
  Change, Interference, Row, has_conflict_in, has_interference, interference_with, is_current,
  shown_values,
}
import ./tables { Columns, RowId, Slot, Snapshot, Value, Write, key_column, snapshot_of }

pub type Conflict = interference(Interference) | duplicate(Slot) | null_key(row: List<Value>)

pub type Plan = writes(List<Write>) | conflicts(List<Conflict>)

// It has the table to itself from the read to the write, so nobody can come between them.
pub fn save(edit buffer: Buffer, edit target: Table) -> Plan {
  // A save with conflicts writes nothing, keeps every edit, and reads the edited rows again.
  claim if result is :conflicts(_) {
    Table.apply never called and buffer.has_layout_of(old buffer)
  }

  claim if result is :conflicts(_) {
    last Table.rows(_) returned stored
      and is_reread((old buffer).rows, buffer.rows, snapshot_of(stored))
  }

  // Any other save is one transaction, of just the writes that it reports.
  claim if result is :writes(reported) { Table.apply(writes: reported) returned _ }
  claim Table.apply.calls.size <= 1

  // The plan is for the rows that it has just read, and afterwards the grid shows what it reads
  // next.
  claim any Table.rows(_) returned stored { result == plan_save(old buffer, snapshot_of(stored)) }
  claim after Table.apply(_, _) returned _ { Table.rows called }
  claim if result is :writes(_) {
    last Table.rows(_) returned stored and is_freshly_loaded(buffer.rows, snapshot_of(stored))
  }

  snapshot = snapshot_of(target.rows())
  plan = plan_save(buffer, snapshot)
  match plan {
    :writes(writes) => {
      target.apply(writes) catch _ { panic("the table takes any plan that has no conflicts") }
      buffer.reload(snapshot_of(target.rows()))
    }
    // allow(slow-guard): Checking the rows' widths costs little beside reading them.
    :conflicts(_) => buffer.reread_edited(snapshot)
  }

  plan
}

fn plan_save(buffer: Buffer, snapshot: Snapshot) -> Plan {
  spec start = contents_of(snapshot)
  spec wanted = edited_rows(buffer.rows, snapshot) + added_rows(buffer.rows)
  spec is_intact = is_legal(buffer.columns, start)  // The Go table sees to this.

  // If someone else has changed an edited cell in any row, there's a conflict to report.
  claim every row in buffer.rows {
    if has_interference(row, snapshot) { result is :conflicts(found) and not found.is_empty() }
  }

  // Otherwise the save goes through exactly if the wanted rows have keys, and no duplicates.
  claim if is_intact and not buffer.rows.any(row => has_interference(row, snapshot)) {
    (result is :writes(_)) == is_legal(buffer.columns, wanted)
  }

  // The table takes every write, and ends up with just the wanted rows. If it has those already,
  // there are no writes.
  claim if is_intact and result is :writes(writes) {
    replay(buffer.columns, start, writes) == wanted and writes.is_empty() == (wanted == start)
  }

  // No text is written in a column that has none, either in the table or in the wanted rows.
  claim if is_intact and result is :writes(writes) { keeps_text_in_place(writes, start, wanted) }

  // Every conflict is reported, and nothing else is.
  claim if is_intact and result is :conflicts(found) {
    every conflict: Conflict {
      found.has(conflict) == match conflict {
        :interference(one) => any row in buffer.rows { interference_with(row, snapshot).has(one) }
        :duplicate(_) | :null_key(_) => is_fault_of(buffer.columns, wanted, conflict)
      }
    }
  }

  claim terminates

  changes = buffer.rows.filter_map(row => row.change(snapshot))
  interference = buffer.rows.flat_map(row => row.interference(snapshot))
  faults = broken_constraints(buffer.columns, snapshot, changes)
  proof if is_intact {
    changes_are_wanted(buffer.columns, buffer.rows, snapshot)
    prove outcome(start, changes) == wanted
    faults_make_illegal(buffer.columns, wanted, faults)
  }

  conflicts = interference.map(each => Conflict.interference(each)) + faults
  if not conflicts.is_empty() { return :conflicts(conflicts) }
  :writes(order_writes(buffer.columns, snapshot, changes))
}

// Once no conflict is marked, the save goes through, if the edited rows are as the grid last read
// them and the wanted rows have keys and no duplicates.
pub proof fn settled_save_goes_through(buffer: Buffer, snapshot: Snapshot) {
  require every row in buffer.rows {
    if row.has_edits() { is_current(row, snapshot) and not has_conflict_in(row, []) }
  }

  require is_legal(buffer.columns, contents_of(snapshot))
  require is_legal(buffer.columns, edited_rows(buffer.rows, snapshot) + added_rows(buffer.rows))

  claim if plan_save(buffer, snapshot) returns plan { plan is :writes(_) }
}

// The table's rows as the user wants them. Each is matched to the grid by its hidden id alone.
spec fn edited_rows(grid: [Row], snapshot: Snapshot) -> Contents {
  snapshot.entry_list().map(entry => {
    if row_with_id(grid, entry.key) is some(row) {
      edited_row(row, entry.value)
    } else {
      some(entry.value)
    }
  })
}

spec fn row_with_id(grid: [Row], id: RowId) -> Row? {
  position = try grid.find_where(row => row.id == id)
  grid[position]
}

// It has what was typed, and the table's own values in its other cells.
spec fn edited_row(row: Row, stored: [Value]) -> List<Value>? {
  if row.is_deleted_by_me { return none }
  range_list(0, stored.size).map(column => row.cells.get(column)?.typed else stored[column])
}

// A row that was added and then deleted isn't among them.
spec fn added_rows(grid: [Row]) -> Contents {
  grid
    .filter(row => row.id is none and not row.is_deleted_by_me)
    .map(row => some(shown_values(row)))
}

// Finds what would be wrong with the table after all the changes, which no order could mend.
fn broken_constraints(columns: Columns, snapshot: Snapshot, changes: [Change]) -> List<Conflict> {
  spec start = contents_of(snapshot)
  claim if is_legal(columns, start) and can_be_made(start, changes) {
    every conflict: Conflict {
      result.has(conflict) == is_fault_of(columns, outcome(start, changes), conflict)
    }
  }

  var counts = staying_counts(columns, snapshot, changes)
  spec staying = counts
  var conflicts = List<Conflict>()
  for at, change in changes {
    invariant has_arrived(columns, changes[..at], staying, counts)
    invariant has_found(conflicts, changes[..at], staying, counts)

    if change is :update(_, after) | :insert(after) {
      if after[key_column] is :null { conflicts.push(:null_key(after)) }
      slots = slots_of(columns, after)
      adjust_counts(edit counts, slots, 1)

      // The counts only rise now, so a slot's is 2 just once, however many more rows want it.
      for slot in slots.filter(slot => counts[slot] == 2) { conflicts.push(:duplicate(slot)) }
    }
  }

  proof if is_legal(columns, start) and can_be_made(start, changes) {
    finds_every_fault(columns, start, changes, staying, counts, conflicts)
  }

  conflicts
}

// How many rows hold each slot once every updated or deleted row has left. They all leave before
// any arrives, or a value that passes from one row to another could be counted as a duplicate.
fn staying_counts(columns: Columns, snapshot: Snapshot, changes: [Change]) -> Map<Slot, Int> {
  claim has_left(columns, contents_of(snapshot), changes, result)

  var counts = stored_counts(columns, snapshot)
  for at, change in changes {
    invariant has_left(columns, contents_of(snapshot), changes[..at], counts)

    if change is :update(before, _) | :delete(before) {
      adjust_counts(edit counts, slots_of(columns, before), -1)
    }
  }

  counts
}

fn stored_counts(columns: Columns, snapshot: Snapshot) -> Map<Slot, Int> {
  spec start = contents_of(snapshot)
  claim counts_holders(columns, start, result)

  var counts = Map<Slot, Int>()
  for _, values in snapshot {
    invariant counts_holders(columns, start[..start.size - _rest.size()], counts)

    adjust_counts(edit counts, slots_of(columns, values), 1)
  }

  counts
}

fn adjust_counts(edit counts: Map<Slot, Int>, slots: [Slot], amount: Int) {
  claim if slots.all_distinct(slot => slot) { is_adjusted(old counts, counts, slots, amount) }

  for at, slot in slots {
    invariant if slots.all_distinct(each => each) {
      is_adjusted(old counts, counts, slots[..at], amount)
    }

    counts.get_or_insert(slot, 0) += amount
  }
}

spec fn is_fault_of(columns: Columns, rows: Contents, conflict: Conflict) -> Bool {
  match conflict {
    :duplicate(slot) => holder_count(columns, rows, slot) > 1
    :null_key(row) => rows.has(row) and cell_of(row, key_column) is :null
    :interference(_) => false
  }
}
