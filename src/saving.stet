// Saves the new buffer to the older console's table.
part proofs/constraints

import ./buffers { Buffer }
import ./legacy { Table }
import ./ordering { order_writes, slots_of }
import ./outcomes {
  can_be_made, changed, changed_at, inserted, outcome, place_changed, row_after, row_before,
}
import ./replaying { Contents, cell_of, contents_of, holder_count, holds, is_legal, two_holders }
import ./rows { Change, Interference, is_overtaken }
import ./tables { Columns, Slot, Snapshot, Value, Write, key_column, snapshot_of }

pub type Conflict = interference(Interference) | duplicate(Slot) | null_key(row: List<Value>)

pub type Plan = writes(List<Write>) | conflicts(List<Conflict>)

// It has the table to itself from the read to the write, so nobody can come between them.
pub fn save(edit buffer: Buffer, edit target: Table) -> Plan {
  // A save with conflicts writes nothing, and keeps every edit.
  claim if result is :conflicts(_) { Table.apply never called and buffer == old buffer }

  // Any other save is one transaction, of just the writes that it reports.
  claim if result is :writes(reported) { Table.apply(writes: reported) returned _ }
  claim Table.apply.calls.size <= 1

  plan = plan_save(buffer, snapshot_of(target.rows()))
  if plan is :writes(writes) {
    target.apply(writes) catch _ { panic("the table takes any plan that has no conflicts") }
    buffer.reload(snapshot_of(target.rows()))
  }

  plan
}

fn plan_save(buffer: Buffer, snapshot: Snapshot) -> Plan {
  // If someone else has changed an edited cell in any row, there's a conflict to report.
  claim every row in buffer.rows {
    if is_overtaken(row, snapshot) { result is :conflicts(found) and not found.is_empty() }
  }

  changes = buffer.rows.filter_map(row => row.change(snapshot))
  interference = buffer.rows.flat_map(row => row.interference(snapshot))
  conflicts = interference.map(each => Conflict.interference(each))
    + broken_constraints(buffer.columns, snapshot, changes)
  if not conflicts.is_empty() { return :conflicts(conflicts) }
  :writes(order_writes(buffer.columns, snapshot, changes))
}

// Finds what would be wrong with the table after all the changes, which no order could mend.
fn broken_constraints(columns: Columns, snapshot: Snapshot, changes: [Change]) -> List<Conflict> {
  spec start = contents_of(snapshot)
  claim if is_legal(columns, start) and can_be_made(start, changes) {
    every conflict: Conflict {
      result.has(conflict) == is_fault_of(columns, outcome(start, changes), conflict)
    }
  }

  var holder_counts = Map<Slot, Int>()
  for _, values in snapshot {
    invariant every slot: Slot {
      count_in(holder_counts, slot)
        == holder_count(columns, start[..start.size - _rest.size()], slot)
    }

    adjust_counts(edit holder_counts, columns, values, 1)
  }

  for at, change in changes {
    invariant every slot: Slot {
      count_in(holder_counts, slot)
        == holder_count(columns, start, slot) - leaving_count(columns, changes[..at], slot)
    }

    if change is :update(before, _) | :delete(before) {
      adjust_counts(edit holder_counts, columns, before, -1)
    }
  }

  spec staying = holder_counts
  var conflicts = List<Conflict>()
  for at, change in changes {
    invariant has_found(conflicts, changes[..at], staying, holder_counts)
    invariant every slot: Slot {
      count_in(holder_counts, slot)
        == count_in(staying, slot) + arriving_count(columns, changes[..at], slot)
    }

    if change is :update(_, after) | :insert(after) {
      if after[key_column] is :null { conflicts.push(:null_key(after)) }
      spec earlier = holder_counts
      slots = slots_of(columns, after)
      for done, slot in slots {
        invariant has_found(conflicts, changes[..at + 1], staying, holder_counts)
        invariant every other: Slot {
          count_in(holder_counts, other) == count_in(earlier, other) + Int(slots[..done].has(other))
        }

        holder_counts.increment(slot)
        if holder_counts[slot] == 2 { conflicts.push(:duplicate(slot)) }
      }
    }
  }

  proof if is_legal(columns, start) and can_be_made(start, changes) {
    prove every conflict: Conflict {
      conflicts.has(conflict) == is_fault_of(columns, outcome(start, changes), conflict)
    } by {
      if conflict is :duplicate(slot) {
        holders_add_up(columns, start, changes, slot)
        two_holders(columns, start, slot)
      }

      if conflict is :null_key(row) and cell_of(row, key_column) is :null {
        outcome_has(start, changes, row)
      }
    }
  }

  conflicts
}

fn adjust_counts(edit counts: Map<Slot, Int>, columns: Columns, values: [Value], amount: Int) {
  claim every slot: Slot {
    count_in(counts, slot)
      == count_in(old counts, slot) + if holds(columns, values, slot) { amount } else { 0 }
  }

  slots = slots_of(columns, values)
  for done, slot in slots {
    invariant every other: Slot {
      count_in(counts, other)
        == count_in(old counts, other) + if slots[..done].has(other) { amount } else { 0 }
    }

    counts.get_or_insert(slot, 0) += amount
  }
}

spec fn is_fault_of(columns: Columns, rows: Contents, conflict: Conflict) -> Bool {
  match conflict {
    :duplicate(slot) => holder_count(columns, rows, slot) > 1
    :null_key(row) => rows.has(row) and cell_of(row, key_column) is :null
    :interference(_) => false
  }
}
