// Saves the new buffer to the older console's table.
import ./buffers { Buffer }
import ./legacy { Table }
import ./ordering { order_writes, slots_of }
import ./rows { Change, Interference, is_overtaken }
import ./tables { Columns, Slot, Snapshot, Value, Write, key_column, snapshot_of }

pub type Conflict = interference(Interference) | duplicate(Slot) | null_key(row: List<Value>)

pub type Plan = writes(List<Write>) | conflicts(List<Conflict>)

// It has the table to itself from the read to the write, so nobody can come between them.
pub fn save(edit buffer: Buffer, edit target: Table) -> Plan {
  // A save with conflicts writes nothing, and keeps every edit.
  claim if result is :conflicts(_) { Table.apply never called and buffer == old buffer }

  // Any other save is one transaction, of just the writes that it reports.
  claim if result is :writes(reported) { Table.apply(writes: reported) returned _ }
  claim Table.apply.calls.size <= 1

  plan = plan_save(buffer, snapshot_of(target.rows()))
  if plan is :writes(writes) {
    target.apply(writes) catch _ { panic("the table takes any plan that has no conflicts") }
    buffer.reload(snapshot_of(target.rows()))
  }

  plan
}

fn plan_save(buffer: Buffer, snapshot: Snapshot) -> Plan {
  // If someone else has changed an edited cell in any row, there's a conflict to report.
  claim every row in buffer.rows {
    if is_overtaken(row, snapshot) { result is :conflicts(found) and not found.is_empty() }
  }

  changes = buffer.rows.filter_map(row => row.change(snapshot))
  interference = buffer.rows.flat_map(row => row.interference(snapshot))
  conflicts = interference.map(each => Conflict.interference(each))
    + broken_constraints(buffer.columns, snapshot, changes)
  if not conflicts.is_empty() { return :conflicts(conflicts) }
  :writes(order_writes(buffer.columns, snapshot, changes))
}

// Finds what would be wrong with the table after all the changes, which no order could mend.
fn broken_constraints(columns: Columns, snapshot: Snapshot, changes: [Change]) -> List<Conflict> {
  var holder_counts = Map<Slot, Int>()
  for _, values in snapshot {
    for slot in slots_of(columns, values) { holder_counts.increment(slot) }
  }

  for change in changes {
    if change is :update(before, _) | :delete(before) {
      for slot in slots_of(columns, before) { holder_counts[slot] -= 1 }
    }
  }

  var conflicts = List<Conflict>()
  for change in changes {
    if change is :update(_, after) | :insert(after) {
      if after[key_column] is :null { conflicts.push(:null_key(after)) }
      for slot in slots_of(columns, after) {
        holder_counts.increment(slot)
        if holder_counts[slot] == 2 { conflicts.push(:duplicate(slot)) }
      }
    }
  }

  conflicts
}
