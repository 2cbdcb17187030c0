// Turns changes into writes that the table will take. It checks its unique columns after every
// write, so a row has to give up a value before another row takes it.
import ./rows { Change }
import ./tables { Assignment, Columns, Snapshot, Value, Write, key_column }

// A value in a unique column, which only one row can hold at a time.
pub data Slot { column: Size, value: Value }

pub fn slots_of(columns: Columns, values: [Value]) -> List<Slot> {
  var slots = List<Slot>()
  for column, value in values {
    if columns[column].is_unique and value is not :null { slots.push(Slot { column, value }) }
  }

  slots
}

// Deletes only free slots, so they come first, and inserts only fill them, so they come last. No
// two rows may hold the same slot once all the changes are made.
pub fn order_writes(columns: Columns, snapshot: Snapshot, changes: [Change]) -> List<Write> {
  var deletes = List<Write>(), inserts = List<Write>(), scheduler = Scheduler { columns }
  for _, values in snapshot { scheduler.reserve(values) }
  for change in changes {
    match change {
      :delete(before) => deletes.push(:delete(before[key_column]))
      :update(before, after) => scheduler.add(before, after)
      :insert(after) => {
        scheduler.reserve(after)
        inserts.push(:insert(after))
      }
    }
  }

  scheduler.write_all()
  deletes + scheduler.writes + inserts
}

type Update {
  current: List<Value>,  // What the row holds after the writes so far.
  wanted: List<Value>,
  leaving: List<Slot>,  // The slots that the row starts with and gives up.
  is_started: Bool = false,
}

// Orders the updates, by a depth-first search for the rows that are in each one's way.
type Scheduler {
  columns: Columns,
  updates: List<Update> = [],
  holders: Map<Slot, Size> = Map(),  // The index of the update that has yet to leave each slot.
  reserved: Set<Value> = Set(),      // Values that can't be used as temporary ones.
  temporary_count: Int = 0,
  writes: List<Write> = [],
}

fn Scheduler.reserve(edit self, values: [Value]) {
  for slot in slots_of(@columns, values) { @reserved.add(slot.value) }
}

fn Scheduler.add(edit self, before: [Value], after: [Value]) {
  leaving = slots_of(@columns, before).filter(slot => after[slot.column] != slot.value)
  for slot in leaving { @holders[slot] = @updates.size }
  @updates.push(Update { current: before, wanted: after, leaving })
  @reserve(after)
}

fn Scheduler.write_all(edit self) {
  for index in 0..@updates.size {
    if not @updates[index].is_started { @write_after_blockers(index) }
  }
}

// This keeps its own stack, since renumbering a table makes a chain as long as the table.
fn Scheduler.write_after_blockers(edit self, first: Size) {
  var waiting: List<Size> = [first]
  while waiting.last() is some(index) {
    @updates[index].is_started = true
    match @blocker_of(index) {
      // The blocker is itself waiting for this update, so they're in a cycle.
      some(blocker) if @updates[blocker].is_started => @park(blocker)
      some(blocker) => waiting.push(blocker)
      none => {
        @write(index, @updates[index].wanted)
        _ = waiting.pop()
      }
    }
  }
}

fn Scheduler.blocker_of(self, index: Size) -> Size? {
  for slot in slots_of(@columns, @updates[index].wanted) {
    if @holders.get(slot) is some(holder) { return holder }
  }

  none
}

// Moves a row out of all the slots that it's leaving, so it never has to be parked again.
fn Scheduler.park(edit self, index: Size) {
  temporary = @next_temporary()
  var parked = @updates[index].current
  for slot in @updates[index].leaving { parked[slot.column] = temporary }
  @write(index, parked)
}

fn Scheduler.next_temporary(edit self) -> Value {
  loop {
    @temporary_count += 1
    candidate = Value.text("~{@temporary_count}")
    if not @reserved.has(candidate) { return candidate }
  }
}

// Writes only the cells that differ.
fn Scheduler.write(edit self, index: Size, take values: List<Value>) {
  edit update = @updates[index]
  var assignments = List<Assignment>()
  for column, value in values {
    if value != update.current[column] { assignments.push(Assignment { column, value }) }
  }

  @writes.push(:update(update.current[key_column], assignments))
  update.current = values
  for slot in update.leaving { @holders.swap_remove(slot) }
}
