// Turns changes into writes that the table will take. It checks its unique columns after every
// write, so a row has to give up a value before another row takes it.
part proofs/ordering, proofs/scheduler

import ./outcomes { can_be_made, changed, inserted, outcome, place_changed, row_after }
import ./replaying {
  Contents, cell_of, contents_of, delete_goes_through, front_is_legal, holds, inserts_go_through,
  is_legal, key_finds_row, replay, replay_joins,
}
import ./rows { Change }
import ./tables { Assignment, Columns, Slot, Snapshot, Value, Write, assigned, key_column }
import ./temporaries { Temporaries, is_parked }

pub fn slots_of(columns: Columns, values: [Value]) -> List<Slot> {
  claim every slot: Slot { result.has(slot) == holds(columns, values, slot) }
  claim result.all_distinct(slot => slot)

  var slots = List<Slot>()
  for column, value in values {
    if columns[column].is_unique and value is not :null { slots.push(Slot { column, value }) }
  }

  slots
}

// Deletes only free slots, so they come first, and inserts only fill them, so they come last. No
// two rows may hold the same slot once all the changes are made.
pub fn order_writes(columns: Columns, snapshot: Snapshot, changes: [Change]) -> List<Write> {
  spec start = contents_of(snapshot)
  spec is_possible = is_legal(columns, start)
    and can_be_made(start, changes)
    and is_legal(columns, outcome(start, changes))

  // The table takes every write, and ends up with just these changes made.
  claim if is_possible { replay(columns, start, result) == outcome(start, changes) }
  claim if changes.is_empty() { result.is_empty() }

  var deletes = List<Write>()
  var inserts = List<Write>()
  var scheduler = Scheduler { columns, job: proof_only(job_for(start, [])) }
  for _, values in snapshot {
    invariant every id, row in snapshot {
      _rest.has(id) or is_row_covered(columns, row, scheduler.temporaries)
    }

    scheduler.reserve(values)
  }

  prove is_covered(columns, start, scheduler.temporaries)
  for at, change in changes {
    invariant scheduler.job == job_for(start, changes[..at])
      and scheduler.job.goal == changed(start, changes[..at])
    invariant if is_possible { scheduler.is_gathering(start) }
    invariant if is_possible { replay(columns, start, deletes) == scheduler.job.start }
    invariant inserts.size == inserted(changes[..at]).size
    invariant every i, write in inserts {
      write is :insert(values) and inserted(changes[..at])[i] == values
    }

    invariant deletes.size + scheduler.updates.size + inserts.size == at

    spec earlier = scheduler
    spec earlier_deletes = deletes
    match change {
      :delete(before) => deletes.push(:delete(before[key_column]))
      :update(before, after) => scheduler.add(before, after)
      :insert(after) => {
        scheduler.reserve(after)
        inserts.push(:insert(after))
      }
    }

    scheduler.job = proof_only(scheduler.job.with_change(start, change))
    prove changes[..at + 1][..at] == changes[..at]
    proof if is_possible {
      is_still_untouched(start, changes, at)
      keeps_deleting(columns, start, earlier.job, change, earlier_deletes, deletes)
      keeps_gathering(earlier, scheduler, start, change)
    }
  }

  spec job = scheduler.job
  proof if is_possible {
    front_is_legal(columns, job.goal, inserted(changes))
    gathered_is_sound(scheduler, start)
  }

  scheduler.write_all()
  proof if is_possible {
    inserts_go_through(columns, job.goal, inserted(changes), inserts)
    replay_joins(columns, start, deletes, scheduler.writes)
    replay_joins(columns, start, deletes + scheduler.writes, inserts)
  }

  deletes + scheduler.writes + inserts
}

type Update {
  current: List<Value>,  // What the row holds after the writes so far.
  wanted: List<Value>,
  leaving: List<Slot>,  // The slots that the row starts with and gives up.
  is_started: Bool = false,
}

// Orders the updates, by a depth-first search for the rows that are in each one's way.
type Scheduler {
  columns: Columns,
  updates: List<Update> = [],
  holders: Map<Slot, Size> = Map(),  // The index of the update that has yet to leave each slot.
  temporaries: Temporaries = Temporaries(),
  writes: List<Write> = [],
  job: ProofOnly<Job> = proof_only(Job {}),
}
  claim every slot, index in @holders {
    index < @updates.size and @updates[index].leaving.has(slot)
  }

fn Scheduler.reserve(edit self, values: [Value]) {
  claim is_row_covered(@columns, values, @temporaries)
  claim @temporaries.has_all_of(old @temporaries)

  @temporaries.reserve(slots_of(@columns, values))
}

fn Scheduler.add(edit self, before: [Value], after: [Value]) {
  claim is_added(old self, self, before, after) and is_row_covered(@columns, after, @temporaries)
  claim @temporaries.has_all_of(old @temporaries)

  leaving = slots_of(@columns, before).filter(slot => after[slot.column] != slot.value)
  for slot in leaving { @holders[slot] = @updates.size }
  @updates.push(Update { current: before, wanted: after, leaving })
  @reserve(after)
}

fn Scheduler.write_all(edit self) {
  spec is_ready = (old self).is_sound() and (old self).has_finished_all_but([])
  claim if is_ready { replay(@columns, @job.start, @writes) == @job.goal }
  claim if @updates.is_empty() { @writes == old @writes }

  for index in 0..@updates.size {
    invariant every earlier in 0..index { @updates[earlier].is_started }
    invariant if is_ready { @is_sound() and @has_finished_all_but([]) }

    if not @updates[index].is_started { @write_after_blockers(index) }
  }
}

// This keeps its own stack, since renumbering a table makes a chain as long as the table.
fn Scheduler.write_after_blockers(edit self, first: Size) {
  claim if (old self).is_sound() { @is_sound() }
  claim if (old self).has_finished_all_but([]) { @has_finished_all_but([]) }
  claim @updates.size == old @updates.size
  claim every i, update in @updates {
    update.is_started or not (i == first or (old @updates)[i].is_started)
  }

  var waiting: List<Size> = [first]
  while waiting.last() is some(index) {
    invariant if (old self).is_sound() { @is_sound() }
    invariant if (old self).has_finished_all_but([]) { @has_finished_all_but(waiting) }
    invariant every i, update in @updates {
      update.is_started or not ((i == first and not waiting.has(i)) or (old @updates)[i].is_started)
    }

    decreases (@holders.size, @unreached_count(waiting), waiting.size)

    @updates[index].is_started = true
    match @blocker_of(index) {
      // The blocker is itself waiting for this update, so they're in a cycle.
      some(blocker) if @updates[blocker].is_started => @park(blocker)
      some(blocker) => waiting.push(blocker)
      none => {
        proof if @is_sound() { unblocked_is_free(self, index) }
        @write(index, @updates[index].wanted)
        _ = waiting.pop()
      }
    }
  }
}

fn Scheduler.blocker_of(self, index: Size) -> Size? {
  claim match result {
    some(blocker) => any _, holder in @holders { holder == blocker }
    none => every slot, _ in @holders { not holds(@columns, @updates[index].wanted, slot) }
  }

  for slot in slots_of(@columns, @updates[index].wanted) {
    if @holders.get(slot) is some(holder) { return holder }
  }

  none
}

// Moves a row out of all the slots that it's leaving, so it never has to be parked again.
fn Scheduler.park(edit self, index: Size) {
  claim is_moved(old self, self, index)
  claim if (old self).is_sound() { @is_sound() }

  parked = @temporaries.parked(@updates[index].current, @updates[index].leaving)
  proof if (old self).is_sound() { parking_is_free(old self, self, index, parked) }
  @write(index, parked)
}

// Writes only the cells that differ.
fn Scheduler.write(edit self, index: Size, take values: List<Value>) {
  claim is_written(old self, self, index, values)
  claim if (old self).is_sound() and (old self).is_free_for(index, values) { @is_sound() } by {
    write_stays_sound(old self, self, index, values)
  }

  claim @writes.last() is some(:update(_, cells))
    and every cell in cells { (old @updates)[index].current.get(cell.column) != cell.value }

  edit update = @updates[index]
  var assignments = List<Assignment>()
  for column, value in values {
    invariant every at, cell in assigned(update.current, assignments) {
      cell == if at < column { values[at] } else { update.current[at] }
    }

    if value != update.current[column] { assignments.push(Assignment { column, value }) }
  }

  @writes.push(:update(update.current[key_column], assignments))
  update.current = values
  for at, slot in update.leaving {
    invariant @holders.size + Int(update.leaving[..at].any(left => (old @holders).has(left)))
      <= old @holders.size
    invariant every other: Slot {
      @holders.get(other)
        == if update.leaving[..at].has(other) { none } else { (old @holders).get(other) }
    }

    @holders.swap_remove(slot)
  }
}
