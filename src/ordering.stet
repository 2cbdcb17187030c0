// Turns changes into writes that the table will take. It checks its unique columns after every
// write, so a row has to give up a value before another row takes it.
part proofs/ordering, proofs/scheduler, proofs/writer

import ./outcomes { can_be_made, changed, inserted, outcome, place_changed, row_after }
import ./replaying {
  Contents, cell_of, contents_of, delete_goes_through, front_is_legal, has_text_in, holds,
  inserts_go_through, is_legal, keeps_text_in_place, key_finds_row, replay, replay_joins,
}
import ./rows { Change }
import ./tables { Assignment, Columns, Slot, Snapshot, Value, Write, assigned, key_column }
import ./temporaries { Temporaries, after_every_turn, first_turn, is_parked }

pub fn slots_of(columns: Columns, values: [Value]) -> List<Slot> {
  claim every slot: Slot { result.has(slot) == holds(columns, values, slot) }
  claim result.all_distinct(slot => slot)

  var slots = List<Slot>()
  for column, value in values {
    if columns[column].is_unique and value is not :null { slots.push(Slot { column, value }) }
  }

  slots
}

// Deletes only free slots, so they come first, and inserts only fill them, so they come last. No
// two rows may hold the same slot once all the changes are made.
pub fn order_writes(columns: Columns, snapshot: Snapshot, changes: [Change]) -> List<Write> {
  spec start = contents_of(snapshot)
  spec is_possible = is_legal(columns, start)
    and can_be_made(start, changes)
    and is_legal(columns, outcome(start, changes))

  // The table takes every write, and ends up with just these changes made.
  claim if is_possible { replay(columns, start, result) == outcome(start, changes) }
  claim if is_possible { keeps_text_in_place(result, start, outcome(start, changes)) }
  claim if changes.is_empty() { result.is_empty() }

  var deletes = List<Write>()
  var inserts = List<Write>()
  var scheduler = Scheduler { columns, job: proof_only(job_for(start, [])) }
  var temporaries = Temporaries()
  for _, values in snapshot {
    invariant every id, row in snapshot {
      _rest.has(id) or is_row_covered(columns, row, temporaries, first_turn)
    }

    temporaries.add_stored(slots_of(columns, values))
  }

  for at, change in changes {
    invariant scheduler.job == job_for(start, changes[..at])
      and scheduler.job.goal == changed(start, changes[..at])
    invariant is_covered(columns, start, temporaries, first_turn)
    invariant if is_possible { scheduler.is_gathering(start) }
    invariant if is_possible { replay(columns, start, deletes) == scheduler.job.start }
    invariant inserts.size == inserted(changes[..at]).size
    invariant every i, write in inserts {
      write is :insert(values) and inserted(changes[..at])[i] == values
    }

    invariant deletes.size + scheduler.updates.size + inserts.size == at

    spec earlier = scheduler
    spec earlier_deletes = deletes
    match change {
      :delete(before) => deletes.push(:delete(before[key_column]))
      :update(before, after) => scheduler.add(before, after)
      :insert(after) => {
        temporaries.reserve(slots_of(columns, after), after_every_turn)
        inserts.push(:insert(after))
      }
    }

    scheduler.job = proof_only(scheduler.job.with_change(start, change))
    prove changes[..at + 1][..at] == changes[..at]
    proof if is_possible {
      is_still_untouched(start, changes, at)
      keeps_deleting(columns, start, earlier.job, change, earlier_deletes, deletes)
      keeps_gathering(earlier, scheduler, start, change)
    }
  }

  spec job = scheduler.job
  spec gathered = scheduler
  scheduler.order_all()
  var writer = Writer {
    columns,
    updates: scheduler.updates,
    order: scheduler.order,
    temporaries,
    job: scheduler.job,
  }

  proof if is_possible {
    front_is_legal(columns, job.goal, inserted(changes))
    scheduled_is_sound(gathered, writer, start)
  }

  writer.write_all()
  proof if is_possible {
    inserts_go_through(columns, job.goal, inserted(changes), inserts)
    replay_joins(columns, start, deletes, writer.writes)
    replay_joins(columns, start, deletes + writer.writes, inserts)
    text_stays_in_place(start, job, inserted(changes), deletes, writer.writes, inserts)
  }

  deletes + writer.writes + inserts
}

type Update {
  current: List<Value>,  // What the row holds after the writes so far.
  wanted: List<Value>,
  leaving: List<Slot>,  // The slots that the row starts with and gives up.
  is_started: Bool = false,
  last_turn: Size = 0,  // Its last place in the order, once it has one.
}

// Orders the updates, by a depth-first search for the rows that are in each one's way.
type Scheduler {
  columns: Columns,
  updates: List<Update> = [],
  holders: Map<Slot, Size> = Map(),  // The index of the update that has yet to leave each slot.
  order: List<Size> = [],            // The index of the update that writes at each turn.
  job: ProofOnly<Job> = proof_only(Job {}),
}
  claim every slot, index in @holders {
    index < @updates.size and @updates[index].leaving.has(slot)
  }

fn Scheduler.add(edit self, before: [Value], after: [Value]) {
  claim is_added(old self, self, before, after)

  leaving = slots_of(@columns, before).filter(slot => after[slot.column] != slot.value)
  for slot in leaving { @holders[slot] = @updates.size }
  @updates.push(Update { current: before, wanted: after, leaving })
}

fn Scheduler.order_all(edit self) {
  spec is_ready = (old self).is_sound() and (old self).has_finished_all_but([])
  claim are_same_updates(old @updates, @updates)
  claim if is_ready { is_schedule(@columns, @updates, @order) }
  claim if @updates.is_empty() { @order == old @order }

  for index in 0..@updates.size {
    invariant every earlier in 0..index { @updates[earlier].is_started }
    invariant if is_ready { @is_sound() and @has_finished_all_but([]) }

    if not @updates[index].is_started { @order_after_blockers(index) }
  }
}

// This keeps its own stack, since renumbering a table makes a chain as long as the table.
fn Scheduler.order_after_blockers(edit self, first: Size) {
  spec is_ready = (old self).is_sound() and (old self).has_finished_all_but([])
  claim if is_ready { @is_sound() and @has_finished_all_but([]) }
  claim are_same_updates(old @updates, @updates)
  claim every i, update in @updates {
    update.is_started or not (i == first or (old @updates)[i].is_started)
  }

  var waiting: List<Size> = [first]
  while waiting.last() is some(index) {
    invariant if is_ready { @is_sound() and @has_finished_all_but(waiting) }
    invariant every i, update in @updates {
      update.is_started or not ((i == first and not waiting.has(i)) or (old @updates)[i].is_started)
    }

    decreases (@holders.size, @unreached_count(waiting), waiting.size)

    @updates[index].is_started = true
    match @blocker_of(index) {
      // The blocker is itself waiting for this update, so they're in a cycle. It gets an extra
      // turn.
      some(blocker) if @updates[blocker].is_started => @give_turn(blocker)
      some(blocker) => waiting.push(blocker)
      none => {
        @updates[index].last_turn = @order.size
        @give_turn(index)
        _ = waiting.pop()
      }
    }
  }
}

fn Scheduler.blocker_of(self, index: Size) -> Size? {
  claim match result {
    some(blocker) => any _, holder in @holders { holder == blocker }
    none => every slot, _ in @holders { not holds(@columns, @updates[index].wanted, slot) }
  }

  for slot in slots_of(@columns, @updates[index].wanted) {
    if @holders.get(slot) is some(holder) { return holder }
  }

  none
}

// A row's first turn moves it out of all the slots that it's leaving, so it blocks nobody again.
fn Scheduler.give_turn(edit self, index: Size) {
  claim has_had_turn(old self, self, index)
  claim if (old self).is_sound() { @is_sound() }

  @order.push(index)
  leaving = @updates[index].leaving
  for at, slot in leaving {
    invariant @holders.size + Int(leaving[..at].any(left => (old @holders).has(left)))
      <= old @holders.size
    invariant every other: Slot {
      @holders.get(other) == if leaving[..at].has(other) { none } else { (old @holders).get(other) }
    }

    @holders.swap_remove(slot)
  }
}

// Makes a write for each turn in the scheduler's order.
type Writer {
  columns: Columns,
  updates: List<Update>,
  order: List<Size>,
  temporaries: Temporaries,
  writes: List<Write> = [],
  job: ProofOnly<Job>,
}

fn Writer.write_all(edit self) {
  spec is_ready = (old self).is_sound() and (old @writes).is_empty()
  claim if is_ready { replay(@columns, @job.start, @writes) == @job.goal }
  claim if is_ready { keeps_text_in_place(@writes, @job.start, @job.goal) }
  claim @writes.size == old @writes.size + @order.size

  for at, update in @updates {
    invariant @temporaries.has_all_of(old @temporaries)
    invariant has_reserved(@columns, @updates[..at], @temporaries)

    @temporaries.reserve(slots_of(@columns, update.wanted), update.last_turn)
  }

  for turn in 0..@order.size {
    invariant @writes.size == old @writes.size + turn
    invariant if is_ready {
      @is_sound() and has_reserved(@columns, @updates, @temporaries)
    }

    @take_turn(turn)
  }
}

// A row that has a later turn is parked on temporary values until then.
fn Writer.take_turn(edit self, turn: Size) {
  spec is_ready = (old self).is_sound()
    and has_reserved(old @columns, old @updates, old @temporaries)
    and turn == old @writes.size
  claim if is_ready {
    @is_sound() and has_reserved(@columns, @updates, @temporaries)
  }

  claim @writes.size == old @writes.size + 1

  index = @order[turn]
  update = @updates[index]
  values = if turn < update.last_turn {
    @temporaries.parked(update.current, update.leaving, update.last_turn)
  } else {
    update.wanted
  }

  proof if is_ready {
    if turn < update.last_turn {
      parking_is_free(old self, self, index, values)
    } else {
      wanted_is_free(self, index)
    }
  }

  @write(index, values)
}

// Writes only the cells that differ.
fn Writer.write(edit self, index: Size, take values: List<Value>) {
  claim is_written(old self, self, index, values)
  claim if (old self).is_sound() and (old self).is_free_for(index, values) { @is_sound() } by {
    write_stays_sound(old self, self, index, values)
  }

  claim @writes.last() is some(:update(_, cells))
    and every cell in cells { (old @updates)[index].current.get(cell.column) != cell.value }

  edit update = @updates[index]
  var assignments = List<Assignment>()
  for column, value in values {
    invariant every at, cell in assigned(update.current, assignments) {
      cell == if at < column { values[at] } else { update.current[at] }
    }

    if value != update.current[column] { assignments.push(Assignment { column, value }) }
  }

  @writes.push(:update(update.current[key_column], assignments))
  update.current = values
}
