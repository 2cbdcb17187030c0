// Turns changes into writes that the table will take. It checks its unique columns after every
// write, so a row has to give up a value before another row takes it.
part proofs/ordering, proofs/scheduler, proofs/writer

import ./outcomes { can_be_made, changed, inserted, outcome, place_changed, row_after, row_before }
import ./replaying {
  Contents, cell_of, contents_of, delete_goes_through, front_is_legal, has_text_in, holds,
  inserts_go_through, is_legal, keeps_text_in_place, key_finds_row, replay, replay_joins,
}
import ./rows { Change }
import ./tables { Assignment, Columns, Slot, Snapshot, Value, Write, assigned, key_column }
import ./temporaries { Temporaries, after_every_turn, first_turn, is_parked }

pub fn slots_of(columns: Columns, values: [Value]) -> List<Slot> {
  claim every slot: Slot { result.has(slot) == holds(columns, values, slot) }
  claim result.all_distinct(slot => slot)

  var slots = List<Slot>()
  for column, value in values {
    if columns[column].is_unique and value is not :null { slots.push(Slot { column, value }) }
  }

  slots
}

// Deletes only free slots, so they come first, and inserts only fill them, so they come last. No
// two rows may hold the same slot once all the changes are made.
pub fn order_writes(columns: Columns, snapshot: Snapshot, changes: [Change]) -> List<Write> {
  spec start = contents_of(snapshot)
  spec is_possible = can_be_saved(columns, start, changes)

  // The table takes every write, and ends up with just these changes made.
  claim if is_possible { replay(columns, start, result) == outcome(start, changes) }
  claim if is_possible { keeps_text_in_place(result, start, outcome(start, changes)) }
  claim if changes.is_empty() { result.is_empty() }

  deletes = deletes_for(changes)
  updates = updates_for(columns, snapshot, changes)
  inserts = inserts_for(changes)
  proof if is_possible {
    writes_add_up(columns, start, changes, deletes, updates, inserts)
  }

  deletes + updates + inserts
}

spec fn can_be_saved(columns: Columns, start: Contents, changes: [Change]) -> Bool {
  is_legal(columns, start)
    and can_be_made(start, changes)
    and is_legal(columns, outcome(start, changes))
}

fn deletes_for(changes: [Change]) -> List<Write> {
  claim are_deletes_of(result, changes)

  changes.filter_map(change => {
    :delete(before) = change else return none
    Write.delete(before[key_column])
  })
}

fn inserts_for(changes: [Change]) -> List<Write> {
  claim are_inserts_of(result, changes)

  changes.filter_map(change => {
    :insert(after) = change else return none
    Write.insert(after)
  })
}

// The order is settled before any temporary value is chosen, so it's the same for numbers and text.
fn updates_for(columns: Columns, snapshot: Snapshot, changes: [Change]) -> List<Write> {
  spec start = contents_of(snapshot)
  spec job = job_for(start, changes)
  claim if can_be_saved(columns, start, changes) { does_job(columns, result, job) }
  claim if changes.is_empty() { result.is_empty() }

  var scheduler = Scheduler(columns, changes)
  proof if can_be_saved(columns, start, changes) { starts_sound(scheduler, start, changes) }
  scheduler.order_all()

  temporaries = temporaries_for(columns, snapshot, scheduler.updates, changes)
  var writer = Writer {
    columns,
    updates: scheduler.updates,
    order: scheduler.order,
    temporaries,
    job: proof_only(job),
  }

  proof if can_be_saved(columns, start, changes) { scheduled_is_sound(writer, start, changes) }
  writer.write_all()
  writer.writes
}

// Reserves each unique value from the turn when a row has it. That's the first turn for a stored
// row, an update's own last turn, which is only known once it's scheduled, and after every turn for
// an insert. An insert's values are reserved at all because text can't be used even beforehand.
fn temporaries_for(
  columns: Columns,
  snapshot: Snapshot,
  updates: [Update],
  changes: [Change],
) -> Temporaries {
  claim is_covered(columns, contents_of(snapshot), result, first_turn)
  claim has_reserved(columns, updates, result)

  var temporaries = Temporaries()
  for _, values in snapshot {
    invariant every id, row in snapshot {
      _rest.has(id) or is_row_covered(columns, row, temporaries, first_turn)
    }

    temporaries.add_stored(slots_of(columns, values))
  }

  spec stored = temporaries
  for at, update in updates {
    invariant temporaries.has_all_of(stored) and has_reserved(columns, updates[..at], temporaries)

    temporaries.reserve(slots_of(columns, update.wanted), update.last_turn)
  }

  spec updated = temporaries
  for change in changes {
    invariant temporaries.has_all_of(updated)

    if change is :insert(after) {
      temporaries.reserve(slots_of(columns, after), after_every_turn)
    }
  }

  temporaries
}

type Update {
  current: List<Value>,  // What the row holds after the writes so far.
  wanted: List<Value>,
  leaving: List<Slot>,  // The slots that the row starts with and gives up.
  is_started: Bool = false,
  last_turn: Size = 0,  // Its last place in the order, once it has one.
}

// Orders the updates, by a depth-first search for the rows that are in each one's way.
type Scheduler {
  columns: Columns,
  updates: List<Update> = [],
  holders: Map<Slot, Size> = Map(),  // The index of the update that has yet to leave each slot.
  order: List<Size> = [],            // The index of the update that writes at each turn.
}
  claim every slot, index in @holders {
    index < @updates.size and @updates[index].leaving.has(slot)
  }

fn Scheduler.new(columns: Columns, changes: [Change]) -> Scheduler {
  claim result.columns == columns and result.has_gathered(changes)

  var scheduler = Scheduler { columns }
  for change in changes {
    if change is :update(before, after) { scheduler.add(before, after) }
  }

  scheduler
}

fn Scheduler.add(edit self, before: [Value], after: [Value]) {
  claim is_added(old self, self, before, after)

  leaving = slots_of(@columns, before).filter(slot => after[slot.column] != slot.value)
  for slot in leaving { @holders[slot] = @updates.size }
  @updates.push(Update { current: before, wanted: after, leaving })
}

fn Scheduler.order_all(edit self) {
  spec is_ready = (old self).is_sound() and (old self).has_finished_all_but([])
  claim are_same_updates(old @updates, @updates)
  claim if is_ready { is_schedule(@columns, @updates, @order) }
  claim if @updates.is_empty() { @order == old @order }

  for index in 0..@updates.size {
    invariant every earlier in 0..index { @updates[earlier].is_started }
    invariant if is_ready { @is_sound() and @has_finished_all_but([]) }

    if not @updates[index].is_started { @order_after_blockers(index) }
  }
}

// This keeps its own stack, since renumbering a table makes a chain as long as the table.
fn Scheduler.order_after_blockers(edit self, first: Size) {
  spec is_ready = (old self).is_sound() and (old self).has_finished_all_but([])
  claim if is_ready { @is_sound() and @has_finished_all_but([]) }
  claim are_same_updates(old @updates, @updates)
  claim every i, update in @updates {
    update.is_started or not (i == first or (old @updates)[i].is_started)
  }

  var waiting: List<Size> = [first]
  while waiting.last() is some(index) {
    invariant if is_ready { @is_sound() and @has_finished_all_but(waiting) }
    invariant every i, update in @updates {
      update.is_started or not ((i == first and not waiting.has(i)) or (old @updates)[i].is_started)
    }

    decreases (@holders.size, @unreached_count(waiting), waiting.size)

    @updates[index].is_started = true
    match @blocker_of(index) {
      // The blocker is itself waiting for this update, so they're in a cycle. It gets an extra
      // turn.
      some(blocker) if @updates[blocker].is_started => @give_turn(blocker)
      some(blocker) => waiting.push(blocker)
      none => {
        @updates[index].last_turn = @order.size
        @give_turn(index)
        _ = waiting.pop()
      }
    }
  }
}

fn Scheduler.blocker_of(self, index: Size) -> Size? {
  claim match result {
    some(blocker) => any _, holder in @holders { holder == blocker }
    none => every slot, _ in @holders { not holds(@columns, @updates[index].wanted, slot) }
  }

  for slot in slots_of(@columns, @updates[index].wanted) {
    if @holders.get(slot) is some(holder) { return holder }
  }

  none
}

// A row's first turn moves it out of all the slots that it's leaving, so it blocks nobody again.
fn Scheduler.give_turn(edit self, index: Size) {
  claim has_had_turn(old self, self, index)
  claim if (old self).is_sound() { @is_sound() }

  @order.push(index)
  leaving = @updates[index].leaving
  for at, slot in leaving {
    invariant @holders.size + Int(leaving[..at].any(left => (old @holders).has(left)))
      <= old @holders.size
    invariant every other: Slot {
      @holders.get(other) == if leaving[..at].has(other) { none } else { (old @holders).get(other) }
    }

    @holders.swap_remove(slot)
  }
}

// Makes a write for each turn in the scheduler's order.
type Writer {
  columns: Columns,
  updates: List<Update>,
  order: List<Size>,
  temporaries: Temporaries,
  writes: List<Write> = [],
  job: ProofOnly<Job>,
}

fn Writer.write_all(edit self) {
  spec is_ready = (old self).is_sound()
    and has_reserved(old @columns, old @updates, old @temporaries)
    and (old @writes).is_empty()
  claim if is_ready { does_job(@columns, @writes, @job) }
  claim @writes.size == old @writes.size + @order.size

  for turn in 0..@order.size {
    invariant @writes.size == old @writes.size + turn
    invariant if is_ready {
      @is_sound() and has_reserved(@columns, @updates, @temporaries)
    }

    @take_turn(turn)
  }
}

// A row that has a later turn is parked on temporary values until then.
fn Writer.take_turn(edit self, turn: Size) {
  spec is_ready = (old self).is_sound()
    and has_reserved(old @columns, old @updates, old @temporaries)
    and turn == old @writes.size
  claim if is_ready {
    @is_sound() and has_reserved(@columns, @updates, @temporaries)
  }

  claim @writes.size == old @writes.size + 1

  index = @order[turn]
  update = @updates[index]
  values = if turn < update.last_turn {
    @temporaries.parked(update.current, update.leaving, update.last_turn)
  } else {
    update.wanted
  }

  proof if is_ready {
    if turn < update.last_turn {
      parking_is_free(old self, self, index, values)
    } else {
      wanted_is_free(self, index)
    }
  }

  @write(index, values)
}

// Writes only the cells that differ.
fn Writer.write(edit self, index: Size, take values: List<Value>) {
  claim is_written(old self, self, index, values)
  claim if (old self).is_sound() and (old self).is_free_for(index, values) { @is_sound() } by {
    write_stays_sound(old self, self, index, values)
  }

  claim @writes.last() is some(:update(_, cells))
    and every cell in cells { (old @updates)[index].current.get(cell.column) != cell.value }

  edit update = @updates[index]
  var assignments = List<Assignment>()
  for column, value in values {
    invariant every at, cell in assigned(update.current, assignments) {
      cell == if at < column { values[at] } else { update.current[at] }
    }

    if value != update.current[column] { assignments.push(Assignment { column, value }) }
  }

  @writes.push(:update(update.current[key_column], assignments))
  update.current = values
}
