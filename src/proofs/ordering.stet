// Why the deletes, the updates and the inserts together make all the changes.
part of ordering

spec fn are_deletes_of(writes: [Write], changes: [Change]) -> Bool {
  deletes = changes.filter(change => change is :delete(_))
  writes.size == deletes.size and every i, write in writes {
    write is :delete(key) and key == cell_of(row_before(deletes[i]), key_column)
  }
}

spec fn are_updates_of(updates: [Update], changes: [Change]) -> Bool {
  updated = changes.filter(change => change is :update(_, _))
  updates.size == updated.size and every i, update in updates {
    row_before(updated[i]) == update.current and row_after(updated[i]) == update.wanted
  }
}

spec fn are_inserts_of(writes: [Write], changes: [Change]) -> Bool {
  inserts = changes.filter(change => change is :insert(_))
  writes.size == inserts.size
    and every i, write in writes { write is :insert(values) and row_after(inserts[i]) == values }
}

// The scheduler has been given these changes' updates, and hasn't begun to order them.
spec fn Scheduler.has_gathered(self, changes: [Change]) -> Bool {
  @order.is_empty() and are_updates_of(@updates, changes) and every update in @updates {
    not update.is_started
      and knows_what_it_leaves(@columns, update)
      and every slot in update.leaving { @holders.has(slot) }
  }
}

spec fn knows_what_it_leaves(columns: Columns, update: Update) -> Bool {
  every slot: Slot {
    update.leaving.has(slot)
      == (holds(columns, update.current, slot) and not holds(columns, update.wanted, slot))
  }
}

spec fn Job.with_change(self, start: Contents, change: Change) -> Job {
  place = place_changed(start, change) else return self
  if @start.size != start.size or @goal.size != start.size { return self }
  goal = @goal.with_item_at(place, row_after(change))
  if change is :delete(_) {
    return Job { ..self, start: @start.with_item_at(place, none), goal }
  }

  Job { ..self, goal, places: @places + [place] }
}

// Its start is the table after these changes' deletes, and its goal is that after their updates
// too.
spec fn job_for(start: Contents, changes: [Change]) -> Job {
  claim result.start.size == start.size and result.goal == changed(start, changes)
  claim every place, row in result.start { row is none or row == start[place] }

  last = changes.last() else return Job { start, goal: start }
  job_for(start, changes[..changes.size - 1]).with_change(start, last)
}

// No earlier change has touched the row that this one is of.
spec fn Job.is_open_to(self, start: Contents, change: Change) -> Bool {
  place = place_changed(start, change) else return change is :insert(_)
  @start.size == start.size and @start[place] == start[place] and not @places.has(place)
}

proof fn is_still_untouched(start: Contents, changes: [Change], at: Int) {
  require can_be_made(start, changes), 0 <= at < changes.size
  claim job_for(start, changes[..at]).is_open_to(start, changes[at])
}

proof fn deletes_go_through(columns: Columns, start: Contents, changes: [Change], writes: [Write]) {
  require is_legal(columns, start), can_be_made(start, changes), are_deletes_of(writes, changes)
  claim replay(columns, start, writes) == job_for(start, changes).start

  if changes.last() is some(last) {
    earlier = changes[..changes.size - 1]
    is_still_untouched(start, changes, earlier.size)
    if last is :delete(_) and place_changed(start, last) is some(place) {
      done = writes[..writes.size - 1]
      deletes_go_through(columns, start, earlier, done)
      delete_goes_through(
        columns,
        start,
        done,
        job_for(start, earlier).start,
        place,
        writes[done.size],
      )
    } else {
      deletes_go_through(columns, start, earlier, writes)
    }
  }
}

proof fn updates_track_job(start: Contents, changes: [Change], updates: [Update]) {
  require can_be_made(start, changes), are_updates_of(updates, changes)

  spec job = job_for(start, changes)
  claim tracks(updates, job.places, job.start, job.goal)

  if changes.last() is some(last) {
    earlier = changes[..changes.size - 1]
    is_still_untouched(start, changes, earlier.size)
    if last is :update(_, _) {
      updates_track_job(start, earlier, updates[..updates.size - 1])
    } else {
      updates_track_job(start, earlier, updates)
    }
  }
}

spec fn is_added(before: Scheduler, after: Scheduler, current: [Value], wanted: [Value]) -> Bool {
  update = after.updates.last() else return false
  after.updates == before.updates + [update]
    and update.current == current
    and update.wanted == wanted
    and not update.is_started
    and knows_what_it_leaves(before.columns, update)
    and every slot: Slot {
      if update.leaving.has(slot) {
        after.holders.get(slot) == before.updates.size
      } else {
        after.holders.get(slot) == before.holders.get(slot)
      }
    }
}

// No two rows of a legal table leave the same slot, so each is listed as the holder of its own.
proof fn starts_sound(scheduler: Scheduler, start: Contents, changes: [Change]) {
  require can_be_saved(scheduler.columns, start, changes), scheduler.has_gathered(changes)
  claim scheduler.is_sound()

  updates_track_job(start, changes, scheduler.updates)
}

proof fn scheduled_is_sound(writer: Writer, start: Contents, changes: [Change]) {
  require can_be_saved(writer.columns, start, changes), are_updates_of(writer.updates, changes)
  require writer.job == job_for(start, changes), writer.writes.is_empty()
  require every update in writer.updates { knows_what_it_leaves(writer.columns, update) }
  require is_schedule(writer.columns, writer.updates, writer.order)
  require is_covered(writer.columns, start, writer.temporaries, first_turn)
  claim writer.is_sound()

  updates_track_job(start, changes, writer.updates)
  front_is_legal(writer.columns, writer.job.goal, inserted(changes))
}

proof fn inserted_are_inserts(changes: [Change]) {
  claim inserted(changes)
    == changes.filter(change => change is :insert(_)).map(change => row_after(change))

  if changes.size > 0 { inserted_are_inserts(changes[..changes.size - 1]) }
}

proof fn writes_add_up(
  columns: Columns,
  start: Contents,
  changes: [Change],
  deletes: [Write],
  updates: [Write],
  inserts: [Write],
) {
  spec job = job_for(start, changes)

  require can_be_saved(columns, start, changes), does_job(columns, updates, job)
  require are_deletes_of(deletes, changes), are_inserts_of(inserts, changes)

  claim replay(columns, start, deletes + updates + inserts) == outcome(start, changes)
  claim keeps_text_in_place(deletes + updates + inserts, start, outcome(start, changes))

  deletes_go_through(columns, start, changes, deletes)
  inserted_are_inserts(changes)
  inserts_go_through(columns, job.goal, inserted(changes), inserts)
  replay_joins(columns, start, deletes, updates)
  replay_joins(columns, start, deletes + updates, inserts)
}
