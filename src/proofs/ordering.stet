// Why the deletes, the updates and the inserts together make all the changes.
part of ordering

// The state of a scheduler that's still being given its updates. `job.start` is the table after the
// deletes so far, and `job.goal` is that after the updates so far too.
spec fn Scheduler.is_gathering(self, start: Contents) -> Bool {
  @order.is_empty()
    and (every update in @updates { not update.is_started })
    and tracks(@updates, @job.places, @job.start, @job.goal)
    and @job.start.size == start.size
    and (every place, row in @job.start { row is none or row == start[place] })
    and lists_what_is_left(@columns, @updates, @holders)
}

spec fn lists_what_is_left(columns: Columns, updates: [Update], holders: Map<Slot, Size>) -> Bool {
  every index, update in updates {
    knows_what_it_leaves(columns, update)
      and every slot in update.leaving { holders.get(slot) == index }
  }
}

spec fn knows_what_it_leaves(columns: Columns, update: Update) -> Bool {
  every slot: Slot {
    update.leaving.has(slot)
      == (holds(columns, update.current, slot) and not holds(columns, update.wanted, slot))
  }
}

spec fn Job.with_change(self, start: Contents, change: Change) -> Job {
  place = place_changed(start, change) else return self
  if @start.size != start.size or @goal.size != start.size { return self }
  goal = @goal.with_item_at(place, row_after(change))
  if change is :delete(_) {
    return Job { ..self, start: @start.with_item_at(place, none), goal }
  }

  Job { ..self, goal, places: @places + [place] }
}

spec fn job_for(start: Contents, changes: [Change]) -> Job {
  claim result.start.size == start.size and result.goal.size == start.size

  last = changes.last() else return Job { start, goal: start }
  job_for(start, changes[..changes.size - 1]).with_change(start, last)
}

// No earlier change has touched the row that this one is of.
spec fn Job.is_open_to(self, start: Contents, change: Change) -> Bool {
  place = place_changed(start, change) else return change is :insert(_)
  @start.size == start.size and @start[place] == start[place] and not @places.has(place)
}

proof fn is_still_untouched(start: Contents, changes: [Change], at: Int) {
  require can_be_made(start, changes), 0 <= at < changes.size
  claim job_for(start, changes[..at]).is_open_to(start, changes[at])
}

proof fn keeps_deleting(
  columns: Columns,
  start: Contents,
  job: Job,
  change: Change,
  before: [Write],
  after: [Write],
) {
  require is_legal(columns, start), job.is_open_to(start, change), job.goal.size == start.size
  require replay(columns, start, before) == job.start
  require if change is :delete(row) {
    after == before + [Write.delete(cell_of(row, key_column))]
  } else {
    after == before
  }

  claim replay(columns, start, after) == job.with_change(start, change).start

  if change is :delete(_) and place_changed(start, change) is some(place) {
    delete_goes_through(columns, start, before, job.start, place, after[before.size])
  }
}

// All that taking in one change does to the scheduler.
spec fn is_taken_in(before: Scheduler, after: Scheduler, start: Contents, change: Change) -> Bool {
  after.columns == before.columns
    and after.order == before.order
    and after.job == before.job.with_change(start, change)
    and match change {
      :update(current, wanted) => is_added(before, after, current, wanted)
      :insert(_) | :delete(_) =>
        after.updates == before.updates and identical(after.holders, before.holders)
    }
}

spec fn is_added(before: Scheduler, after: Scheduler, current: [Value], wanted: [Value]) -> Bool {
  update = after.updates.last() else return false
  after.updates == before.updates + [update]
    and update.current == current
    and update.wanted == wanted
    and not update.is_started
    and knows_what_it_leaves(before.columns, update)
    and every slot: Slot {
      if update.leaving.has(slot) {
        after.holders.get(slot) == before.updates.size
      } else {
        after.holders.get(slot) == before.holders.get(slot)
      }
    }
}

proof fn keeps_gathering(before: Scheduler, after: Scheduler, start: Contents, change: Change) {
  require is_legal(before.columns, start),
    before.is_gathering(start),
    is_taken_in(before, after, start, change)
  require before.job.is_open_to(start, change)
  claim after.is_gathering(start)
}

proof fn scheduled_is_sound(gathered: Scheduler, writer: Writer, start: Contents) {
  require gathered.is_gathering(start), are_same_updates(gathered.updates, writer.updates)
  require writer.columns == gathered.columns, writer.job == gathered.job, writer.writes.is_empty()
  require is_legal(writer.columns, start), is_legal(writer.columns, writer.job.goal)
  require is_schedule(writer.columns, writer.updates, writer.order)
  require is_covered(writer.columns, start, writer.temporaries, first_turn)
  claim writer.is_sound()
}

proof fn text_stays_in_place(
  start: Contents,
  job: Job,
  added: Contents,
  deletes: [Write],
  updates: [Write],
  inserts: [Write],
) {
  require job.start.size == start.size,
    every place, row in job.start { row is none or row == start[place] }
  require every write in deletes { write is :delete(_) }
  require keeps_text_in_place(updates, job.start, job.goal)
  require inserts.size == added.size,
    every i, write in inserts { write is :insert(values) and added[i] == values }
  claim keeps_text_in_place(deletes + updates + inserts, start, job.goal + added)
}
