// Why the table takes each of the scheduler's writes, and why they leave every row as it's wanted.
part of ordering

// The table before the first update and after the last, and the place there of each update's row.
spec data Job { start: Contents = [], goal: Contents = [], places: List<Int> = [] }

// What the table holds after the writes so far.
spec fn Scheduler.rows(self) -> Contents { replay(@columns, @job.start, @writes) else [] }

// This holds after every write.
spec fn Scheduler.is_sound(self) -> Bool {
  rows = replay(@columns, @job.start, @writes) else return false
  is_legal(@columns, rows)
    and is_legal(@columns, @job.goal)
    and tracks(@updates, @job.places, rows, @job.goal)
    and lists_every_blocker(@columns, @holders, @job.places, rows, @job.goal)
    and leaves_only_own_slots(@updates, @holders)
    and is_covered(@columns, rows, @temporaries)
    and is_covered(@columns, @job.goal, @temporaries)
}

// Each update has a row of its own, and every other row is already as it's wanted.
spec fn tracks(updates: [Update], places: [Int], rows: Contents, goal: Contents) -> Bool {
  rows.size == goal.size
    and places.size == updates.size
    and (every i, place in places {
      0 <= place < rows.size
        and rows[place] == updates[i].current
        and goal[place] == updates[i].wanted
    })
    and (every i, a in places {
      every j, b in places { i == j or a != b }
    })
    and every place, row in rows { row == goal[place] or places.has(place) }
}

// If a row has a unique value that another row wants, it's listed as that slot's holder.
spec fn lists_every_blocker(
  columns: Columns,
  holders: Map<Slot, Size>,
  places: [Int],
  rows: Contents,
  goal: Contents,
) -> Bool {
  every slot: Slot {
    every place, row in rows {
      every other, wanted in goal {
        if place != other and holds(columns, row, slot) and holds(columns, wanted, slot) {
          holders.get(slot) is some(index) and places.get(index) == place
        }
      }
    }
  }
}

spec fn leaves_only_own_slots(updates: [Update], holders: Map<Slot, Size>) -> Bool {
  every index, update in updates {
    every slot in update.leaving { not holders.has(slot) or holders.get(slot) == index }
  }
}

// None of the rows' unique values can be chosen as a temporary one.
spec fn is_covered(columns: Columns, rows: Contents, temporaries: Temporaries) -> Bool {
  every row in rows { is_row_covered(columns, row, temporaries) }
}

spec fn is_row_covered(columns: Columns, row: List<Value>?, temporaries: Temporaries) -> Bool {
  every slot: Slot {
    if holds(columns, row, slot) { temporaries.is_taken(slot) }
  }
}

// These values make a whole row, and no other row has or wants one of their slots.
spec fn Scheduler.is_free_for(self, index: Size, values: [Value]) -> Bool {
  place = @job.places.get(index) else return false
  values.size == @columns.size
    and values[key_column] is not :null
    and is_free_in(@columns, @rows(), place, values)
    and is_free_in(@columns, @job.goal, place, values)
    and is_row_covered(@columns, values, @temporaries)
}

spec fn is_free_in(columns: Columns, rows: Contents, place: Int, values: [Value]) -> Bool {
  every slot: Slot {
    every other, row in rows {
      other == place or not holds(columns, values, slot) or not holds(columns, row, slot)
    }
  }
}

// It's written, and since it's in nobody's way, it won't be parked.
spec fn Scheduler.is_done(self, index: Int) -> Bool {
  update = @updates.get(index) else return false
  update.current == update.wanted and every slot in update.leaving { not @holders.has(slot) }
}

spec fn Scheduler.has_finished_all_but(self, waiting: [Size]) -> Bool {
  every index, update in @updates {
    not update.is_started or waiting.has(index) or @is_done(index)
  }
}

// The updates that aren't started, apart from one that's about to be.
spec fn Scheduler.unreached_count(self, waiting: [Size]) -> Int {
  is_starting = waiting.last() is some(index) and @updates.get(index)?.is_started == false
  @updates.count(update => not update.is_started) - Int(is_starting)
}

// All that a write does to the scheduler.
spec fn is_written(before: Scheduler, after: Scheduler, index: Size, values: [Value]) -> Bool {
  was = before.updates.get(index) else return false
  is_moved(before, after, index)
    and after.updates[index].current == values
    and after.columns == before.columns
    and identical(after.temporaries, before.temporaries)
    and after.job == before.job
    and after.writes.last() is some(write)
    and after.writes == before.writes + [write]
    and write is :update(key, assignments)
    and key == cell_of(was.current, key_column)
    and if values.size == was.current.size { assigned(was.current, assignments) == values }
}

// One row has left its slots, and nothing has happened to the others.
spec fn is_moved(before: Scheduler, after: Scheduler, index: Size) -> Bool {
  index < before.updates.size
    and after.updates.size == before.updates.size
    and after.holders.size
        + Int(before.updates[index].leaving.any(slot => before.holders.has(slot)))
      <= before.holders.size
    and (every other, update in after.updates {
      was = before.updates[other]
      update.wanted == was.wanted
        and update.leaving == was.leaving
        and update.is_started == was.is_started
        and (other == index or update.current == was.current)
    })
    and every slot: Slot {
      after.holders.get(slot)
        == if before.updates[index].leaving.has(slot) { none } else { before.holders.get(slot) }
    }
}

proof fn write_stays_sound(before: Scheduler, after: Scheduler, index: Size, values: [Value]) {
  require before.is_sound(),
    before.is_free_for(index, values),
    is_written(before, after, index, values)
  claim after.is_sound()

  columns = before.columns
  job = before.job
  place = job.places[index]
  rows = before.rows().with_item_at(place, some(values))
  key_finds_row(columns, before.rows(), place)
  prove is_legal(columns, rows)
  prove after.writes[..after.writes.size - 1] == before.writes
  prove replay(columns, job.start, after.writes) == rows
  prove tracks(after.updates, job.places, rows, job.goal)
  prove leaves_only_own_slots(after.updates, after.holders)
  prove lists_every_blocker(columns, after.holders, job.places, rows, job.goal)
  prove is_covered(columns, rows, after.temporaries)
}

proof fn unblocked_is_free(scheduler: Scheduler, index: Size) {
  require scheduler.is_sound(), index < scheduler.updates.size
  require every slot, _ in scheduler.holders {
    not holds(scheduler.columns, scheduler.updates[index].wanted, slot)
  }

  claim scheduler.is_free_for(index, scheduler.updates[index].wanted)
}

// Nobody has or wants the temporary value, and the row has left every slot that someone wants.
proof fn parking_is_free(before: Scheduler, after: Scheduler, index: Size, parked: [Value]) {
  require before.is_sound(), index < before.updates.size
  require identical(after, Scheduler { ..before, temporaries: after.temporaries })

  spec update = before.updates[index]

  require is_parked(before.temporaries, after.temporaries, update.current, update.leaving, parked)

  claim after.is_sound() and after.is_free_for(index, parked)

  columns = before.columns
  place = before.job.places[index]
  prove every slot: Slot {
    if holds(columns, parked, slot) and before.temporaries.is_taken(slot) {
      holds(columns, before.rows()[place], slot) and not before.updates[index].leaving.has(slot)
    }
  }

  prove is_free_in(columns, before.job.goal, place, parked)
}
