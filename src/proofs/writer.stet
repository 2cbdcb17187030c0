// Why the table takes each of the writer's writes, and why they leave every row as it's wanted.
part of ordering

// The table before the first update and after the last, and the place there of each update's row.
spec data Job { start: Contents = [], goal: Contents = [], places: List<Int> = [] }

spec fn does_job(columns: Columns, writes: [Write], job: Job) -> Bool {
  replay(columns, job.start, writes) == job.goal
    and keeps_text_in_place(writes, job.start, job.goal)
}

// What the table holds after the writes so far.
spec fn Writer.rows(self) -> Contents { replay(@columns, @job.start, @writes) else [] }

// This holds after every write.
spec fn Writer.is_sound(self) -> Bool {
  rows = replay(@columns, @job.start, @writes) else return false
  is_legal(@columns, rows)
    and is_legal(@columns, @job.goal)
    and tracks(@updates, @job.places, rows, @job.goal)
    and keeps_turns(@updates, @order, @writes.size)
    and makes_way_in_time(@columns, @updates, @order, @writes.size)
    and is_covered(@columns, rows, @temporaries, @writes.size)
    and keeps_text_in_place(@writes, @job.start, @job.goal)
    and leaves_stored_text(@updates, @job.start)
}

// Each update has a row of its own, and every other row is already as it's wanted.
spec fn tracks(updates: [Update], places: [Int], rows: Contents, goal: Contents) -> Bool {
  rows.size == goal.size
    and places.size == updates.size
    and (every i, place in places {
      0 <= place < rows.size
        and rows[place] == updates[i].current
        and goal[place] == updates[i].wanted
    })
    and (every i, a in places {
      every j, b in places { i == j or a != b }
    })
    and every place, row in rows { row == goal[place] or places.has(place) }
}

// Each update has the last turn that it says, and once that's past, its row is as it's wanted.
spec fn keeps_turns(updates: [Update], order: [Size], turn: Int) -> Bool {
  (every index in order { index < updates.size }) and every index, update in updates {
    order.get(update.last_turn) == index
      and (turn <= update.last_turn or update.current == update.wanted)
  }
}

// If a row has a unique value that another row wants, it has a turn to leave it first. Any turn
// will do for a value that it started with, but a temporary one stays until its last.
spec fn makes_way_in_time(columns: Columns, updates: [Update], order: [Size], turn: Int) -> Bool {
  every slot: Slot {
    every i, holder in updates {
      every j, taker in updates {
        if i != j and holds(columns, holder.current, slot) and holds(columns, taker.wanted, slot) {
          holder.last_turn < taker.last_turn
            or (holder.leaving.has(slot) and has_turn_in(order, i, turn, taker.last_turn))
        }
      }
    }
  }
}

// If a row is leaving anything but a number, that column had text in it from the start.
spec fn leaves_stored_text(updates: [Update], start: Contents) -> Bool {
  every update in updates {
    every slot in update.leaving { slot.value is :number(_) or has_text_in(start, slot.column) }
  }
}

spec fn has_reserved(columns: Columns, updates: [Update], temporaries: Temporaries) -> Bool {
  every update in updates {
    is_row_covered(columns, update.wanted, temporaries, update.last_turn)
  }
}

// None of the rows' unique values can be chosen as a temporary one from this turn on.
spec fn is_covered(columns: Columns, rows: Contents, temporaries: Temporaries, turn: Int) -> Bool {
  every row in rows { is_row_covered(columns, row, temporaries, turn) }
}

spec fn is_row_covered(
  columns: Columns,
  row: List<Value>?,
  temporaries: Temporaries,
  turn: Int,
) -> Bool {
  every slot: Slot {
    if holds(columns, row, slot) { temporaries.taken_from(slot) <= turn }
  }
}

// It's this row's turn, these values make a whole row, and no other row has one of their slots, or
// wants one before this row is done.
spec fn Writer.is_free_for(self, index: Size, values: [Value]) -> Bool {
  place = @job.places.get(index) else return false
  update = @updates.get(index) else return false
  @order.get(@writes.size) == index
    and (@writes.size < update.last_turn or values == update.wanted)
    and values.size == @columns.size
    and values[key_column] is not :null
    and is_free_in(@columns, @rows(), place, values)
    and (every slot: Slot {
      every other, taker in @updates {
        if other != index
            and holds(@columns, values, slot)
            and holds(@columns, taker.wanted, slot) {
          update.last_turn < taker.last_turn
        }
      }
    })
    and is_row_covered(@columns, values, @temporaries, @writes.size + 1)
    and every column, value in values {
      if value is :text(_) and update.current.get(column) != value {
        has_text_in(@job.start, column) or has_text_in(@job.goal, column)
      }
    }
}

spec fn is_free_in(columns: Columns, rows: Contents, place: Int, values: [Value]) -> Bool {
  every slot: Slot {
    every other, row in rows {
      other == place or not holds(columns, values, slot) or not holds(columns, row, slot)
    }
  }
}

// All that a write does to the writer.
spec fn is_written(before: Writer, after: Writer, index: Size, values: [Value]) -> Bool {
  was = before.updates.get(index) else return false
  after.updates.size == before.updates.size
    and (every other, update in after.updates {
      earlier = before.updates[other]
      update.wanted == earlier.wanted
        and update.leaving == earlier.leaving
        and update.last_turn == earlier.last_turn
        and update.current == if other == index { values } else { earlier.current }
    })
    and after.columns == before.columns
    and after.order == before.order
    and identical(after.temporaries, before.temporaries)
    and after.job == before.job
    and after.writes.last() is some(write)
    and after.writes == before.writes + [write]
    and write is :update(key, assignments)
    and key == cell_of(was.current, key_column)
    and (every cell in assignments {
      values.get(cell.column) == cell.value and was.current.get(cell.column) != cell.value
    })
    and if values.size == was.current.size { assigned(was.current, assignments) == values }
}

proof fn write_stays_sound(before: Writer, after: Writer, index: Size, values: [Value]) {
  require before.is_sound(),
    before.is_free_for(index, values),
    is_written(before, after, index, values)
  claim after.is_sound()

  columns = before.columns
  job = before.job
  place = job.places[index]
  rows = before.rows().with_item_at(place, some(values))
  key_finds_row(columns, before.rows(), place)
  prove after.writes[..after.writes.size - 1] == before.writes
  prove keeps_turns(after.updates, after.order, after.writes.size)
  prove makes_way_in_time(columns, after.updates, after.order, after.writes.size)
  prove is_covered(columns, rows, after.temporaries, after.writes.size)
}

proof fn wanted_is_free(writer: Writer, index: Size) {
  require writer.is_sound(), has_reserved(writer.columns, writer.updates, writer.temporaries)
  require writer.order.get(writer.writes.size) == index
  require index < writer.updates.size, writer.updates[index].last_turn <= writer.writes.size
  claim writer.is_free_for(index, writer.updates[index].wanted)
}

// Nobody has the temporary values or wants them in time to clash, and the row has left every slot
// that someone wants.
proof fn parking_is_free(before: Writer, after: Writer, index: Size, parked: [Value]) {
  require before.is_sound(), has_reserved(before.columns, before.updates, before.temporaries)
  require identical(after, Writer { ..before, temporaries: after.temporaries })
  require before.order.get(before.writes.size) == index, index < before.updates.size

  spec update = before.updates[index]

  require before.writes.size < update.last_turn
  require is_parked(
    before.temporaries, after.temporaries, update.current, update.leaving, update.last_turn, parked,
  )

  claim after.is_sound() and after.is_free_for(index, parked)
}
