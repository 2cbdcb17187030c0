// Why every update gets a last turn, which comes after a turn of each one that's in its way.
part of ordering

spec fn is_schedule(columns: Columns, updates: [Update], order: [Size]) -> Bool {
  (every index in order { index < updates.size })
    and every index, _ in updates { is_scheduled(columns, updates, order, index) }
}

spec fn is_scheduled(columns: Columns, updates: [Update], order: [Size], index: Int) -> Bool {
  update = updates.get(index) else return false
  order.get(update.last_turn) == index and every other, blocker in updates {
    every slot in blocker.leaving {
      if holds(columns, update.wanted, slot) { has_turn_in(order, other, 0, update.last_turn) }
    }
  }
}

spec fn has_turn_in(order: [Size], index: Int, from: Int, until: Int) -> Bool {
  any turn, taker in order { taker == index and from <= turn < until }
}

// An update is listed as the holder of each slot that it's leaving, until it has had a turn.
spec fn Scheduler.is_sound(self) -> Bool {
  (every index in @order { index < @updates.size }) and every index, update in @updates {
    every slot in update.leaving {
      @holders.get(slot) == index
        or (not @holders.has(slot) and has_turn_in(@order, index, 0, @order.size))
    }
  }
}

spec fn Scheduler.has_finished_all_but(self, waiting: [Size]) -> Bool {
  every index, update in @updates {
    not update.is_started or waiting.has(index) or is_scheduled(@columns, @updates, @order, index)
  }
}

// The updates that aren't started, apart from one that's about to be.
spec fn Scheduler.unreached_count(self, waiting: [Size]) -> Int {
  is_starting = waiting.last() is some(index) and @updates.get(index)?.is_started == false
  @updates.count(update => not update.is_started) - Int(is_starting)
}

spec fn are_same_updates(before: [Update], after: [Update]) -> Bool {
  after.size == before.size and every index, update in after {
    was = before[index]
    update.current == was.current and update.wanted == was.wanted and update.leaving == was.leaving
  }
}

// One row has left its slots, and nothing has happened to the others.
spec fn has_had_turn(before: Scheduler, after: Scheduler, index: Size) -> Bool {
  update = before.updates.get(index) else return false
  after.order == before.order + [index]
    and after.holders.size + Int(update.leaving.any(slot => before.holders.has(slot)))
      <= before.holders.size
    and every slot: Slot {
      after.holders.get(slot)
        == if update.leaving.has(slot) { none } else { before.holders.get(slot) }
    }
}
