// Chooses the values that a row holds while it waits for other rows to give up theirs.
import ./tables { Slot, Value }

// Time is counted in turns, with one for each of a save's updates to the table.
pub const first_turn = 0
pub const after_every_turn = Int.max_value()

pub type Temporaries {
  texts: Set<Value> = Set(),  // The text that can't be used, in any column.
  text_count: Int = 0,
  numbers: Map<Slot, Int> = Map(),  // The turn from which each of these can't be used.
  largest_stored: Map<Size, Int> = Map(),  // Each column's largest number before the save.
  last_chosen: Map<Size, Int> = Map(),  // Each column's latest temporary number, once it has one.
}

pub fn Temporaries.new() -> Temporaries { Temporaries {} }

pub spec fn Temporaries.taken_from(self, slot: Slot) -> Int {
  if slot.value is :number(_) { return @numbers.get(slot) else after_every_turn }
  if @texts.has(slot.value) { first_turn } else { after_every_turn }
}

pub spec fn Temporaries.has_all_of(self, earlier: Temporaries) -> Bool {
  every slot: Slot { @taken_from(slot) <= earlier.taken_from(slot) }
}

// Takes in the slots of a row that the table has when the save reads it.
pub fn Temporaries.add_stored(edit self, slots: [Slot]) {
  claim @has_all_of(old self) and every slot in slots { @taken_from(slot) <= first_turn }

  @reserve(slots, first_turn)
  for slot in slots {
    if slot.value is :number(number) {
      edit largest = @largest_stored.get_or_insert(slot.column, number)
      largest = max(largest, number)
    }
  }
}

// A number can still be used before the turn that it's reserved from, but text can't.
pub fn Temporaries.reserve(edit self, slots: [Slot], from_turn: Int) {
  require from_turn >= first_turn
  claim @has_all_of(old self) and every slot in slots { @taken_from(slot) <= from_turn }

  for slot in slots {
    if slot.value is :number(_) {
      edit earliest = @numbers.get_or_insert(slot, from_turn)
      earliest = min(earliest, from_turn)
    } else {
      @texts.add(slot.value)
    }
  }
}

// Each value that the row is leaving has given way to one that was free until its last turn, and is
// now taken. A number has given way to a number.
pub spec fn is_parked(
  before: Temporaries,
  after: Temporaries,
  row: [Value],
  leaving: [Slot],
  last_turn: Int,
  parked: [Value],
) -> Bool {
  after.has_all_of(before) and parked.size == row.size and every column, value in parked {
    slot = Slot { column, value }
    if leaving.any(left => left.column == column) {
      value is not :null
        and (value is :number(_)
          or leaving.any(left => left.column == column and left.value is not :number(_)))
        and after.taken_from(slot) <= first_turn
        and before.taken_from(slot) >= last_turn
    } else {
      value == row[column]
    }
  }
}

// Returns the row with a temporary value in place of each one that it's leaving. It holds them
// until its last turn.
pub fn Temporaries.parked(
  edit self,
  take row: List<Value>,
  leaving: [Slot],
  last_turn: Size,
) -> List<Value> {
  claim is_parked(old self, self, old row, leaving, last_turn, result)

  var shared_text: Value? = none  // All the text that a row leaves shares one.
  for at, slot in leaving {
    invariant is_parked(old self, self, old row, leaving[..at], last_turn, row)
    invariant if shared_text is some(chosen) {
      chosen is :text(_) and @texts.has(chosen) and not (old @texts).has(chosen)
    }

    if slot.value is :number(_) {
      row[slot.column] = :number(@next_number(slot.column, last_turn))
    } else {
      text = shared_text else @next_text()
      shared_text = text
      row[slot.column] = text
    }
  }

  row
}

// If no 64-bit number is left above the last, the save still has to go through, and without text.
fn Temporaries.next_number(edit self, column: Size, last_turn: Size) -> Int {
  claim (old self).is_free(column, result, last_turn)
  claim every slot: Slot {
    is_chosen = slot == Slot { column, value: :number(result) }
    @taken_from(slot) == if is_chosen { first_turn } else { (old self).taken_from(slot) }
  }

  last = @last_chosen.get(column) else @largest_stored[column]
  number = @free_number_after(last, column, last_turn)
    else @free_number_after(0, column, last_turn)
    else panic("no column holds every positive number")
  @last_chosen[column] = number
  @numbers[Slot { column, value: :number(number) }] = first_turn
  number
}

fn Temporaries.free_number_after(self, last: Int, column: Size, last_turn: Size) -> Int? {
  var number = last
  while number < Int.max_value() {
    number += 1
    if @is_free(column, number, last_turn) { return number }
  }

  none
}

fn Temporaries.is_free(self, column: Size, number: Int, last_turn: Size) -> Bool {
  (@numbers.get(Slot { column, value: :number(number) }) else after_every_turn) >= last_turn
}

fn Temporaries.next_text(edit self) -> Value {
  claim result is :text(_) and not (old @texts).has(result)
  claim every value: Value {
    @texts.has(value) == ((old @texts).has(value) or value == result)
  }

  loop {
    decreases Int.max_value() - @text_count

    @text_count += 1
    candidate = Value.text("~{@text_count}")
    if not @texts.has(candidate) {
      @texts.add(candidate)
      return candidate
    }
  }
}
