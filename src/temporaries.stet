// Chooses the values that a row holds while it waits for other rows to give up theirs.
import ./tables { Slot, Value }

pub type Temporaries {
  texts: Set<Value> = Set(),  // The text that can't be used, in any column.
  text_count: Int = 0,
}

pub fn Temporaries.new() -> Temporaries { Temporaries {} }

pub spec fn Temporaries.is_taken(self, slot: Slot) -> Bool { @texts.has(slot.value) }

pub spec fn Temporaries.has_all_of(self, earlier: Temporaries) -> Bool {
  every slot: Slot { @is_taken(slot) or not earlier.is_taken(slot) }
}

pub fn Temporaries.reserve(edit self, slots: [Slot]) {
  claim @has_all_of(old self) and every slot in slots { @is_taken(slot) }

  for slot in slots { @texts.add(slot.value) }
}

// Each value that the row is leaving has given way to one that wasn't taken, and now is.
pub spec fn is_parked(
  before: Temporaries,
  after: Temporaries,
  row: [Value],
  leaving: [Slot],
  parked: [Value],
) -> Bool {
  after.has_all_of(before) and parked.size == row.size and every column, value in parked {
    slot = Slot { column, value }
    if leaving.any(left => left.column == column) {
      value is not :null and after.is_taken(slot) and not before.is_taken(slot)
    } else {
      value == row[column]
    }
  }
}

// Returns the row with a temporary value in place of each one that it's leaving.
pub fn Temporaries.parked(edit self, take row: List<Value>, leaving: [Slot]) -> List<Value> {
  claim is_parked(old self, self, old row, leaving, result)

  text = @next_text()
  for slot in leaving { row[slot.column] = text }
  row
}

fn Temporaries.next_text(edit self) -> Value {
  claim result is :text(_) and not (old @texts).has(result)
  claim every value: Value {
    @texts.has(value) == ((old @texts).has(value) or value == result)
  }

  loop {
    decreases Int.max_value() - @text_count

    @text_count += 1
    candidate = Value.text("~{@text_count}")
    if not @texts.has(candidate) {
      @texts.add(candidate)
      return candidate
    }
  }
}
