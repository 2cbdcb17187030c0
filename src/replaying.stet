// What the proofs take the Go table to do. None of this is built, and replaying.tests compares it
// with the real table.
import ./tables { Columns, Slot, Snapshot, Value, Write, assigned, key_column }

// Each row keeps its place here, whatever happens to its key. A deleted row leaves a none behind,
// and an inserted one goes at the end, so even a row that's inserted and then deleted leaves a
// trace.
pub type Contents = List<List<Value>?>

pub spec fn contents_of(snapshot: Snapshot) -> Contents {
  snapshot.entry_list().map(entry => some(entry.value))
}

pub spec fn cell_of(row: List<Value>?, column: Int) -> Value { row?.get(column) else :null }

pub spec fn place_of(rows: Contents, key: Value) -> Int? {
  rows.find_where(row => row is not none and cell_of(row, key_column) == key)
}

pub spec fn holds(columns: Columns, row: List<Value>?, slot: Slot) -> Bool {
  slot.column < columns.size
    and columns[slot.column].is_unique
    and slot.value is not :null
    and cell_of(row, slot.column) == slot.value
}

pub spec fn holder_count(columns: Columns, rows: Contents, slot: Slot) -> Int {
  rows.count(row => holds(columns, row, slot))
}

// Every row has a key, and no two have the same value in a unique column.
pub spec fn is_legal(columns: Columns, rows: Contents) -> Bool {
  (every row in rows {
    if row is some(values) {
      values.size == columns.size and values[key_column] is not :null
    }
  })
    and every i, a in rows {
      every j, b in rows { i == j or not clash(columns, a, b) }
    }
}

spec fn clash(columns: Columns, a: List<Value>?, b: List<Value>?) -> Bool {
  any column in 0..columns.size {
    slot = Slot { column, value: cell_of(a, column) }
    holds(columns, a, slot) and holds(columns, b, slot)
  }
}

// This is none if no row has the key that the write names.
pub spec fn after_write(rows: Contents, write: Write) -> Contents? {
  match write {
    :insert(values) => rows + [some(values)]
    :update(key, assignments) => {
      place = try place_of(rows, key)
      rows.with_item_at(place, some(assigned(try rows[place], assignments)))
    }
    :delete(key) => rows.with_item_at(try place_of(rows, key), none)
  }
}

// What the table holds after a transaction, or none if it refuses one of the writes.
pub spec fn replay(columns: Columns, start: Contents, writes: [Write]) -> Contents? {
  last = writes.last() else return start
  rows = try after_write(try replay(columns, start, writes[..writes.size - 1]), last)
  if is_legal(columns, rows) { rows } else { none }
}

// Text is only written in a column that has text before the writes, or is to have it after them.
pub spec fn keeps_text_in_place(writes: [Write], before: Contents, after: Contents) -> Bool {
  every write in writes {
    every column: Int {
      if writes_text_in(write, column) { has_text_in(before, column) or has_text_in(after, column) }
    }
  }
}

pub spec fn writes_text_in(write: Write, column: Int) -> Bool {
  match write {
    :insert(values) => cell_of(values, column) is :text(_)
    :update(_, cells) => any cell in cells { cell.column == column and cell.value is :text(_) }
    :delete(_) => false
  }
}

pub spec fn has_text_in(rows: Contents, column: Int) -> Bool {
  any row in rows { cell_of(row, column) is :text(_) }
}

pub proof fn key_finds_row(columns: Columns, rows: Contents, place: Int) {
  require is_legal(columns, rows), 0 <= place < rows.size, rows[place] is not none
  claim place_of(rows, cell_of(rows[place], key_column)) == place
}

pub proof fn replay_joins(columns: Columns, start: Contents, first: [Write], second: [Write]) {
  claim if replay(columns, start, first) is some(middle) {
    replay(columns, start, first + second) == replay(columns, middle, second)
  }

  if second.size > 0 {
    replay_joins(columns, start, first, second[..second.size - 1])
  }
}

pub proof fn delete_goes_through(
  columns: Columns,
  start: Contents,
  writes: [Write],
  rows: Contents,
  place: Int,
  write: Write,
) {
  require replay(columns, start, writes) == rows, is_legal(columns, rows), 0 <= place < rows.size
  require rows[place] is not none, write is :delete(key) and key == cell_of(rows[place], key_column)
  claim replay(columns, start, writes + [write]) == rows.with_item_at(place, none)
}

pub proof fn front_is_legal(columns: Columns, front: Contents, back: Contents) {
  require is_legal(columns, front + back)
  claim is_legal(columns, front)
}

pub proof fn inserts_go_through(
  columns: Columns,
  start: Contents,
  added: Contents,
  writes: [Write],
) {
  require is_legal(columns, start + added), writes.size == added.size
  require every i, write in writes { write is :insert(values) and added[i] == values }
  claim replay(columns, start, writes) == start + added

  if added.last() is some(last) {
    earlier = added[..added.size - 1]
    inserts_go_through(columns, start, earlier, writes[..writes.size - 1])
  }
}

pub proof fn two_holders(columns: Columns, rows: Contents, slot: Slot) {
  claim (holder_count(columns, rows, slot) > 1) == any j in 0..rows.size {
    any i in 0..j {
      holds(columns, rows[i], slot) and holds(columns, rows[j], slot)
    }
  }

  if rows.size > 0 { two_holders(columns, rows[..rows.size - 1], slot) }
}
