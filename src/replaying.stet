// What the proofs take the Go table to do. None of this is built, and replaying.tests compares it
// with the real table.
import ./tables { Columns, Snapshot, Value, Write, assigned, key_column }

// Each row keeps its place here, whatever happens to its key. A deleted row leaves a none behind,
// and an inserted one goes at the end, so even a row that's inserted and then deleted leaves a
// trace.
pub type Contents = List<List<Value>?>

pub spec fn contents_of(snapshot: Snapshot) -> Contents {
  snapshot.entry_list().map(entry => some(entry.value))
}

// A row that isn't there has only nulls, which clash with nothing.
pub spec fn cell_of(row: List<Value>?, column: Int) -> Value { row?.get(column) else :null }

pub spec fn place_of(rows: Contents, key: Value) -> Int? {
  rows.find_where(row => row is not none and cell_of(row, key_column) == key)
}

// Every row has a key, and no two have the same value in a unique column.
pub spec fn is_legal(columns: Columns, rows: Contents) -> Bool {
  (every row in rows {
    if row is some(values) {
      values.size == columns.size and values[key_column] is not :null
    }
  })
    and every at, column in columns {
      if column.is_unique { has_no_duplicate(rows, at) }
    }
}

pub spec fn has_no_duplicate(rows: Contents, column: Int) -> Bool {
  every i, a in rows {
    every j, b in rows {
      i == j or cell_of(a, column) is :null or cell_of(a, column) != cell_of(b, column)
    }
  }
}

// This is none if no row has the key that the write names.
pub spec fn after_write(rows: Contents, write: Write) -> Contents? {
  match write {
    :insert(values) => rows + [some(values)]
    :update(key, assignments) => {
      place = try place_of(rows, key)
      rows.with_item_at(place, some(assigned(try rows[place], assignments)))
    }
    :delete(key) => rows.with_item_at(try place_of(rows, key), none)
  }
}

// What the table holds after a transaction, or none if it refuses one of the writes.
pub spec fn replay(columns: Columns, start: Contents, writes: [Write]) -> Contents? {
  last = writes.last() else return start
  rows = try after_write(try replay(columns, start, writes[..writes.size - 1]), last)
  if is_legal(columns, rows) { rows } else { none }
}
