// The data that both buffers exchange with the table.

pub type Value = null | number(Int) | text(Text)

// Null comes first, then numbers, and then text by its bytes.
pub table sorts_before(a: Value, b: Value) -> Bool {
  _          | :null      => false
  :null      | _          => true
  :number(x) | :number(y) => x < y
  :number(_) | :text(_)   => true
  :text(_)   | :number(_) => false
  :text(x)   | :text(y)   => x < y
}

// Any number of rows may hold null in a unique column, except in the key.
pub data Column { name: Text, is_unique: Bool }

// The first column is the key, which is unique and never null.
pub const key_column = 0

pub type Columns = List<Column> where it.size > 0 and it[key_column].is_unique

// A value in a unique column, which only one row can hold at a time.
pub data Slot { column: Size, value: Value }

// The table gives each row a hidden id, which outlasts changes to its key and is never used again.
pub type RowId = Int

pub data StoredRow { id: RowId, values: List<Value> }
pub data Assignment { column: Size, value: Value }

// A row's values after some assignments. If two name the same column, the later one wins.
pub spec fn assigned(values: [Value], assignments: [Assignment]) -> [Value] {
  claim result.size == values.size

  last = assignments.last() else return values
  earlier = assigned(values, assignments[..assignments.size - 1])
  if last.column < values.size { earlier.with_item_at(last.column, last.value) } else { earlier }
}

// A write names its row by the key that the row has when the write runs.
pub type Write =
  | insert(values: List<Value>)
  | update(key: Value, assignments: List<Assignment>)
  | delete(key: Value)

// What the table held at one moment, by each row's hidden id.
pub type Snapshot = Map<RowId, List<Value>>

pub fn snapshot_of(take rows: List<StoredRow>) -> Snapshot {
  claim if rows.all_distinct(row => row.id) {
    result.size == rows.size and every row in rows { result.get(row.id) == row.values }
  }

  var snapshot = Snapshot()
  for at, row in take rows {
    invariant every id, _ in snapshot {
      any done in (old rows)[..at] { done.id == id }
    }

    invariant if (old rows).all_distinct(done => done.id) {
      snapshot.size == at
        and every done in (old rows)[..at] { snapshot.get(done.id) == done.values }
    }

    snapshot[row.id] = row.values
  }

  snapshot
}
