// The proofs about a save are only as good as `replay` is like the real Go table. Only a claim can
// call `replay`, so a plain table stands between them.
import random
import ./fixtures { people_columns }
import ./legacy { Refusal, Table, Violation }
import ./tables { Assignment, Column, RowId, snapshot_of }

const columns: Columns = people_columns + [Column { name: "badge", is_unique: true }]

fn has_right_width(write: Write) -> Bool {
  match write {
    :insert(values) => values.size == columns.size
    :update(_, assignments) => assignments.all(assignment => assignment.column < columns.size)
    :delete(_) => true
  }
}

fn plainly_applied(start: Contents, writes: [Write]) -> Contents {
  require start.all(row => row is none or row?.size == columns.size)
  require writes.all(has_right_width)
  tested claim if is_legal(columns, start) {
    if succeeds {
      replay(columns, start, writes) == result
    } else {
      replay(columns, start, writes) is none
    }
  }

  var rows = copy start
  for index, write in writes {
    apply_plainly(edit rows, write) catch violation { fail Refusal { index, violation } }
  }

  rows
}

fn apply_plainly(edit rows: Contents, write: Write) {
  match write {
    :insert(values) => rows.push(values)
    :update(key, assignments) => if edit rows[find_key(rows, key)] is some(values) {
      for assignment in assignments { values[assignment.column] = assignment.value }
    }
    :delete(key) => rows[find_key(rows, key)] = none
  }

  for at, column in columns {
    values = rows.filter_map(row => row?.get(at))
    if at == key_column and values.has(:null) { fail Violation.null_key }
    for value in values {
      is_shared = value is not :null and values.count(other => other == value) > 1
      if is_shared and column.is_unique { fail Violation.duplicate(at, value) }
    }
  }
}

fn find_key(rows: Contents, key: Value) -> Size {
  rows.find_where(row => row?.get(key_column) == key) else fail Violation.no_row(key)
}

fn any_value(edit rng: random.Rng) -> Value {
  values: List<Value> = [:null, :number(0), :number(1), :number(2), :text(""), :text("1")]
  values[rng.below(values.size)]
}

fn any_write(edit rng: random.Rng) -> Write {
  match rng.below(5) {
    0 => :delete(any_value(edit rng))
    1 | 2 => :insert(List.filled_by(columns.size, _ => any_value(edit rng)))
    else => {
      assignments = List.filled_by(rng.below(4), _ => {
        Assignment { column: rng.below(columns.size), value: any_value(edit rng) }
      })

      :update(any_value(edit rng), assignments)
    }
  }
}

test "the Go table takes a transaction whole or not at all, as a plain one does" (seed: u32) {
  var rng = random.new(seed), target = Table.create(columns), rows = Contents()
  var ids = Map<Size, RowId>()  // The id that the row in each place had when it was first seen.
  for _ in 0..100 {
    writes = List.filled_by(1 + rng.below(3), _ => any_write(edit rng))
    var expected: Refusal? = none, refusal: Refusal? = none
    rows = plainly_applied(rows, writes) catch e {
      expected = e
      rows
    }

    target.apply(writes) catch e { refusal = e }
    expect refusal == expected

    stored = target.rows()
    expect stored.size == rows.count(row => row is not none)
    for row in stored {
      expect rows.find(row.values) is some(place) and ids.get_or_insert(place, row.id) == row.id
    }
  }

  expect Set.of(ids.values()).size == ids.size
}
