// The small table that most tests start from, and helpers that they share.
import ./buffers { Buffer }
import ./grids { Action }
import ./legacy { Table }
import ./tables { Assignment, Column, Columns, Value, Write, snapshot_of }

pub const id_column = 0
pub const email_column = 1
pub const name_column = 2

pub const people_columns: Columns = [
  Column { name: "id", is_unique: true },
  Column { name: "email", is_unique: true },
  Column { name: "name", is_unique: false },
]

pub fn person(id: Int, email: Str, name: Str) -> List<Value> {
  [:number(id), :text(email), :text(name)]
}

pub const ann = person(1, "ann@x", "Ann")
pub const bo = person(2, "bo@x", "Bo")
pub const cy = person(3, "cy@x", "Cy")

pub fn table_of(rows: [List<Value>]) -> Table {
  var people = Table.create(people_columns)
  people.apply(rows.map(values => Write.insert(values)))
  people
}

pub fn contents(people: Table) -> List<List<Value>> { people.rows().map(row => row.values) }

pub fn update(id: Int, column: Size, take value: Value) -> Write {
  :update(:number(id), [Assignment { column, value }])
}

pub fn set(position: Size, column: Size, take value: Value) -> Action {
  :set(position, Assignment { column, value })
}

pub fn add(values: [Value]) -> Action {
  :add(List.filled_by(values.size, column => Assignment { column, value: values[column] }))
}

pub fn buffer_after(actions: [Action], people: Table) -> Buffer {
  var buffer = Buffer.open(people_columns, snapshot_of(people.rows()))
  for action in actions { buffer.perform(action, () => snapshot_of(people.rows())) }
  buffer
}

pub fn failure_of<E>(attempt: fn() fails E) -> E? {
  attempt() catch e { return e }
  none
}
