// These tests call the real Go code.
import ./fixtures {
  ann, bo, contents, cy, email_column, id_column, name_column, person, table_of, update,
}

test "rows come back in the order of their keys, with numbers before text" {
  lettered: List<Value> = [:text("1"), :null, :text("é\0")]
  lowest = person(Int.min_value(), "low@x", "Low")
  expect contents(table_of([lettered, bo, lowest, ann])) == [lowest, ann, bo, lettered]
}

test "a row keeps its id when its key changes, and a new row never gets an old id" {
  var people = table_of([ann])
  id = people.rows()[0].id
  people.apply([update(1, id_column, :number(9))])
  expect people.rows()[0].id == id

  people.apply([:delete(:number(9)), :insert(ann)])
  expect people.rows()[0].id != id
}

test "each constraint is checked after every write" {
  var people = table_of([ann, bo])
  expect people.apply([update(1, id_column, :number(2)), :delete(:number(2))]) fails Refusal {
    index: 0,
    violation: :duplicate(0, :number(2)),
  }

  expect people.apply([:insert(person(3, "bo@x", "Cy"))]) fails Refusal {
    index: 0,
    violation: :duplicate(1, :text("bo@x")),
  }

  expect people.apply([update(1, id_column, :null)]) fails Refusal {
    index: 0,
    violation: :null_key,
  }

  expect people.apply([update(7, name_column, :null)]) fails Refusal {
    index: 0,
    violation: :no_row(:number(7)),
  }
}

test "a unique column takes any number of nulls" {
  var people = table_of([ann, bo])
  expect people.apply([update(1, email_column, :null), update(2, email_column, :null)]) succeeds
}

test "a refused transaction leaves the rows and their unique values as they were" {
  var people = table_of([ann, bo])
  before = people.rows()
  writes: List<Write> = [
    :delete(:number(1)),
    update(2, id_column, :number(1)),
    :insert(cy),
    :delete(:number(2)),
  ]
  expect people.apply(writes) fails Refusal { index: 3, violation: :no_row(:number(2)) }
  expect people.rows() == before
  expect people.apply([:insert(person(4, "ann@x", "Di"))]) fails Refusal { .. }
  expect people.apply([:insert(cy)]) succeeds
}
