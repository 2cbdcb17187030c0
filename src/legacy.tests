// These tests call the real Go code.
import ./fixtures {
  add, ann, bo, contents, cy, email_column, id_column, name_column, person, set, table_of, update,
}
import ./grids { Sorting }

test "rows come back in the order of their keys, with numbers before text" {
  lettered: List<Value> = [:text("1"), :null, :text("é\0")]
  lowest = person(Int.min_value(), "low@x", "Low")
  expect contents(table_of([lettered, bo, lowest, ann])) == [lowest, ann, bo, lettered]
}

test "a row keeps its id when its key changes, and a new row never gets an old id" {
  var people = table_of([ann])
  id = people.rows()[0].id
  people.apply([update(1, id_column, :number(9))])
  expect people.rows()[0].id == id

  people.apply([:delete(:number(9)), :insert(ann)])
  expect people.rows()[0].id != id
}

test "each constraint is checked after every write" {
  var people = table_of([ann, bo])
  expect people.apply([update(1, id_column, :number(2)), :delete(:number(2))]) fails Refusal {
    index: 0,
    violation: :duplicate(0, :number(2)),
  }

  expect people.apply([:insert(person(3, "bo@x", "Cy"))]) fails Refusal {
    index: 0,
    violation: :duplicate(1, :text("bo@x")),
  }

  expect people.apply([update(1, id_column, :null)]) fails Refusal {
    index: 0,
    violation: :null_key,
  }

  expect people.apply([update(7, name_column, :null)]) fails Refusal {
    index: 0,
    violation: :no_row(:number(7)),
  }
}

test "a unique column takes any number of nulls" {
  var people = table_of([ann, bo])
  expect people.apply([update(1, email_column, :null), update(2, email_column, :null)]) succeeds
}

test "a refused transaction leaves the rows and their unique values as they were" {
  var people = table_of([ann, bo])
  before = people.rows()
  writes: List<Write> = [
    :delete(:number(1)),
    update(2, id_column, :number(1)),
    :insert(cy),
    :delete(:number(2)),
  ]
  expect people.apply(writes) fails Refusal { index: 3, violation: :no_row(:number(2)) }
  expect people.rows() == before
  expect people.apply([:insert(person(4, "ann@x", "Di"))]) fails Refusal { .. }
  expect people.apply([:insert(cy)]) succeeds
}

fn old_buffer_after(actions: [Action], people: Table) -> OldBuffer {
  var buffer = OldBuffer.open(people)
  for action in actions { buffer.perform(action, people) }
  buffer
}

test "the old buffer replays every edit, under the key that the grid showed at the time" {
  var people = table_of([ann, bo])
  actions = [set(0, id_column, :number(9)), set(0, name_column, :text("Anna")), add(cy), :delete(2)]
  var buffer = old_buffer_after(actions, people)
  expect buffer.pending() == [
    update(1, id_column, :number(9)),
    update(9, name_column, :text("Anna")),
    :insert(cy),
    :delete(:number(3)),
  ]

  buffer.save(edit people)
  expect contents(people) == [bo, person(9, "ann@x", "Anna")]
  expect buffer.shown() == contents(people).map(values => ShownRow { values, state: :unchanged })
  expect buffer.pending().is_empty()
}

test "the old buffer can't swap two keys, and keeps its edits" {
  var people = table_of([ann, bo])
  actions = [set(0, id_column, :number(2)), set(1, id_column, :number(1))]
  var buffer = old_buffer_after(actions, people)
  expect buffer.save(edit people) fails Refusal { index: 0, .. }
  expect contents(people) == [ann, bo] and buffer.pending().size == 2
}

test "the old buffer overwrites someone else's change" {
  var people = table_of([ann])
  var buffer = old_buffer_after([set(0, name_column, :text("Mine"))], people)
  people.apply([update(1, name_column, :text("Theirs"))])
  buffer.save(edit people)
  expect contents(people) == [person(1, "ann@x", "Mine")]
}

test "the old buffer refreshes only the rows without edits, and sorts again" {
  var people = table_of([ann, bo])
  by_name = Sorting { column: name_column, is_descending: true }
  var buffer = old_buffer_after([set(0, name_column, :text("Al")), :sort(by_name)], people)
  people.apply([update(1, email_column, :null), :delete(:number(2)), :insert(cy)])
  buffer.perform(:refresh, people)
  expect buffer.shown() == [
    ShownRow { values: cy, state: :unchanged },
    ShownRow { values: person(1, "ann@x", "Al"), state: :edited },
  ]
}

test "the old buffer reverts one row, and rejects edits to missing and deleted rows" {
  people = table_of([ann, bo])
  var buffer = old_buffer_after([:delete(0), :delete(1), add(cy), :revert(0), :revert(2)], people)
  expect buffer.pending() == [:delete(:number(2))]
  expect buffer.shown().map(row => row.state) == [:unchanged, :deleted, :deleted]
  expect buffer.perform(set(1, name_column, :null), people) fails :row_deleted
  expect buffer.perform(:delete(3), people) fails :no_such_row
}
