import ./fixtures {
  add, ann, bo, buffer_after, cy, email_column, id_column, name_column, person, set, table_of,
  update,
}
import ./grids { Choice }
import ./legacy { OldBuffer }
import ./tables { Value, snapshot_of }

test "an edit moves with its row when the grid is sorted" {
  by_name = Sorting { column: name_column }
  actions = [set(0, name_column, :text("Zed")), :sort(by_name), set(1, id_column, :number(2))]
  expect buffer_after(actions, table_of([ann, bo])).shown() == [
    ShownRow { values: bo, state: :unchanged },
    ShownRow { values: person(2, "ann@x", "Zed"), state: :edited },
  ]
}

test "a refresh follows an edited row to its new key, and not the row that took its old one" {
  var people = table_of([ann, bo])
  var buffer = buffer_after([set(0, name_column, :text("Anna"))], people)
  people.apply([update(1, id_column, :number(9)), update(2, id_column, :number(1))])
  buffer.refresh(snapshot_of(people.rows()))
  expect buffer.shown() == [
    ShownRow { values: person(1, "bo@x", "Bo"), state: :unchanged },
    ShownRow { values: person(9, "ann@x", "Anna"), state: :edited },
  ]
}

test "a refresh brings in new rows, and drops those that are gone unless they have edits" {
  var people = table_of([ann, bo])
  di = person(4, "di@x", "Di")
  var buffer = buffer_after([set(0, name_column, :text("Anna")), add(di)], people)
  people.apply([:delete(:number(1)), :delete(:number(2)), :insert(cy)])
  buffer.refresh(snapshot_of(people.rows()))
  expect buffer.shown() == [
    ShownRow { values: person(1, "ann@x", "Anna"), state: :edited, theirs: :deleted },
    ShownRow { values: cy, state: :unchanged },
    ShownRow { values: di, state: :added },
  ]
}

test "a missing row takes no action, and a deleted one only a revert" {
  people = table_of([ann])
  expect buffer_after(
    [each(set(1, name_column, :null), :delete(1), :revert(1))],
    people,
  ) fails :no_such_row
  expect buffer_after(
    [:delete(0), each(set(0, name_column, :null), :delete(0))],
    people,
  ) fails :row_deleted
  expect buffer_after([:delete(0), :revert(0)], people) == buffer_after([], people)
}

test "settling is refused for a missing row, or if it finds no known conflict there" {
  var people = table_of([ann, bo])
  var buffer = buffer_after([set(0, name_column, :null), set(1, name_column, :null)], people)
  people.apply([update(1, name_column, :text("Anna"))])
  buffer.refresh(snapshot_of(people.rows()))
  people.apply([update(2, name_column, :text("Bob"))])

  choice = each(Choice.all)
  expect buffer.settle(Settlement { choice, position: 2 }) fails :no_such_row
  expect buffer.settle(Settlement { choice, position: 1 }) fails :no_conflict
  expect buffer.settle(Settlement {
    choice,
    position: none,
    columns: [email_column],
  }) fails :no_conflict

  buffer.settle(Settlement { choice, position: none })
  expect buffer.settle(Settlement { choice, position: 0 }) fails :no_conflict
}

test "both buffers sort any values alike" (names: List<Value>, is_descending: Bool) {
  people = table_of(List.filled_by(names.size, id => [Value.number(id), :null, names[id]]))
  sort = Action.sort(Sorting { column: name_column, is_descending })
  var old_buffer = OldBuffer.open(people)
  old_buffer.perform(sort, people)
  expect buffer_after([sort], people).shown() == old_buffer.shown()
}
