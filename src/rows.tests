import ./fixtures { ann, email_column, id_column, name_column, person }

const ann_id = 7

fn holding(values: [Value]) -> Snapshot { Map.of_pairs([(ann_id, copy values)]) }

fn ann_renamed(names: [Str]) -> Row {
  var row = Row.loaded(ann_id, ann)
  for name in names { row.set(name_column, :text(name)) }
  row
}

test "edits come to one update, which keeps someone else's change to another cell" {
  theirs = person(9, "new@x", "Ann")
  row = ann_renamed(["A", "Anna"])
  expect row.change(holding(theirs)) == Change.update(theirs, person(9, "new@x", "Anna"))
  expect row.interference(holding(theirs)).is_empty()
}

test "a cell that's typed back is no longer edited" {
  expect ann_renamed(["Anna", "Ann"]) == Row.loaded(ann_id, ann)
}

test "null can be typed" {
  var row = Row.loaded(ann_id, ann)
  row.set(email_column, :null)
  expect row.change(holding(ann)) == Change.update(ann, [:number(1), :null, :text("Ann")])
}

test "an added row is one insert, or nothing once it's deleted" {
  var row = Row.added(3, [Assignment { column: id_column, value: :number(4) }])
  row.set(name_column, :text("Di"))
  expect row.change(Map()) == Change.insert([:number(4), :null, :text("Di")])

  row.is_deleted_by_me = true
  expect row.change(Map()) is none
}

test "a revert clears a conflict, and nothing that's typed after a refresh does" {
  snapshot = holding(person(1, "ann@x", "Theirs"))
  var row = ann_renamed(["Mine"]).refreshed(snapshot)
  row.set(name_column, :text(each("Mine", "Ann", "Theirs")))
  expect row.interference(snapshot)
    == [:cell_changed(:number(1), name_column, :text("Ann"), :text("Theirs"))]

  row.revert()
  row.set(name_column, :text("Mine"))
  expect row.interference(snapshot).is_empty()
}

test "a delete conflicts with a change to any cell, but not with another delete" {
  row = Row { ..Row.loaded(ann_id, ann), is_deleted_by_me: true }
  snapshot = holding(person(1, "new@x", "Ann"))
  expect row.refreshed(snapshot).interference(snapshot)
    == [:cell_changed(:number(1), email_column, :text("ann@x"), :text("new@x"))]
  expect row.interference(Map()).is_empty() and row.change(Map()) is none
}

test "every changed cell of a row is reported, under the key that the row has now" {
  var row = ann_renamed(["Mine"])
  row.set(email_column, :null)
  expect row.interference(holding(person(9, "new@x", "Theirs"))) == [
    :cell_changed(:number(9), email_column, :text("ann@x"), :text("new@x")),
    :cell_changed(:number(9), name_column, :text("Ann"), :text("Theirs")),
  ]
}

test "an edit conflicts with someone else's delete" {
  expect ann_renamed(["Anna"]).refreshed(Map()).interference(Map()) == [:row_deleted(:number(1))]
}

const their_ann = person(1, "theirs@x", "Theirs")

// Both sides have changed the email and the name.
fn ann_contested(name: Str) -> Row {
  var row = ann_renamed([name])
  row.set(email_column, :text("mine@x"))
  row.refreshed(holding(their_ann))
}

test "settling one cell leaves the other's conflict, and its edit" {
  (choice, name) = each((Choice.mine, "Mine"), (Choice.theirs, "Theirs"))
  var row = ann_contested("Mine")
  row.settle(choice, [id_column, name_column])
  expect row.shown().values == person(1, "mine@x", name)
  expect row.interference(holding(their_ann))
    == [:cell_changed(:number(1), email_column, :text("ann@x"), :text("theirs@x"))]
}

test "a kept cell conflicts with any later change, even one back to its old value" {
  var row = ann_contested("Mine")
  row.settle(:mine, [])
  expect row.interference(holding(their_ann)).is_empty()

  later = each("Later", "Ann", "Mine")
  expect row.interference(holding(person(1, "theirs@x", later)))
    == [:cell_changed(:number(1), name_column, :text("Theirs"), :text(later))]
}

test "a kept cell that has their value is no longer edited" {
  var row = ann_contested("Theirs")
  row.settle(:mine, [name_column])
  row.settle(:theirs, [email_column])
  expect row == Row.loaded(ann_id, their_ann)
}

test "a kept delete stands over the values last read, and a taken one is reverted" {
  deleted = Row { ..ann_contested("Mine"), is_deleted_by_me: true }
  var kept = copy deleted, taken = copy deleted
  kept.settle(:mine, [])
  expect kept.shown() == ShownRow { values: person(1, "mine@x", "Mine"), state: :deleted }
  expect kept.interference(holding(their_ann)).is_empty()
  expect kept.interference(holding(person(9, "theirs@x", "Theirs")))
    == [:cell_changed(:number(9), id_column, :number(1), :number(9))]

  taken.settle(:theirs, [])
  expect taken == Row.loaded(ann_id, their_ann)
}

test "a row that they deleted is added again as it's shown, or else deleted" {
  (choice, state) = each((Choice.mine, RowState.added), (Choice.theirs, RowState.deleted))
  var row = ann_renamed(["Mine"]).refreshed(holding(their_ann)).refreshed(Map())
  row.settle(choice, [])
  shown = person(1, "theirs@x", "Mine")
  expect row.shown() == ShownRow { values: shown, state }
  expect row.interference(Map()).is_empty()
  expect row.change(Map()) == if choice is :mine { Change.insert(shown) } else { none }
}

test "naming columns passes over a row that either side has deleted" {
  contested = ann_contested("Mine")
  before = each(Row { ..contested, is_deleted_by_me: true }, contested.refreshed(Map()))
  var row = copy before
  row.settle(each(Choice.all), [id_column, email_column, name_column])
  expect row == before
}

test "a row that both sides have deleted has nothing to settle, whatever they changed first" {
  expect not Row { ..ann_contested("Mine"), is_deleted_by_me: true }.refreshed(Map()).can_settle([])
}
