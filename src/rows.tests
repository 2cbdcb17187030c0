import ./fixtures { ann, email_column, id_column, name_column, person }

const ann_id = 7

fn holding(values: [Value]) -> Snapshot { Map.of_pairs([(ann_id, copy values)]) }

fn ann_renamed(names: [Str]) -> Row {
  var row = Row.loaded(ann_id, ann)
  for name in names { row.set(name_column, :text(name)) }
  row
}

test "edits come to one update, which keeps someone else's change to another cell" {
  theirs = person(9, "new@x", "Ann")
  row = ann_renamed(["A", "Anna"])
  expect row.change(holding(theirs)) == Change.update(theirs, person(9, "new@x", "Anna"))
  expect row.interference(holding(theirs)).is_empty()
}

test "a cell that's typed back is no longer edited" {
  expect ann_renamed(["Anna", "Ann"]) == Row.loaded(ann_id, ann)
}

test "null can be typed" {
  var row = Row.loaded(ann_id, ann)
  row.set(email_column, :null)
  expect row.change(holding(ann)) == Change.update(ann, [:number(1), :null, :text("Ann")])
}

test "an added row is one insert, or nothing once it's deleted" {
  var row = Row.added(3, [Assignment { column: id_column, value: :number(4) }])
  row.set(name_column, :text("Di"))
  expect row.change(Map()) == Change.insert([:number(4), :null, :text("Di")])

  row.is_deleted = true
  expect row.change(Map()) is none
}

test "only a revert clears a conflict, whatever is typed after a refresh" {
  snapshot = holding(person(1, "ann@x", "Theirs"))
  var row = ann_renamed(["Mine"]).refreshed(snapshot)
  row.set(name_column, :text(each("Mine", "Ann", "Theirs")))
  expect row.interference(snapshot)
    == [:cell_changed(:number(1), name_column, :text("Ann"), :text("Theirs"))]

  row.revert()
  row.set(name_column, :text("Mine"))
  expect row.interference(snapshot).is_empty()
}

test "a delete conflicts with a change to any cell, but not with another delete" {
  row = Row { ..Row.loaded(ann_id, ann), is_deleted: true }
  snapshot = holding(person(1, "new@x", "Ann"))
  expect row.refreshed(snapshot).interference(snapshot)
    == [:cell_changed(:number(1), email_column, :text("ann@x"), :text("new@x"))]
  expect row.interference(Map()).is_empty() and row.change(Map()) is none
}

test "every changed cell of a row is reported, under the key that the row has now" {
  var row = ann_renamed(["Mine"])
  row.set(email_column, :null)
  expect row.interference(holding(person(9, "new@x", "Theirs"))) == [
    :cell_changed(:number(9), email_column, :text("ann@x"), :text("new@x")),
    :cell_changed(:number(9), name_column, :text("Ann"), :text("Theirs")),
  ]
}

test "an edit conflicts with someone else's delete" {
  expect ann_renamed(["Anna"]).refreshed(Map()).interference(Map()) == [:row_deleted(:number(1))]
}
