import ./fixtures {
  add, ann, bo, buffer_after, contents, cy, email_column, id_column, name_column, person, set,
  table_of, update,
}
import ./grids { Action, Settlement }

test "a row that's added and then deleted produces no write, even with a key that's taken" {
  var people = table_of([ann])
  var buffer = buffer_after([add(each(ann, bo)), set(1, name_column, :null), :delete(1)], people)
  expect save(edit buffer, edit people) == :writes([])
  expect buffer.rows.size == 1
}

test "a second save has nothing left to write" {
  var people = table_of([ann, bo])
  var buffer = buffer_after([set(0, id_column, :number(2)), :delete(1), add(cy)], people)
  expect save(edit buffer, edit people)
    == :writes([:delete(:number(2)), update(1, id_column, :number(2)), :insert(cy)])
  expect save(edit buffer, edit people) == :writes([])
}

test "of two users who edit one cell, the second gets a conflict and writes nothing" {
  var people = table_of([ann, bo])
  var first = buffer_after([set(0, name_column, :text("First"))], people)
  typed = Value.text(each("Second", "First"))
  var second = buffer_after([set(0, name_column, typed), :delete(1), add(cy)], people)
  expect save(edit first, edit people) is :writes(_)
  expect save(edit second, edit people) == :conflicts([
    :interference(:cell_changed(:number(1), name_column, :text("Ann"), :text("First"))),
  ])
  expect contents(people) == [person(1, "ann@x", "First"), bo]
}

test "of two users who each keep their value over a third's, the second gets a new conflict" {
  var people = table_of([ann])
  var first = buffer_after([set(0, name_column, :text("First"))], people)
  var second = buffer_after([each(set(0, name_column, :text("Second")), :delete(0))], people)
  people.apply([update(1, name_column, :text("Third"))])
  expect save(edit first, edit people) is :conflicts(_)
  expect save(edit second, edit people) is :conflicts(_)

  keep_all = Settlement { choice: :mine, position: none }
  first.settle(keep_all)
  expect save(edit first, edit people) == :writes([update(1, name_column, :text("First"))])
  second.settle(keep_all)
  expect save(edit second, edit people) == :conflicts([
    :interference(:cell_changed(:number(1), name_column, :text("Third"), :text("First"))),
  ])

  second.settle(keep_all)
  expect save(edit second, edit people) is :writes([_])
}

test "two users who edit different cells of one row both save, even if one changes its key" {
  var people = table_of([ann])
  var first = buffer_after([set(0, id_column, :number(9))], people)
  var second = buffer_after([set(0, name_column, :text("Anna"))], people)
  expect save(edit first, edit people) is :writes(_)
  expect save(edit second, edit people) == :writes([update(9, name_column, :text("Anna"))])
}

test "an edit doesn't pass to an identical row that replaced its own" {
  var people = table_of([ann])
  var buffer = buffer_after([set(0, name_column, :text("Anna"))], people)
  people.apply([:delete(:number(1)), :insert(ann)])
  expect save(edit buffer, edit people) == :conflicts([:interference(:row_deleted(:number(1)))])
}

test "a save with conflicts reads the edited and deleted rows again, and no others" {
  di = person(4, "di@x", "Di")
  var people = table_of([ann, bo, cy, di])

  // The conflict is with someone else, or else just a duplicate.
  email = each("new@x", "di@x")
  var buffer = buffer_after([set(0, email_column, :text(email)), :delete(1)], people)
  their_bo = if email == "new@x" { person(2, "bo@x", "Bob") } else { bo }
  people.apply([
    update(1, id_column, :number(9)),
    update(2, name_column, their_bo[name_column]),
    :delete(:number(3)),
    update(4, name_column, :text("Diana")),
    :insert(person(5, "eve@x", "Eve")),
  ])
  expect save(edit buffer, edit people) is :conflicts([_])
  expect buffer.shown().map(row => row.values) == [person(9, email, "Ann"), their_bo, cy, di]
}

test "a cell that's typed back after a save has reported it stays in conflict" {
  var people = table_of([ann])
  var buffer = buffer_after([set(0, name_column, :text("Anna"))], people)
  people.apply([each(update(1, name_column, :text("Annie")), :delete(:number(1)))])
  reported = save(edit buffer, edit people)
  buffer.perform(set(0, name_column, :text("Ann")), () => snapshot_of(people.rows()))
  expect reported is :conflicts(_) and save(edit buffer, edit people) == reported
}

test "typing a cell back doesn't hide that a refresh found its row deleted" {
  var people = table_of([ann, bo])
  var buffer = buffer_after([set(0, name_column, :text("Anna")), :delete(1)], people)
  people.apply([:delete(:number(1))])
  for action in [Action.refresh, set(0, name_column, :text("Ann"))] {
    buffer.perform(action, () => snapshot_of(people.rows()))
  }

  expect save(edit buffer, edit people) == :conflicts([:interference(:row_deleted(:number(1)))])
  expect contents(people) == [bo]
}

test "each duplicate and null key is reported once, including a clash with a row not yet seen" {
  var people = table_of([ann])
  actions = [set(0, email_column, :text("bo@x")), add(cy), add(cy), add(cy), :add([])]
  var buffer = buffer_after(actions, people)
  people.apply([:insert(bo)])
  expect save(edit buffer, edit people) == :conflicts([
    :duplicate(Slot { column: email_column, value: :text("bo@x") }),
    :duplicate(Slot { column: id_column, value: :number(3) }),
    :duplicate(Slot { column: email_column, value: :text("cy@x") }),
    :null_key([:null, :null, :null]),
  ])
}

test "two rows swap emails while a third has, or is about to have, the first temporary value" {
  tilde = person(3, "~1", "Cy")
  cases: List<(List<List<Value>>, Action)> = [
    ([ann, bo, tilde], :refresh),
    ([ann, bo, cy], set(2, email_column, :text("~1"))),
    ([ann, bo], add(tilde)),
  ]
  (start, third) = each(cases)
  var people = table_of(start)
  actions = [set(0, email_column, :text("bo@x")), set(1, email_column, :text("ann@x")), third]
  var buffer = buffer_after(actions, people)
  expect save(edit buffer, edit people) is :writes(writes)
    and writes[0] == update(1, email_column, :text("~2"))
  expect contents(people) == [person(1, "bo@x", "Ann"), person(2, "ann@x", "Bo"), tilde]
}
