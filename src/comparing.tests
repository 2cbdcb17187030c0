import ./fixtures { ann, bo, cy, person }

fn compare_steps(steps: [Str]) -> Comparison {
  header = "columns id email name\nrow 1 ann@x Ann\nrow 2 bo@x Bo\n"
  compare(sessions.parse(header + steps.join("\n")))
}

test "rows that differ, or that only one table has, are reported in the order of their keys" {
  steps = [
    "set #2 name=Mine",
    "delete #1",
    "add id=3 email=cy@x name=Cy",
    "other update id=2 set name=Theirs",
    "save",
  ]
  expect compare_steps(steps).differences == [
    Difference { key: :number(1), old_row: none, new_row: ann },
    Difference {
      key: :number(2),
      old_row: person(2, "bo@x", "Mine"),
      new_row: person(2, "bo@x", "Theirs"),
    },
    Difference { key: :number(3), old_row: cy, new_row: none },
  ]
}

test "edits that aren't saved reach neither table" {
  expect compare_steps(["set #1 id=2", "set #2 id=1"]) == Comparison { events: [], differences: [] }
}

test "a step that only one side can take is skipped on the other" {
  steps = ["set #1 id=2", "delete #2", "save", "revert #2", "other insert id=1"]
  expect compare_steps(steps).events[1..] == [
    (7, :skipped(:new_side, :grid(:no_such_row))),
    (8, :skipped(:old_side, :constraint(:duplicate(0, :number(1))))),
  ]
}

test "an action on rows with different keys is pointed out" {
  steps = ["set #1 name=Anna", "other update id=1 set id=9", "refresh", "delete #1"]
  expect compare_steps(steps).events == [(7, :keys_differ(0, :number(1), :number(2)))]
}

test "a line that neither side can carry out stops the session" {
  expect compare_steps(["delete #3"]) fails ImpossibleLine {
    line: 4,
    obstacle: :grid(:no_such_row),
  }

  expect compare_steps([
    each("row 1 x X", "row null x X", "other delete id=7"),
  ]) fails ImpossibleLine { line: 4, obstacle: :constraint(_) }
}

// A line that can leave a deleted row in the grid ends with a save, so that any line may follow it.
table Line       | text: Str {
  rename         | "set #1 name=Zed"
  rename_back    | "set #1 name=Ann"
  rekey_first    | "set #1 id=7"
  rekey_second   | "set #2 id=1"
  add_row        | "add id=5 name=Eve"
  add_and_delete | "add id=0\nsort id\ndelete #1\nsave"
  replace_row    | "delete #2\nadd id=2\nsave"
  revert         | "revert #1\nsave"
  sort           | "sort name desc"
  refresh        | "refresh"
}

type Lines = List<Line> where it.size <= 8

test "with nobody else writing, whatever the old buffer can save ends the same" (lines: Lines) {
  var steps = List<Str>()
  for line in lines {
    steps.push(line.text)
    comparison = compare_steps(steps + ["save"])
    is_refused =
      comparison.events.any(((_, event)) => event is :saved(OldSave { refusal: some(_), .. }, _))
    if is_refused { return }
    expect comparison.differences.is_empty()
    expect comparison.events.all(((_, event)) => event is :saved(_, :writes(_)))
  }
}
