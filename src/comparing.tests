import random
import ./fixtures { contents, failure_of, people_columns, table_of }
import ./old_model { OldModel }
import ./sample_sessions { any_command, few_values, random_session, starting_rows, two_row_session }
import ./sessions { Step }

fn named(id: Int, name: Str) -> List<Value> { [:number(id), :text(name)] }

test "rows that differ, or that only one table has, are reported in the order of their keys" {
  steps = [
    "set #2 name=Mine",
    "delete #1",
    "add id=3 name=Cy",
    "other update id=2 set name=Theirs",
    "save",
  ]
  expect compare(two_row_session(steps)).differences == [
    Difference { key: :number(1), old_row: none, new_row: named(1, "Ann") },
    Difference { key: :number(2), old_row: named(2, "Mine"), new_row: named(2, "Theirs") },
    Difference { key: :number(3), old_row: named(3, "Cy"), new_row: none },
  ]
}

test "edits that aren't saved reach neither table" {
  expect compare(two_row_session(["set #1 id=2", "set #2 id=1"]))
    == Comparison { events: [], old_unsaved: 2, new_unsaved: 2, differences: [] }
}

test "a step that only one side can take is skipped on the other" {
  steps = ["set #1 id=2", "delete #2", "save", "revert #2", "other insert id=1"]
  expect compare(two_row_session(steps)).events[1..] == [
    (7, :skipped(:new_side, :grid(:no_such_row))),
    (8, :skipped(:old_side, :constraint(:duplicate(0, :number(1))))),
  ]
}

test "an action on rows with different keys is pointed out" {
  steps = ["set #1 name=Anna", "other update id=1 set id=9", "refresh", "delete #1"]
  expect compare(two_row_session(steps)).events == [(7, :keys_differ(0, :number(1), :number(2)))]
}

test "settling is skipped on the old side, even where the grids' keys differ" {
  steps = ["set #1 name=Anna", "other update id=1 set id=0 name=Annie", "save"]
  expect compare(two_row_session(steps + [each("keep #1", "take #1")])).events[1..]
    == [(7, :skipped(:old_side, :cannot_settle))]
}

test "a line that neither side can carry out stops the session" {
  expect compare(two_row_session(["delete #3"])) fails ImpossibleLine {
    line: 4,
    obstacle: :grid(:no_such_row),
  }

  step = each("row 1 X", "row null X", "other delete id=7")
  expect compare(two_row_session([step])) fails ImpossibleLine { line: 4, obstacle: :constraint(_) }
}

// A line that can leave a deleted row in the grid ends with a save, so that any line may follow it.
table Line       | text: Str {
  rename         | "set #1 name=Zed"
  rename_back    | "set #1 name=Ann"
  rekey_first    | "set #1 id=7"
  rekey_second   | "set #2 id=1"
  add_row        | "add id=5 name=Eve"
  add_and_delete | "add id=0\nsort id\ndelete #1\nsave"
  replace_row    | "delete #2\nadd id=2\nsave"
  revert         | "revert #1\nsave"
  sort           | "sort name desc"
  refresh        | "refresh"
}

type Lines = List<Line> where it.size <= 8

test "with nobody else writing, whatever the old buffer can save ends the same" (lines: Lines) {
  var steps = List<Str>()
  for line in lines {
    steps.push(line.text)
    comparison = compare(two_row_session(steps + ["save"]))
    is_refused =
      comparison.events.any(((_, event)) => event is :saved(OldSave { refusal: some(_), .. }, _))
    if is_refused { return }
    expect comparison.differences.is_empty()
    expect comparison.events.all(((_, event)) => event is :saved(_, :writes(_)))
  }
}

// Runs each side by hand, with the model in place of the old buffer.
type Sides { old_table: Table, model: OldModel, new_table: Table, buffer: Buffer }

// Returns none if neither side can carry out the command.
fn Sides.events_of(edit self, command: Command) -> List<Event>? {
  var events = List<Event>(), obstacles: [Obstacle?; 2] = [none, none]
  match command {
    :action(action) => {
      if action is :set(at, _) | :delete(at) | :revert(at) {
        keys = [@model.shown(), @buffer.shown()].filter_map(
          grid => grid.get(at).map(row => copy row.values[key_column])
        )
        if keys is [old_key, new_key] and old_key != new_key {
          events.push(:keys_differ(at, old_key, new_key))
        }
      }

      snapshot = snapshot_of(@new_table.rows())
      @model.perform(action, @old_table) catch e { obstacles[0] = Obstacle.grid(e) }
      @buffer.perform(action, () => snapshot) catch e { obstacles[1] = Obstacle.grid(e) }
    }
    :settle(settlement) => {
      obstacles[0] = Obstacle.cannot_settle
      @buffer.settle(settlement) catch e { obstacles[1] = Obstacle.grid(e) }
    }
    :other(write) => {
      @old_table.apply([write]) catch e { obstacles[0] = Obstacle.constraint(e.violation) }
      @new_table.apply([write]) catch e { obstacles[1] = Obstacle.constraint(e.violation) }
    }
    :save => {
      writes = @model.pending()
      refusal = failure_of(() => @model.save(edit @old_table))
      events.push(:saved(OldSave { writes, refusal }, saving.save(edit @buffer, edit @new_table)))
    }
    :show => events.push(:shown(@model.shown(), @buffer.shown()))
  }

  if obstacles.all(obstacle => obstacle is not none) { return none }
  for side in Side.all {
    if obstacles[Int(side)] is some(obstacle) { events.push(:skipped(side, obstacle)) }
  }

  events
}

fn Sides.differences(self) -> List<Difference> {
  (old_rows, new_rows) = (contents(@old_table), contents(@new_table))
  few_values
    .map(key => Difference {
      key,
      old_row: old_rows.first_where(row => row[key_column] == key),
      new_row: new_rows.first_where(row => row[key_column] == key),
    })
    .filter(pair => pair.old_row != pair.new_row)
}

test "a random session's comparison has just what its two sides did" (seed: u32) {
  set_time_limit(120s)
  old_table = table_of(starting_rows)
  new_table = table_of(starting_rows)
  model = OldModel.open(old_table)
  buffer = Buffer.open(people_columns, snapshot_of(new_table.rows()))
  var sides = Sides { old_table, model, new_table, buffer }, rng = random.new(seed)
  var steps = List<Step>(), events = List<(Int, Event)>()
  for line in 1..=60 {
    command = any_command(edit rng)
    happened = sides.events_of(command) else continue
    steps.push(Step { line, command })
    for event in happened { events.push((line, event)) }
  }

  expect compare(random_session(steps)) == Comparison {
    events,
    old_unsaved: sides.model.shown().count(row => row.state is not :unchanged),
    new_unsaved: sides.buffer.shown().count(row => row.state is not :unchanged),
    differences: sides.differences(),
  }
}
