import random
import ./sample_sessions { any_command, random_session, two_row_session }
import ./sessions { Session, Step }

fn report_on(session: Session) -> List<Text> {
  render(session.columns, comparing.compare(session)).lines().map(line => copy line)
}

test "each kind of conflict is put into words" {
  steps = [
    "set #1 name=A",
    "set #2 name=B",
    "add",
    "add id=1",
    "other update id=1 set name=null",
    "other delete id=2",
    "save",
  ]
  expect report_on(two_row_session(steps)) == [
    `line 10: save`,
    `  old: refused, nothing written`,
    `    update id=1 set name="A"`,
    `    update id=2 set name="B"  <- no row has id=2`,
    `    insert id=null name=null`,
    `    insert id=1 name=null`,
    `  new: 4 conflicts, nothing written`,
    `    id=1: someone else changed name from "Ann" to null`,
    `    id=2: someone else deleted the row`,
    `    a row would have no key: id=null name=null`,
    `    more than one row would have id=1`,
    `left unsaved on the old side: 4 rows`,
    `left unsaved on the new side: 4 rows`,
    `final rows are the same`,
  ]
}

test "known conflicts are shown after their row's state, and duplicates aren't" {
  steps = [
    "set #1 name=A",
    "delete #2",
    "add id=3",
    "add id=3",
    "other delete id=1",
    `other update id=2 set name="Bo Li" id=3`,
    "refresh",
    "show",
  ]
  expect report_on(two_row_session(steps))[7..12] == [
    `  new:  id  name`,
    `    #1  1   "A"      (edited; theirs: deleted)`,
    `    #2  3   "Bo Li"  (deleted; theirs: id=3 name="Bo Li")`,
    `    #3  3   null     (added)`,
    `    #4  3   null     (added)`,
  ]
}

test "grids and tables that have drifted apart are shown" {
  steps = ["set #1 id=null", "delete #1", "save", "show", "revert #1", "delete #2"]
  expect report_on(two_row_session(steps)) == [
    `line 6: save`,
    `  old: refused, nothing written`,
    `    update id=1 set id=null  <- id can't be null`,
    `    delete id=null`,
    `  new: saved with 1 write`,
    `    delete id=1`,
    `line 7: show`,
    `  old:  id    name`,
    `    #1  null  "Ann"  (deleted)`,
    `    #2  2     "Bo"`,
    `  new:  id  name`,
    `    #1  2   "Bo"`,
    `line 8: #1 is id=null in the old grid, but id=2 in the new`,
    `line 9: skipped on the new side: the grid has no such row`,
    `left unsaved on the old side: 1 row`,
    `1 final row differs`,
    `  old: id=1 name="Ann"`,
    `  new: no row has id=1`,
  ]
}

// What a report should say of one side, going by the lines that `show` printed for its grid.
fn unsaved_lines(side: Str, grid: [Text]) -> List<Text> {
  match grid.count(line => ["(edited", "(added", "(deleted"].any(mark => line.contains(mark))) {
    0 => []
    1 => ["left unsaved on the {side} side: 1 row"]
    count => ["left unsaved on the {side} side: {count} rows"]
  }
}

test "wherever a session ends, the rows left unsaved are those that show marks" (seed: u32) {
  set_time_limit(120s)
  var rng = random.new(seed), steps = List<Step>()
  for at in 1..=36 {
    step = Step { line: at, command: any_command(edit rng) }
    report = report_on(random_session(steps + [step])) catch _ { continue }  // It's a mistake.
    steps.push(step)

    shown = report_on(random_session(steps + [Step { line: at + 1, command: :show }]))
    old_grid = shown.find_last_where(line => line.starts_with("  old:  id")) else panic("no grid")
    new_grid = shown.find_last_where(line => line.starts_with("  new:  id")) else panic("no grid")
    final_rows = shown.find_where(line => line.contains("final row")) else panic("no final rows")
    expect report
      == shown[..old_grid - 1]
        + unsaved_lines("old", shown[old_grid..new_grid])
        + unsaved_lines("new", shown[new_grid..final_rows])
        + shown[final_rows..]
  }
}

test "a printed write reads back the same" (key: Value, name: Value) {
  columns = sessions.parse("columns id name").columns
  write = Write.insert([key, name])
  session = sessions.parse("columns id name\nother {write_text(columns, write)}")
  expect session.steps[0].command == :other(write)
}
