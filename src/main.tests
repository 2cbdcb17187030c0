// These tests run the real main, and the real Go code, with a fake disk.
import system { FakeDisk, FakeEnv, FakeLog, FakeStdout }

const examples = embed "../examples/"

fn disk_with_examples() -> FakeDisk {
  var disk = FakeDisk.new()
  for (name, bytes) in examples { disk.files[name] = bytes }
  disk
}

with Env = FakeEnv.new(),
  Fs, Disk, FileInfo, FileControl = disk_with_examples(),
  Log = FakeLog.new(),
  Stdout, Console = FakeStdout.new()

fn expected_report(name: Str) -> Text { Fs.files["{name}.out"].utf8_lossy() }

// A session or a report that lacks its partner is named too, so that its test fails.
fn example_names() -> List<Text> {
  Set.of(examples.map(((file, _)) => copy file.cut_last('.').0)).keys()
}

test "each example prints the report that's beside it" {
  name = each(example_names())
  report = expected_report(name)
  is_same = report.ends_with("final rows are the same\n")
  Env.arguments = ["{name}.session"]
  expect main() == (if is_same { exit_same } else { exit_different }) and Stdout.out == report
}

test "several sessions get headings, and one that can't be read doesn't stop the rest" {
  Env.arguments = ["swap.session", "missing", "combine.session"]
  expect main() == exit_trouble
  expect Stdout.out
    == "== swap.session\n{expected_report("swap")}== combine.session\n{expected_report("combine")}"
  expect Log.lines == ["pending-edits: missing: no such file or folder"]
}

test "a session with a mistake doesn't stop the rest either" {
  Fs.files["a"] = copy "columns id name\nrow 1 Ann\nset #1 name=Anna\nsave\n".bytes
  Fs.files["bad"] = copy "columns id\nrow 1\nrow 1\n".bytes
  Fs.files["b"] = copy "columns id\r\nadd\r\nset #1 id=1\r\nsave\r\n".bytes
  Env.arguments = ["a", "bad", "b"]
  expect main() == exit_trouble
  expect Log.lines == ["pending-edits: bad: line 3: another row has id=1"]
  expect Stdout.out == """
    == a
    line 4: save
      old: saved with 1 write
        update id=1 set name="Anna"
      new: saved with 1 write
        update id=1 set name="Anna"
    final rows are the same
    == b
    line 4: save
      old: refused, nothing written
        insert id=null  <- id can't be null
        update id=null set id=1
      new: saved with 1 write
        insert id=1
    left unsaved on the old side: 1 row
    1 final row differs
      old: no row has id=1
      new: id=1

    """
}

pub fn complaint_about(session: [u8]) -> Text {
  Fs.files["bad"] = session
  Env.arguments = ["bad"]
  expect main() == exit_trouble and Stdout.out == ""
  Log.lines.last() else ""
}

test "a mistake in a session is reported with its line, in place of the report" {
  expect complaint_about([0xff]) == "pending-edits: bad: it isn't UTF-8"
  expect complaint_about("columns id\nsort")
    == "pending-edits: bad: line 2: expected a column's name"
  expect complaint_about("columns id\nrow 1\nrow 1")
    == "pending-edits: bad: line 3: another row has id=1"
  expect complaint_about("columns id\nsave\nadd\ndelete #1\ndelete #1")
    == "pending-edits: bad: line 5: that row is deleted"
}

test "settling a conflict that the grid hasn't read, or a missing row, is a mistake" {
  start = "columns id stock\nrow 1 10\nset #1 stock=9\nother update id=1 set stock=8\n"
  expect complaint_about("{start}keep #1\nsave\n")
    == "pending-edits: bad: line 5: there's no conflict to settle"
  expect complaint_about("{start}save\ntake #2\n")
    == "pending-edits: bad: line 6: the grid has no such row"
}

test "a row's number has no sign or leading zero" {
  row = each("#+1", "#01", "#x")
  expect complaint_about("columns id zip\nrow 1 \"01234\"\nset {row} zip=5\nsave\n")
    == "pending-edits: bad: line 3: expected a row of the grid, such as #1"
}
