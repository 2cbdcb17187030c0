// These tests run the real main, and the real Go code, with a fake disk.
import system { FakeDisk, FakeEnv, FakeLog, FakeStdout }

const examples = embed "../examples/"

fn disk_with_examples() -> FakeDisk {
  var disk = FakeDisk.new()
  for (name, bytes) in examples { disk.files[name] = bytes }
  disk
}

with Env = FakeEnv.new(),
  Fs, Disk, FileInfo, FileControl = disk_with_examples(),
  Log = FakeLog.new(),
  Stdout, Console = FakeStdout.new()

fn expected_report(name: Str) -> Text { Fs.files["{name}.out"].utf8_lossy() }

test "each example prints the report that's beside it" {
  (name, exit_code) = each(
    ("combine", exit_same),
    ("conflict", exit_different),
    ("follow", exit_different),
    ("swap", exit_different),
    ("settle-cells", exit_different),
    ("keep-again", exit_same),
    ("settle-rows", exit_different),
    ("settle-all", exit_different),
    ("keep-duplicate", exit_same),
    ("typed-back", exit_same),
    ("reread", exit_different),
    ("swap-ids", exit_different),
    ("reorder", exit_different),
    ("swap-pairs", exit_different),
    ("swap-columns", exit_same),
    ("swap-text", exit_different),
    ("swap-unseen", exit_different),
    ("swap-negative", exit_different),
    ("unsaved", exit_same),
    ("unsaved-marks", exit_different),
    ("values", exit_same),
  )
  Env.arguments = ["{name}.session"]
  expect main() == exit_code and Stdout.out == expected_report(name)
}

test "several sessions get headings, and one that can't be read doesn't stop the rest" {
  Env.arguments = ["swap.session", "missing", "combine.session"]
  expect main() == exit_trouble
  expect Stdout.out
    == "== swap.session\n{expected_report("swap")}== combine.session\n{expected_report("combine")}"
  expect Log.lines == ["pending-edits: missing: no such file or folder"]
}

fn complaint_about(session: [u8]) -> Text {
  Fs.files["bad"] = session
  Env.arguments = ["bad"]
  expect main() == exit_trouble and Stdout.out == ""
  Log.lines.last() else ""
}

test "a mistake in a session is reported with its line, in place of the report" {
  expect complaint_about([0xff]) == "pending-edits: bad: it isn't UTF-8"
  expect complaint_about("columns id\nsort")
    == "pending-edits: bad: line 2: expected a column's name"
  expect complaint_about("columns id\nrow 1\nrow 1")
    == "pending-edits: bad: line 3: another row has id=1"
  expect complaint_about("columns id\nsave\nadd\ndelete #1\ndelete #1")
    == "pending-edits: bad: line 5: that row is deleted"
}

test "settling a conflict that the grid hasn't read, or a missing row, is a mistake" {
  start = "columns id stock\nrow 1 10\nset #1 stock=9\nother update id=1 set stock=8\n"
  expect complaint_about("{start}keep #1\nsave\n")
    == "pending-edits: bad: line 5: there's no conflict to settle"
  expect complaint_about("{start}save\ntake #2\n")
    == "pending-edits: bad: line 6: the grid has no such row"
}

test "a number's leading zeros aren't dropped" {
  expect complaint_about("columns id zip\nrow 1 \"01234\"\nset #1 zip=02134\nsave\n")
    == `pending-edits: bad: line 3: 02134 isn't how a number is written, so write 2134, or "02134" for text`
}

test "a row's number has no sign or leading zero" {
  row = each("#+1", "#01", "#x")
  expect complaint_about("columns id zip\nrow 1 \"01234\"\nset {row} zip=5\nsave\n")
    == "pending-edits: bad: line 3: expected a row of the grid, such as #1"
}

test "SQL's habits don't turn into text" {
  (session, complaint) = each(
    (
      "columns id stock price\nrow 1 10 300\nother update id=1 set stock=8, price=310\nrefresh\nshow\n",
      `line 3: 8, ends with a comma, so leave that out, or write "8," for text`,
    ),
    (
      "columns id email\nrow 1 ann@example.com\nset #1 email=NULL\nsave\n",
      `line 3: NULL has capitals, so write null, or "NULL" for text`,
    ),
    (
      "columns id first last\nrow 1 'Ann Lee'\nshow\n",
      "line 2: 'Ann begins with a single quote, so put the text in double quotes",
    ),
    ("columns id, name\n", "line 1: id, ends with a comma, so leave that out of the column's name"),
  )
  expect complaint_about(session) == "pending-edits: bad: {complaint}"
}
