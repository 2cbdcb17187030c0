import ./fixtures { ann, id_column, name_column, people_columns, set, update }

const sample = """
  -- Every kind of line.
  columns id email name
  unique email
  row 1 ann@x "Ann"  -- Quotes are optional here.

  set #1 name = "A -- \\"B\\""
  add
  delete #2
  revert #1
  sort name desc
  refresh
  keep #2 name id
  take all
  other insert name=Bo id=-2
  other update id=1 set name=null
  other delete id="1"
  show
  save
  """

test "every kind of line is read" {
  session = parse(each(sample, "\u{feff}" + sample.replace("\n", "\r\n")))
  expect session.columns == people_columns
  expect session.rows == [StartingRow { line: 4, values: ann }]
  expect session.steps[0].line == 6
  expect session.steps.map(step => step.command) == [
    :action(set(0, name_column, :text(`A -- "B"`))),
    :action(:add([])),
    :action(:delete(1)),
    :action(:revert(0)),
    :action(:sort(Sorting { column: name_column, is_descending: true })),
    :action(:refresh),
    :settle(Settlement { choice: :mine, position: 1, columns: [name_column, id_column] }),
    :settle(Settlement { choice: :theirs, position: none }),
    :other(:insert([:number(-2), :null, :text("Bo")])),
    :other(update(1, name_column, :null)),
    :other(:delete(:text("1"))),
    :show,
    :save,
  ]
}

expect parse(each("", "save")) fails Mistake { line: 1, .. }

expect parse(each("columns", "columns a a", "columns a=b", "columns \x1b")) fails Mistake {
  line: 1,
  ..,
}

pub fn mistake_in(lines: Str) -> Text {
  _ = parse("columns id name\n{lines}") catch e { return "{e.line}: {e.message}" }
  "none"
}

test mistake_in {
  "columns id"                 => "2: a session has only one table"
  "save\nrow 1 Ann"            => "3: row has to come before the first step"
  "unique"                     => "2: expected a column's name"
  "row 1"                      => "2: expected 2 values, but found 1"
  "commit"                     => `2: "commit" isn't a step`
  "save now"                   => "2: expected the end of the line"
  "delete 1"                   => "2: expected a row of the grid, such as #1"
  "delete #0"                  => "2: expected a row of the grid, such as #1"
  "set #1 age=3"               => `2: there's no column "age"`
  "set #1 name"                => "2: expected = after name"
  "set #1 name="               => "2: expected a value"
  "add name= id=1"             => "2: expected a column's name"
  "add id=1 id=2"              => "2: id is named twice"
  "add id=1 id="               => "2: expected a value"
  "other update id=1 set id=2" => "none"
  "unique name name"           => "none"
  "sort id down"               => "2: expected asc or desc"
  "keep"                       => "2: expected a row of the grid, such as #1, or all"
  "take name"                  => "2: expected a row of the grid, such as #1, or all"
  "keep #0"                    => "2: expected a row of the grid, such as #1, or all"
  "take #1 age"                => `2: there's no column "age"`
  "keep all name id name"      => "2: name is named twice"
  "keep #1 name=Ann"           => "2: expected a column's name"
  "other save"                 => "2: expected insert, update or delete"
  "other delete name=Ann"      => "2: expected the key, which is id"
  "other update id=1 set"      => "2: expected set COLUMN=VALUE"
}

expect parse("columns id name;") fails Mistake { line: 1, .. }
expect parse("columns NULL 'a 007 a,b").columns.size == 4

test "in every step that names a row, a loose number is the same mistake as no number" {
  line = each("set ? name=Ann", "delete ?", "revert ?", "keep ?", "take ? name")
  expect mistake_in(line.replace("?", "#10")) == "none"
  expect mistake_in(line.replace("?", "#x")) != "none"
  expect mistake_in(line.replace("?", each("#+1", "#01", "#+01", "#010", "#-1")))
    == mistake_in(line.replace("?", "#x"))
}

test "a column named all can be settled" {
  expect parse("columns id all\nkeep all all").steps[0].command
    == :settle(Settlement { choice: :mine, position: none, columns: [1] })
}

test "a comment that touches a word isn't taken for data" {
  message = "put a space before a comment, or quote text that has --"
  expect mistake_in(each("set #1 name=8--sold", "row 1 null--unknown")) == "2: {message}"
  expect parse("columns id name-- the people") fails Mistake { line: 1, .. }
}

test "a comment never changes what a session says" (remark: Text) {
  var lines = sample.lines().map(line => copy line)
  at = each(0..lines.size)
  gap = each("", " ", "\t")
  lines[at] += "{gap}--{remark.replace("\n", "").replace("\r", "")}"
  session = parse(lines.join("\n")) catch e {
    expect gap == "" and e.line == at + 1
    return
  }

  expect session == parse(sample)
}

test "a comma or a semicolon after any word never changes what a session says" {
  // Inside quoted text, either would just be part of it.
  plain = sample.replace(`"A -- \"B\""`, "Anna")
  var lines = plain.lines().map(line => copy line)
  at = each(0..lines.size)
  var words = lines[at].split(' ').map(word => copy word)
  words[each(0..words.size)] += each(",", ";", " ,", " ;")
  lines[at] = words.join(" ")
  session = parse(lines.join("\n")) catch e {
    expect e.line == at + 1
    return
  }

  expect session == parse(plain)
}

test "a stray CR neither turns a number into text nor hides steps in a comment" {
  expect mistake_in(each("add id=2\r\r\n", "-- Add one.\radd id=2\rsave\r"))
    == "2: a line has to end with LF or CR LF, and have no other CR"
}

test "the way that a line ends never changes what a session says" {
  // The space keeps a CR from pairing with the LF of a blank line below it.
  var lines = sample.lines().map(line => " {line}\n")
  at = each(0..lines.size)
  ending = each("\r\n", " \t\r\n", "\r", "\r\r\n", "\r \n", " -- A remark.\r")
  lines[at] = lines[at].replace("\n", ending)
  session = parse(lines.join("")) catch e {
    expect ending.trim_suffix("\r\n").has('\r') and e.line == at + 1
    return
  }

  expect session == parse(sample)
}

test "a damaged session is read or refused, without a panic" (position: u16, new_byte: u8?) {
  var bytes = copy sample.bytes
  index = Int(position) % bytes.size
  if new_byte is some(byte) { bytes[index] = byte } else { bytes.truncate(index) }
  _ = parse(bytes.utf8_lossy()) catch e { expect e.line >= 1 }
}
