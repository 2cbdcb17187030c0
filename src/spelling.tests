// The rules on how a value is spelled, tried through the sessions that give one.
import system { FakeDisk, FakeEnv, FakeLog, FakeStdout }
import ./main { complaint_about }
import ./sessions { mistake_in }

with Env = FakeEnv.new(),
  Fs, Disk, FileInfo, FileControl = FakeDisk.new(),
  Log = FakeLog.new(),
  Stdout, Console = FakeStdout.new()

expect quote("é\x1b\u{9b}\u{202e}") == `"é\u001b\u009b\u202e"`
expect quote("\u{10fe80}") == `"\udbff\ude80"`

expect sql_habit("null") is none

fn mistake_in_row(values: Str) -> Text { mistake_in("row {values}") }

test mistake_in_row {
  "9223372036854775808 Ann" => "2: 9223372036854775808 doesn't fit in 64 bits, so quote it as text"
  "09223372036854775808 Bo" => "2: 09223372036854775808 doesn't fit in 64 bits, so quote it as text"
  "-9223372036854775808 -"  => "none"
  `1 "Ann\"`                => "2: quoted text has to be a JSON string"
  `1 "\ud83d"`              => "2: quoted text has half of a surrogate pair"
  `1 "\ude00\ud83d"`        => "2: quoted text has half of a surrogate pair"
  `1 "\\ud83d\ud83d\ude00"` => "none"
  "1 Ann;"                  => `2: Ann; ends with a semicolon, so leave that out, or write "Ann;" for text`
  `"1", "Ann"`              => `2: , ends with a comma, so leave that out, or write "," for text`
  `1 a\b,`                  => `2: a\b, ends with a comma, so leave that out, or write "a\\b," for text`
  "'Ann', 1"                => "2: 'Ann', begins with a single quote, so put the text in double quotes"
  "1 nulL"                  => `2: nulL has capitals, so write null, or "nulL" for text`
}

test "a number has only one spelling" {
  (word, number) = each(("02134", 2134), ("00", 0), ("-007", -7), ("-0", 0))
  expect mistake_in_row("1 {word}")
    == "2: {word} isn't how a number is written, so write {number}, or \"{word}\" for text"
}

test "a word that only looks like a number is text" {
  word = each("0.5", "0123abc", "+1555", "-", "-0.0")
  expect sessions.parse("columns id\nrow {word}").rows[0].values == [:text(word)]
}

test "a word that only looks like SQL is text" {
  word = each("O'Neil", "1,000", "Nullable", "a;b", ",a", "dogs'", "NUL")
  expect sessions.parse("columns id\nrow {word}").rows[0].values == [:text(word)]
}

test "a number's leading zeros aren't dropped" {
  expect complaint_about("columns id zip\nrow 1 \"01234\"\nset #1 zip=02134\nsave\n")
    == `pending-edits: bad: line 3: 02134 isn't how a number is written, so write 2134, or "02134" for text`
}

test "SQL's habits don't turn into text" {
  (session, complaint) = each(
    (
      "columns id stock price\nrow 1 10 300\nother update id=1 set stock=8, price=310\nrefresh\nshow\n",
      `line 3: 8, ends with a comma, so leave that out, or write "8," for text`,
    ),
    (
      "columns id email\nrow 1 ann@example.com\nset #1 email=NULL\nsave\n",
      `line 3: NULL has capitals, so write null, or "NULL" for text`,
    ),
    (
      "columns id first last\nrow 1 'Ann Lee'\nshow\n",
      "line 2: 'Ann begins with a single quote, so put the text in double quotes",
    ),
    ("columns id, name\n", "line 1: id, ends with a comma, so leave that out of the column's name"),
  )
  expect complaint_about(session) == "pending-edits: bad: {complaint}"
}

// Every word of at most `length` of these characters.
fn words_of(characters: Str, length: Size) -> List<Text> {
  if length == 0 { return [""] }
  shorter = words_of(characters, length - 1)
  [""] + characters.char_list().flat_map(first => shorter.map(rest => "{first}{rest}"))
}

// The value that a session's last line gives in place of the ?, or none if that's a mistake.
fn value_given(line: Str, word: Str) -> Value? {
  session = sessions.parse("columns id\n" + line.replace("?", word)) catch _ { return none }
  step = session.steps.last() else return session.rows[0].values[0]
  match step.command {
    :action(:set(_, cell) | :add([cell])) => cell.value
    :other(:update(:null, [cell])) => cell.value
    :other(:insert([value]) | :update(value, _) | :delete(value)) => value
    else => panic("the line has no value")
  }
}

const lines_with_a_value: List<Text> = [
  "row ?",
  "set #1 id=?",
  "add id=?",
  "other insert id=?",
  "other update id=? set id=null",
  "other update id=null set id=?",
  "other delete id=?",
]

test "wherever a bare word is accepted, it's printed as it was typed" {
  line = each(lines_with_a_value)
  for word in words_of("017-+.e", 4) {
    value = value_given(line, word) else continue
    expect [word, "\"{word}\""].has(value_text(value))
  }
}

test "wherever a value is given, what a report prints reads back the same" (value: Value) {
  for line in lines_with_a_value { expect value_given(line, value_text(value)) == value }
}

test "a word that's refused when it's bare can be given in double quotes" {
  line = each(lines_with_a_value)
  for word in words_of("01-,;'", 3) + sql_literals(:null) {
    expect value_given(line, "\"{word}\"") == Value.text(word)
  }
}

// The ways that SQL has of writing a value.
fn sql_literals(value: Value) -> List<Text> {
  match value {
    :null => words_of("nNuUlL", 4).filter(word => word.lower_ascii() == "null")
    :number(number) => ["{number}"]
    :text(text) => ["'{text.replace("'", "''")}'"]
  }
}

test "a value that's written as in SQL is never taken for another" (value: Value) {
  for line in lines_with_a_value {
    for literal in sql_literals(value) {
      for ending in ["", ",", ";"] {
        if value_given(line, literal + ending) is some(given) { expect given == value }
      }
    }
  }
}
