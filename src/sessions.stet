// Reads a session file, which has a table and then the steps to run. README.md gives the format.
import json
import scan { Scanner }
import ./grids { Action, Choice, Position, Settlement, Sorting }
import ./spelling { read_bare, read_quoted, separator_ending }
import ./tables { Assignment, Column, Columns, Value, Write, key_column }

pub type Command = action(Action) | settle(Settlement) | other(Write) | save | show

pub data Step { line: Int, command: Command }
pub data StartingRow { line: Int, values: List<Value> }
pub data Session { columns: Columns, rows: List<StartingRow>, steps: List<Step> }

pub data Mistake { line: Int, message: Text }

pub fn parse(text: Str) -> Session {
  var draft = Draft {}
  for index, line in text.trim_prefix("\u{feff}").lines() {
    var reader = LineReader {
      line: index + 1,
      scanner: scan.new(line, scan.Comments { line: comment_mark }),
    }

    if line.has('\r') {
      fail reader.mistake("a line has to end with LF or CR LF, and have no other CR")
    }

    if reader.has_more() { draft.read(edit reader) }
    if reader.has_more() { fail reader.mistake("expected the end of the line") }
  }

  columns = Columns.of(draft.columns) else fail Mistake { line: 1, message: columns_come_first }
  Session { columns, rows: draft.rows, steps: draft.steps }
}

const comment_mark = "--"
const columns_come_first = "a session begins with its columns, as in: columns id name"

type Draft { columns: List<Column> = [], rows: List<StartingRow> = [], steps: List<Step> = [] }

fn Draft.read(edit self, edit reader: LineReader) {
  word = reader.word()
  if @columns.is_empty() and word != "columns" { fail reader.mistake(columns_come_first) }
  match word {
    "columns" if not @columns.is_empty() => fail reader.mistake("a session has only one table")
    "unique" | "row" if not @steps.is_empty() =>
      fail reader.mistake("{word} has to come before the first step")
    "columns" => @columns = reader.new_columns()
    "unique" => loop {
      column = reader.column(@columns)
      @columns[column].is_unique = true
      if not reader.has_more() { break }
    }
    "row" => @rows.push(StartingRow { line: reader.line, values: reader.row(@columns.size) })
    else => @steps.push(Step { line: reader.line, command: reader.command(word, @columns) })
  }
}

type LineReader { line: Int, scanner: Scanner }

const word_ends = ascii_set(" \t=\"")

fn LineReader.mistake(self, take message: Text) -> Mistake { Mistake { line: @line, message } }

// Skips spaces and any comment.
fn LineReader.has_more(edit self) -> Bool { @scanner.skip_to_token() is not none }

// In a--b, the dashes could begin a comment or be part of the text, so neither is guessed.
fn LineReader.word(edit self) -> Text {
  if not @has_more() { return "" }
  word = @scanner.eat_until_one_of(word_ends)
  if word.contains(comment_mark) {
    fail @mistake("put a space before a comment, or quote text that has {comment_mark}")
  }

  word
}

// A list can name each column only once. `is_same` says whether an earlier item names this one.
fn LineReader.refuse_repeat<T>(self, name: Str, earlier: [T], is_same: fn(T) -> Bool) {
  if earlier.any(is_same) { fail @mistake("{name} is named twice") }
}

fn LineReader.command(edit self, word: Str, columns: [Column]) -> Command {
  match word {
    "set" => :action(:set(@position(), @assignment(columns)))
    "add" => :action(:add(@assignments(columns)))
    "delete" => :action(:delete(@position()))
    "revert" => :action(:revert(@position()))
    "sort" => :action(:sort(@sorting(columns)))
    "refresh" => :action(:refresh)
    "keep" => :settle(@settlement(:mine, columns))
    "take" => :settle(@settlement(:theirs, columns))
    "other" => :other(@write(columns))
    "save" => :save
    "show" => :show
    else => fail @mistake("{json.quote(word)} isn't a step")
  }
}

fn LineReader.settlement(edit self, choice: Choice, columns: [Column]) -> Settlement {
  word = @word()
  position = parse_position(word)
  if position is none and word != "all" {
    fail @mistake("expected a row of the grid, such as #1, or all")
  }

  var named = List<Size>()
  while @has_more() {
    column = @column(columns)
    @refuse_repeat(columns[column].name, named, earlier => earlier == column)
    named.push(column)
  }

  Settlement { choice, position, columns: named }
}

fn LineReader.write(edit self, columns: [Column]) -> Write {
  match @word() {
    "insert" => {
      var values = List.filled(columns.size, Value.null)
      for assignment in @assignments(columns) { values[assignment.column] = assignment.value }
      :insert(values)
    }
    "update" => {
      key = @key(columns)
      if @word() != "set" or not @has_more() { fail @mistake("expected set COLUMN=VALUE") }
      :update(key, @assignments(columns))
    }
    "delete" => :delete(@key(columns))
    else => fail @mistake("expected insert, update or delete")
  }
}

fn LineReader.new_columns(edit self) -> List<Column> {
  var columns = List<Column>()
  while columns.is_empty() or @has_more() {
    name = @word()
    if name.is_empty() or name.chars.any(char => char.is_unsafe_to_print()) {
      fail @mistake("expected a column's name")
    }

    if separator_ending(name) is some(separator) {
      fail @mistake("{name} ends with {separator}, so leave that out of the column's name")
    }

    @refuse_repeat(name, columns, earlier => earlier.name == name)
    columns.push(Column { name, is_unique: columns.size == key_column })
  }

  columns
}

fn LineReader.column(edit self, columns: [Column]) -> Size {
  name = @word()
  if name.is_empty() { fail @mistake("expected a column's name") }
  columns.find_where(column => column.name == name)
    else fail @mistake("there's no column {json.quote(name)}")
}

fn LineReader.sorting(edit self, columns: [Column]) -> Sorting {
  column = @column(columns)
  match @word() {
    "" | "asc" => Sorting { column }
    "desc" => Sorting { column, is_descending: true }
    else => fail @mistake("expected asc or desc")
  }
}

fn LineReader.position(edit self) -> Position {
  parse_position(@word()) else fail @mistake("expected a row of the grid, such as #1")
}

fn parse_position(word: Str) -> Position? {
  // A row is named only by the label that `show` gives it.
  claim if result is some(position) { word == "#{position + 1}" }

  number = try (try word.strip_prefix("#")).to_int()
  if number < 1 or word != "#{number}" { none } else { Position.of(number - 1) }
}

fn LineReader.key(edit self, columns: [Column]) -> Value {
  assignment = @assignment(columns)
  if assignment.column != key_column {
    fail @mistake("expected the key, which is {columns[key_column].name}")
  }

  assignment.value
}

fn LineReader.assignments(edit self, columns: [Column]) -> List<Assignment> {
  var assignments = List<Assignment>()
  while @has_more() {
    assignment = @assignment(columns)
    column = assignment.column
    @refuse_repeat(columns[column].name, assignments, earlier => earlier.column == column)
    assignments.push(assignment)
  }

  assignments
}

fn LineReader.assignment(edit self, columns: [Column]) -> Assignment {
  column = @column(columns)
  if not @scanner.eat_token("=") { fail @mistake("expected = after {columns[column].name}") }
  Assignment { column, value: @value() }
}

fn LineReader.row(edit self, width: Size) -> List<Value> {
  var values = List<Value>()
  while @has_more() { values.push(@value()) }
  if values.size != width {
    fail @mistake("expected {width.with_noun("value", "values")}, but found {values.size}")
  }

  values
}

fn LineReader.value(edit self) -> Value {
  if @scanner.skip_to_token() == '"' {
    return read_quoted(edit @scanner) catch e { fail @mistake(e.message) }
  }

  word = @word()
  if word.is_empty() { fail @mistake("expected a value") }
  read_bare(word) catch e { fail @mistake(e.message) }
}
