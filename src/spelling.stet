// How a value is written, in a session and in a report. Whatever `value_text` prints has to read
// back as the same value, so both directions are here.
import json
import scan { Scanner }
import ./tables { Value }

pub data Misspelling { message: Text }

pub fn value_text(value: Value) -> Text {
  match value {
    :null => "null"
    :number(number) => "{number}"
    :text(text) => quote(text)
  }
}

// JSON leaves some characters as they are that a terminal would act on, so those are escaped too.
fn quote(text: Str) -> Text {
  var quoted = ""
  for char in json.quote(text).chars {
    if char.is_unsafe_to_print() {
      quoted.add(json_escape(Int(char)))
    } else {
      quoted.push_char(char)
    }
  }

  quoted
}

// A character that doesn't fit in four hex digits is written as a surrogate pair.
fn json_escape(code: Int) -> Text {
  if code <= 0xffff { return "\\u{code.hex(4)}" }
  offset = code - 0x10000
  json_escape(0xd800 + offset / 0x400) + json_escape(0xdc00 + offset % 0x400)
}

pub fn read_bare(word: Str) -> Value {
  // What's accepted is just what was typed.
  claim if succeeds {
    match result {
      :null => word == "null"
      :number(number) => word == "{number}"
      :text(text) => word == text
    }
  }

  // Every number that a report can print is accepted.
  claim every number: Int {
    if word == "{number}" { succeeds and result == :number(number) }
  }

  if word == "null" { return :null }
  if sql_habit(word) is some(message) { fail Misspelling { message } }

  digits = word.trim_prefix("-")
  if digits.is_empty() or not digits.bytes.all(byte => byte.is_digit()) { return :text(word) }
  number = word.to_int()
    else fail Misspelling { message: "{word} doesn't fit in 64 bits, so quote it as text" }
  if word != "{number}" {
    fail Misspelling {
      message: "{word} isn't how a number is written, so write {number}, or \"{word}\" for text",
    }
  }

  :number(number)
}

// Says what to write in place of a bare word that SQL would read as something other than its text.
fn sql_habit(word: Str) -> Text? {
  if word.starts_with("'") {
    "{word} begins with a single quote, so put the text in double quotes"
  } else if separator_ending(word) is some(separator) {
    "{word} ends with {separator}, so leave that out, or write {json.quote(word)} for text"
  } else if word != "null" and word.bytes.equals_no_case_ascii("null") {
    "{word} has capitals, so write null, or {json.quote(word)} for text"
  } else {
    none
  }
}

pub fn separator_ending(word: Str) -> Str? {
  match word.bytes.last() {
    some(',') => "a comma"
    some(';') => "a semicolon"
    else => none
  }
}

// The scanner has to be at the opening quote.
pub fn read_quoted(edit scanner: Scanner) -> Value {
  start = scanner.offset()
  _ = scanner.next()
  while scanner.next() is some(char) and char != '"' {
    if char == '\\' { _ = scanner.next() }
  }

  source = scanner.text_since(start)
  if json.has_lone_surrogate(source) {
    fail Misspelling { message: "quoted text has half of a surrogate pair" }
  }

  text = json.try_decode<Text>(source)
    else fail Misspelling { message: "quoted text has to be a JSON string" }
  :text(text)
}
