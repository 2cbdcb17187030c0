// Checks a save's writes against the table's rows before and after it, which have the model's tags.
import ./model { Rows, Tag, tag_of }
import ./tables { Columns, Value, Write }

// The row that each update writes, as that write leaves it.
pub fn rows_updated(writes: [Write], before: Rows) -> List<List<Value>> {
  var rows = before.values(), updated = List<List<Value>>()
  for write in writes {
    if write is :delete(key) { rows.retain(row => row[0] != key) }
    if write is :update(key, assignments) {
      edit row = rows.first_where(stored => stored[0] == key) else panic("the row is stored")
      for cell in assignments { row[cell.column] = cell.value }
      updated.push(row)
    }
  }

  updated
}

// The other rows that have a unique value which this one wants.
fn rows_in_way(tag: Tag, before: Rows, after: Rows, columns: Columns) -> List<Tag> {
  wanted = after.get(tag) else return []
  var found = List<Tag>()
  for other, row in before {
    for column, value in row {
      is_wanted = columns[column].is_unique and value is not :null and value == wanted[column]
      if is_wanted and other != tag { found.push(other) }
    }
  }

  found
}

fn is_in_cycle(tag: Tag, before: Rows, after: Rows, columns: Columns) -> Bool {
  var reached = Set.of([tag])
  for _ in 0..before.size {
    reached = Set.of(reached.keys().flat_map(from => rows_in_way(from, before, after, columns)))
    if reached.has(tag) { return true }
  }

  false
}

// Each changed row gets one write, or two if it's in a cycle, which name only cells that change.
pub fn check_combined(writes: [Write], before: Rows, after: Rows, columns: Columns) {
  for write in writes {
    if write is :insert(values) {
      expect not before.has(tag_of(values)) and after[tag_of(values)] == values
    }
  }

  updated = rows_updated(writes, before).map(row => tag_of(row))
  assigned = writes.filter_map(write => if write is :update(_, cells) { some(cells) } else { none })
  for at, tag in updated {
    for cell in assigned[at] { expect before[tag][cell.column] != after[tag][cell.column] }
    most_writes = if is_in_cycle(tag, before, after, columns) { 2 } else { 1 }
    expect after[tag] != before[tag] and updated.count(other => other == tag) <= most_writes
  }
}

fn numbers_in(rows: [List<Value>], column: Int) -> List<Int> {
  rows.filter_map(row => if row[column] is :number(number) { some(number) } else { none })
}

fn has_unique(rows: [List<Value>], columns: Columns, value: Value) -> Bool {
  rows.any(row => any column, cell in row { columns[column].is_unique and cell == value })
}

// The first of a row's two writes has just the temporary values that NOTES.md gives.
pub fn check_temporaries(writes: [Write], before: Rows, after: Rows, columns: Columns) {
  var used = List.filled(columns.size, List<Int>()), text_count = 0
  updated = rows_updated(writes, before)
  for at, row in updated {
    tag = tag_of(row)
    last = updated.find_last_where(other => tag_of(other) == tag) else at
    if last == at { continue }

    done_sooner = updated[..last]
      .map(other => tag_of(other))
      .filter(other => updated[last..].all(later => tag_of(later) != other))
      .map(other => after[other])
    var expected = before[tag], has_text = false
    for column, value in before[tag] {
      if not columns[column].is_unique or value == after[tag][column] { continue }
      if value is :number(_) {
        stored = numbers_in(before.values(), column)
        unusable = stored + used[column] + numbers_in(done_sooner, column)
        var number = used[column].last() else stored.max() else panic("this row has a number")
        while unusable.has(number) { number = number.checked_add(1) else 1 }
        used[column].push(number)
        expected[column] = :number(number)
      }

      if value is :text(_) {
        while not has_text {
          text_count += 1
          has_text =
            not has_unique(before.values() + after.values(), columns, :text("~{text_count}"))
        }

        expected[column] = :text("~{text_count}")
      }
    }

    expect row == expected
  }
}
