// Runs random sessions through the new buffer and a plain model of the rules in NOTES.md.
//
// The model knows nothing of hidden ids, positions or the order of writes. It tells rows apart by a
// tag, in a last column that nobody edits.
import random
import ./buffers { Buffer }
import ./fixtures { add, contents, people_columns, set, update }
import ./grids { Action, Sorting }
import ./legacy { Table }
import ./saving { save }
import ./tables { Column, Columns, Value, Write, snapshot_of }

const tag_column = 3
const columns: Columns = people_columns + [Column { name: "tag", is_unique: false }]

type Tag = Value
type Rows = Map<Tag, List<Value>>

fn by_tag(rows: [List<Value>]) -> Rows { Map.of(rows, row => (row[tag_column], row)) }

type Model {
  loaded: Rows,
  added: Rows = Map(),
  deleted: Set<Tag> = Set(),
  typed: Map<(Tag, Int), Value> = Map(),
  seen: Map<(Tag, Int), Value> = Map(),  // What each edited or deleted cell held beforehand.
}

fn Model.set(edit self, tag: Tag, column: Int, value: Value) {
  if edit @added.get(tag) is some(row) {
    row[column] = value
    return
  }

  @typed[(tag, column)] = value
  if not @seen.has((tag, column)) { @seen[(tag, column)] = @loaded[tag][column] }
  if @seen[(tag, column)] == value and @loaded[tag][column] == value {
    @typed.swap_remove((tag, column))
    @seen.swap_remove((tag, column))
  }
}

fn Model.delete(edit self, tag: Tag) {
  @deleted.add(tag)
  row = @loaded.get(tag) else return
  for column, value in row {
    if not @seen.has((tag, column)) { @seen[(tag, column)] = value }
  }
}

fn Model.revert(edit self, tag: Tag) {
  if @added.has(tag) { @deleted.add(tag) } else { @deleted.swap_remove(tag) }
  @typed.retain((cell, _) => cell.0 != tag)
  @seen.retain((cell, _) => cell.0 != tag)
}

fn Model.refresh(edit self, stored: Rows) {
  edited = @seen.keys().map(cell => cell.0)
  @loaded.retain((tag, _) => edited.has(tag))
  for tag, row in stored { @loaded[tag] = row }
}

fn Model.laid_over(self, take rows: Rows) -> Rows {
  for (tag, column), value in @typed {
    if edit rows.get(tag) is some(row) { row[column] = value }
  }

  for tag, row in @added { rows[tag] = row }
  rows.filter((tag, _) => not @deleted.has(tag))
}

fn Model.can_save(self, stored: Rows) -> Bool {
  for (tag, column), value in @seen {
    is_safe = if stored.has(tag) { stored[tag][column] == value } else { @deleted.has(tag) }
    if not is_safe { return false }
  }

  rows = @laid_over(stored).values()
  rows.all(row => row[0] is not :null and rows.count(other => other[0] == row[0]) == 1)
    and rows.all(row => row[1] is :null or rows.count(other => other[1] == row[1]) == 1)
}

type Trial { rng: random.Rng, people: Table, buffer: Buffer, model: Model }

// There are few values, so that rows often want the same one.
fn any_value(edit rng: random.Rng) -> Value {
  if rng.below(12) == 0 { :null } else { :number(rng.below(5)) }
}

fn any_row(edit rng: random.Rng, step: Int) -> List<Value> {
  [any_value(edit rng), any_value(edit rng), any_value(edit rng), :text("step {step}")]
}

fn Trial.perform(edit self, action: Action) {
  snapshot = snapshot_of(@people.rows())
  @buffer.perform(action, () => snapshot)
}

fn Trial.set(edit self, position: Size, column: Size, value: Value) {
  row = @buffer.shown()[position]
  if row.state is :deleted { return }
  @perform(set(position, column, value))
  @model.set(row.values[tag_column], column, value)
}

fn Trial.edit_any_row(edit self) {
  shown = @buffer.shown()
  if shown.is_empty() { return }
  position = @rng.below(shown.size)
  column = @rng.below(tag_column)
  match @rng.below(8) {
    0 if shown[position].state is not :deleted => {
      @perform(:delete(position))
      @model.delete(shown[position].values[tag_column])
    }
    0..=2 => {
      @perform(:revert(position))
      @model.revert(shown[position].values[tag_column])
    }
    3 | 4 => @set(position, column, any_value(edit @rng))
    else => {
      partner = @rng.below(shown.size)
      @set(position, column, shown[partner].values[column])
      @set(partner, column, shown[position].values[column])
    }
  }
}

fn Trial.let_someone_else_write(edit self, step: Int) {
  write: Write = match @rng.below(6) {
    0 => :delete(any_value(edit @rng))
    1 => :insert(any_row(edit @rng, step))
    else => update(@rng.below(5), @rng.below(tag_column), any_value(edit @rng))
  }

  @people.apply([write]) catch _ {}  // A write that the table refuses just doesn't happen.
}

fn Trial.check_save(edit self) {
  before = by_tag(contents(@people))
  plan = save(edit @buffer, edit @people)
  after = by_tag(contents(@people))
  if @model.can_save(before) {
    expect plan is :writes(_) and after == @model.laid_over(before)
    expect (plan == :writes([])) == (after == before)
    @model = Model { loaded: after }
  } else {
    expect plan is :conflicts(_) and after == before
  }
}

fn Trial.take_step(edit self, step: Int) {
  match @rng.below(16) {
    0 => {
      row = any_row(edit @rng, step)
      @perform(add(row))
      @model.added[row[tag_column]] = row
    }
    1 => @perform(:sort(Sorting { column: @rng.below(4), is_descending: @rng.below(2) == 0 }))
    2 | 3 => {
      @perform(:refresh)
      @model.refresh(by_tag(contents(@people)))
    }
    4..=6 => @let_someone_else_write(step)
    7..=9 => @check_save()
    else => @edit_any_row()
  }

  live = @buffer.shown().filter(row => row.state is not :deleted).map(row => row.values)
  expected = @model.laid_over(@model.loaded)
  expect live.size == expected.size and by_tag(live) == expected
}

test "the grid and every save agree with a plain model" (seed: u32) {
  for session in 0..10 {
    var people = Table.create(columns)
    people.apply(List.filled_by(4, n => Write.insert(List.filled(4, Value.number(n)))))
    buffer = Buffer.open(columns, snapshot_of(people.rows()))
    model = Model { loaded: by_tag(contents(people)) }
    var trial = Trial { rng: random.new(Int(seed) * 10 + session), people, buffer, model }
    for step in 0..60 { trial.take_step(step) }
  }
}
