// Runs random sessions through the new buffer, on the real table, and through the plain model.
import random
import ./buffers { Buffer }
import ./fixtures { add, contents, people_columns, set }
import ./grids { Action, Choice, Settlement, Sorting }
import ./legacy { Table }
import ./model { Model, Tag, by_tag, faults_in, tag_of }
import ./saving { Conflict, save }
import ./tables { Assignment, Column, Columns, Value, Write, snapshot_of, sorts_before }
import ./write_checks { check_combined, check_temporaries }

type Trial {
  rng: random.Rng,
  columns: Columns,
  values: List<Value>,  // There are few, so that rows often want the same one.
  people: Table,
  buffer: Buffer,
  model: Model,
  sorting: Sorting = Sorting { column: 0 },
  order: List<Tag>? = none,  // This is none if the grid should just have been sorted.
}

// The table starts with one row fewer than there are values, so each column has one to spare.
fn Trial.start(take rng: random.Rng, editable: [Column], values: [Value]) -> Trial {
  columns: Columns = editable + [Column { name: "tag", is_unique: false }]
  var rows = List.filled_by(values.size - 1, n => List.filled(columns.size, Value.number(n)))
  var shuffled = copy values
  for column in 0..editable.size {
    rng.shuffle(edit shuffled)
    for n, edit row in rows { row[column] = shuffled[n] }
  }

  var people = Table.create(columns)
  people.apply(rows.map(row => Write.insert(row)))
  buffer = Buffer.open(columns, snapshot_of(people.rows()))
  var trial = Trial { rng, columns, values, people, buffer, model: Model { loaded: by_tag(rows) } }
  trial.check_order()
  trial
}

fn Trial.any_column(edit self) -> Size { @rng.below(@columns.size - 1) }

fn Trial.any_value(edit self) -> Value {
  if @rng.below(12) == 0 { :null } else { @values[@rng.below(@values.size)] }
}

fn Trial.any_row(edit self, step: Int) -> List<Value> {
  List.filled_by(@columns.size - 1, _ => @any_value()) + [Value.text("step {step}")]
}

fn Trial.perform(edit self, action: Action) {
  snapshot = snapshot_of(@people.rows())
  @buffer.perform(action, () => snapshot)
}

fn Trial.set(edit self, position: Size, column: Size, value: Value) {
  row = @buffer.shown()[position]
  if row.state is :deleted { return }
  @perform(set(position, column, value))
  @model.set(tag_of(row.values), column, value)
}

fn Trial.edit_any_row(edit self) {
  shown = @buffer.shown()
  if shown.is_empty() { return }
  position = @rng.below(shown.size)
  column = @any_column()
  match @rng.below(8) {
    0 if shown[position].state is not :deleted => {
      @perform(:delete(position))
      @model.delete(tag_of(shown[position].values))
    }
    0..=2 => {
      @perform(:revert(position))
      @model.revert(tag_of(shown[position].values))
    }
    3 | 4 => @set(position, column, @any_value())
    else => {
      partner = @rng.below(shown.size)
      @set(position, column, shown[partner].values[column])
      @set(partner, column, shown[position].values[column])
    }
  }
}

fn Trial.settle(edit self, settlement: Settlement) {
  var has_settled = false
  for at, row in @buffer.shown() {
    if (settlement.position else at) == at
        and @model.settle(tag_of(row.values), settlement.choice, settlement.columns) {
      has_settled = true
    }
  }

  if has_settled {
    @buffer.settle(settlement)
  } else {
    expect @buffer.settle(settlement) fails :no_conflict
  }
}

fn Trial.any_choice(edit self) -> Choice { Choice.all[@rng.below(2)] }

fn Trial.settle_any(edit self) {
  at = @rng.below(@buffer.rows.size + 1)
  position = if at < @buffer.rows.size and @rng.below(2) == 0 { some(at) } else { none }
  columns = Set.of(List.filled_by(@rng.below(3), _ => @any_column())).keys()
  @settle(Settlement { choice: @any_choice(), position, columns })
}

// Whichever is chosen, nothing that someone else did before the refresh stands in the save's way.
fn Trial.settle_everything(edit self) {
  @refresh()
  @check_order()
  @settle(Settlement { choice: @any_choice(), position: none })
  snapshot = snapshot_of(@people.rows())
  expect @buffer.rows.all(row => row.interference(snapshot).is_empty())
}

fn Trial.refresh(edit self) {
  @perform(:refresh)
  @model.refresh(by_tag(contents(@people)))
  @order = none
}

fn Trial.let_someone_else_write(edit self, step: Int) {
  write: Write = match @rng.below(6) {
    0 => :delete(@any_value())
    1 => :insert(@any_row(step))
    else => :update(@any_value(), [Assignment { column: @any_column(), value: @any_value() }])
  }

  @people.apply([write]) catch _ {}  // A write that the table refuses just doesn't happen.
}

fn counted(conflicts: [Conflict]) -> Map<Conflict, Int> {
  Map.of(conflicts, conflict => (conflict, conflicts.count(other => other == conflict)))
}

fn Trial.check_save(edit self) {
  before = by_tag(contents(@people))
  plan = save(edit @buffer, edit @people)
  after = by_tag(contents(@people))
  expected = @model.interference(before) + faults_in(@model.laid_over(before).values(), @columns)
  if expected.is_empty() {
    expect plan is :writes(_) and after == @model.laid_over(before)
    expect (plan == :writes([])) == (after == before)
    if plan is :writes(writes) {
      check_combined(writes, before, after, @columns)
      check_temporaries(writes, before, after, @columns)
    }

    @model = Model { loaded: after }
    @order = none
  } else {
    expect after == before
    expect plan is :conflicts(found) and counted(found) == counted(expected)
    @model.reread_edited(before)
  }
}

fn Trial.take_step(edit self, step: Int) {
  match @rng.below(20) {
    0 => {
      row = @any_row(step)
      @perform(add(row))
      @model.added[tag_of(row)] = row
      if edit @order is some(tags) { tags.push(tag_of(row)) }
    }
    1 => {
      @sorting = Sorting { column: @rng.below(@columns.size), is_descending: @rng.below(2) == 0 }
      @perform(:sort(@sorting))
      @order = none
    }
    2 | 3 => @refresh()
    4..=6 => @let_someone_else_write(step)
    7..=9 => @check_save()
    10..=12 => @settle_any()
    13 => @settle_everything()
    else => @edit_any_row()
  }

  live = @buffer.shown().filter(row => row.state is not :deleted).map(row => row.values)
  expected = @model.laid_over(@model.loaded)
  expect live.size == expected.size and by_tag(live) == expected
  expect @buffer.shown().all(row => row.state == @model.state(tag_of(row.values)))
  expect @buffer.shown().all(row => row.theirs == @model.theirs(tag_of(row.values)))
  @check_order()
}

fn Trial.check_order(edit self) {
  grid = @buffer.shown().map(row => row.values)
  tags = grid.map(row => tag_of(row))
  if @order is some(expected) {
    expect tags == expected
  } else {
    for at in 1..grid.size { expect not belongs_above(grid[at], grid[at - 1], @sorting) }
    @order = tags
  }
}

fn belongs_above(a: [Value], b: [Value], sorting: Sorting) -> Bool {
  if a[sorting.column] == b[sorting.column] { return sorts_before(a[0], b[0]) }
  sorts_before(a[sorting.column], b[sorting.column]) != sorting.is_descending
}

test "the grid and every save agree with a plain model" (seed: u32) {
  set_time_limit(120s)
  numbers = List.filled_by(5, n => Value.number(n))
  for session in 0..10 {
    var trial = Trial.start(random.new(Int(seed) * 10 + session), people_columns, numbers)
    for step in 0..75 { trial.take_step(step) }
  }
}

test "they agree whichever columns are unique, and on text that looks temporary" (seed: u32) {
  set_time_limit(120s)
  values: List<Value> = [:number(1), :text("1"), :text(""), :text("~1"), :text("~2")]
  for session in 0..10 {
    var rng = random.new(Int(seed) * 10 + session)
    columns = List.filled_by(1 + rng.below(5), at => {
      Column { name: "column {at}", is_unique: at == 0 or rng.below(3) > 0 }
    })

    var trial = Trial.start(rng, columns, values)
    for step in 0..75 { trial.take_step(step) }
  }
}

// Deals each column's values out again, so that most saves have several cycles.
fn Trial.shuffle_cells(edit self) {
  for column in 0..@columns.size - 1 {
    var dealt = copy @values
    @rng.shuffle(edit dealt)
    for position in 0..@buffer.rows.size { @set(position, column, dealt[position]) }
  }
}

test "they agree on the temporary values for shuffled numbers and text, up to 64 bits" (seed: u32) {
  set_time_limit(120s)
  top = Int.max_value()
  pools: List<List<Value>> = [
    List.filled_by(8, n => Value.number(n - 4)),
    [Int.min_value(), 0, 1, 3, top - 2, top - 1, top].map(number => Value.number(number)),
    [:number(1), :number(2), :number(3), :text("900"), :text("a"), :text("~1"), :text("~3")],
  ]

  for session, values in pools {
    var trial = Trial.start(random.new(Int(seed) * 10 + session), people_columns, values)
    for _ in 0..10 {
      trial.shuffle_cells()
      trial.check_save()
    }
  }
}
