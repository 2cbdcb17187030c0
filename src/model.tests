// Runs random sessions through the new buffer and a plain model of the rules in NOTES.md.
//
// The model knows nothing of hidden ids, positions or the order of writes. It tells rows apart by a
// tag, in a last column that nobody edits.
import random
import ./buffers { Buffer }
import ./fixtures { add, contents, people_columns, set }
import ./grids { Action, Choice, RowState, Settlement, Sorting, Theirs }
import ./legacy { Table }
import ./saving { Conflict, save }
import ./tables { Assignment, Column, Columns, Slot, Value, Write, snapshot_of, sorts_before }

pub type Tag = Value
pub type Rows = Map<Tag, List<Value>>

fn tag_of(row: [Value]) -> Tag { row[row.size - 1] }
pub fn by_tag(rows: [List<Value>]) -> Rows { Map.of(rows, row => (tag_of(row), row)) }

type Model {
  loaded: Rows,
  added: Rows = Map(),
  deleted: Set<Tag> = Set(),
  missing: List<Tag> = [],  // The loaded rows that weren't there when they were last read.
  typed: Map<(Tag, Int), Value> = Map(),
  base: Map<(Tag, Int), Value> = Map(),  // What each edit or delete is made over.
}

fn Model.set(edit self, tag: Tag, column: Int, value: Value) {
  if edit @added.get(tag) is some(row) {
    row[column] = value
    return
  }

  @typed[(tag, column)] = value
  if not @base.has((tag, column)) { @base[(tag, column)] = @loaded[tag][column] }
  if @base[(tag, column)] == value and @loaded[tag][column] == value and not @missing.has(tag) {
    @typed.swap_remove((tag, column))
    @base.swap_remove((tag, column))
  }
}

fn Model.delete(edit self, tag: Tag) {
  @deleted.add(tag)
  row = @loaded.get(tag) else return
  for column, value in row {
    if not @base.has((tag, column)) { @base[(tag, column)] = value }
  }
}

fn Model.revert(edit self, tag: Tag) {
  if @added.has(tag) { @deleted.add(tag) } else { @deleted.swap_remove(tag) }
  @typed.retain((cell, _) => cell.0 != tag)
  @base.retain((cell, _) => cell.0 != tag)
}

fn Model.refresh(edit self, stored: Rows) {
  edited = @base.keys().map(cell => cell.0)
  @loaded.retain((tag, _) => edited.has(tag))
  @missing = @loaded.keys().filter(tag => not stored.has(tag))
  for tag, row in stored { @loaded[tag] = row }
}

fn Model.reread_edited(edit self, stored: Rows) {
  for (tag, _), _ in @base {
    if stored.get(tag) is some(row) { @loaded[tag] = row } else { @missing.push_unique(tag) }
  }
}

fn Model.laid_over(self, take rows: Rows) -> Rows {
  for (tag, column), value in @typed {
    if edit rows.get(tag) is some(row) { row[column] = value }
  }

  for tag, row in @added { rows[tag] = row }
  rows.filter((tag, _) => not @deleted.has(tag))
}

fn Model.state(self, tag: Tag) -> RowState {
  if @deleted.has(tag) { return :deleted }
  if @added.has(tag) { return :added }
  if @typed.any((cell, _) => cell.0 == tag) { :edited } else { :unchanged }
}

fn Model.interference(self, stored: Rows) -> List<Conflict> {
  var found = List<Conflict>()
  for (tag, column), value in @base {
    if stored.get(tag) is some(row) and row[column] != value {
      found.push(:interference(:cell_changed(row[0], column, value, row[column])))
    }
  }

  for tag in Set.of(@base.keys().map(cell => cell.0)) {
    if not stored.has(tag) and not @deleted.has(tag) {
      found.push(:interference(:row_deleted(@loaded[tag][0])))
    }
  }

  found
}

// What a save would report of one row, if the table were as the grid last read it.
fn Model.theirs(self, tag: Tag) -> Theirs? {
  if @state(tag) is :unchanged or @added.has(tag) { return none }
  if @missing.has(tag) {
    return if @deleted.has(tag) { none } else { Theirs.deleted }
  }

  cells = List.filled_by(@loaded[tag].size, column => {
    Assignment { column, value: @loaded[tag][column] }
  })

  changed = cells.filter(cell => @base.get((tag, cell.column)) is some(was) and was != cell.value)
  if changed.is_empty() { none } else { Theirs.changed(changed) }
}

// Returns whether the row had anything to settle.
fn Model.settle(edit self, tag: Tag, choice: Choice, columns: [Size]) -> Bool {
  theirs = @theirs(tag) else return false
  if not columns.is_empty() and (theirs is :deleted or @deleted.has(tag)) { return false }

  match (theirs, choice) {
    (:deleted, :mine) => {
      shown = @laid_over(@loaded)[tag]
      @revert(tag)
      @loaded.swap_remove(tag)
      @added[tag] = shown
    }
    (:deleted, :theirs) => @delete(tag)
    (:changed(_), :mine) if @deleted.has(tag) => for column, value in @loaded[tag] {
      @base[(tag, column)] = value
    }
    (:changed(_), :theirs) if @deleted.has(tag) => @revert(tag)
    (:changed(cells), _) => {
      chosen = cells.filter(cell => columns.is_empty() or columns.has(cell.column))
      for cell in chosen {
        mine = @typed[(tag, cell.column)]
        @base[(tag, cell.column)] = cell.value
        @set(tag, cell.column, if choice is :mine { mine } else { cell.value })
      }

      return not chosen.is_empty()
    }
  }

  true
}

fn faults_in(rows: [List<Value>], columns: Columns) -> List<Conflict> {
  var found = List<Conflict>()
  for row in rows {
    if row[0] is :null { found.push(:null_key(row)) }
    for column, value in row {
      is_shared = value is not :null and rows.count(other => other[column] == value) > 1
      if is_shared and columns[column].is_unique {
        found.push_unique(:duplicate(Slot { column, value }))
      }
    }
  }

  found
}

type Trial {
  rng: random.Rng,
  columns: Columns,
  values: List<Value>,  // There are few, so that rows often want the same one.
  people: Table,
  buffer: Buffer,
  model: Model,
  sorting: Sorting = Sorting { column: 0 },
  order: List<Tag>? = none,  // This is none if the grid should just have been sorted.
}

// The table starts with one row fewer than there are values, so each column has one to spare.
fn Trial.start(take rng: random.Rng, editable: [Column], values: [Value]) -> Trial {
  columns: Columns = editable + [Column { name: "tag", is_unique: false }]
  var rows = List.filled_by(values.size - 1, n => List.filled(columns.size, Value.number(n)))
  var shuffled = copy values
  for column in 0..editable.size {
    rng.shuffle(edit shuffled)
    for n, edit row in rows { row[column] = shuffled[n] }
  }

  var people = Table.create(columns)
  people.apply(rows.map(row => Write.insert(row)))
  buffer = Buffer.open(columns, snapshot_of(people.rows()))
  var trial = Trial { rng, columns, values, people, buffer, model: Model { loaded: by_tag(rows) } }
  trial.check_order()
  trial
}

fn Trial.any_column(edit self) -> Size { @rng.below(@columns.size - 1) }

fn Trial.any_value(edit self) -> Value {
  if @rng.below(12) == 0 { :null } else { @values[@rng.below(@values.size)] }
}

fn Trial.any_row(edit self, step: Int) -> List<Value> {
  List.filled_by(@columns.size - 1, _ => @any_value()) + [Value.text("step {step}")]
}

fn Trial.perform(edit self, action: Action) {
  snapshot = snapshot_of(@people.rows())
  @buffer.perform(action, () => snapshot)
}

fn Trial.set(edit self, position: Size, column: Size, value: Value) {
  row = @buffer.shown()[position]
  if row.state is :deleted { return }
  @perform(set(position, column, value))
  @model.set(tag_of(row.values), column, value)
}

fn Trial.edit_any_row(edit self) {
  shown = @buffer.shown()
  if shown.is_empty() { return }
  position = @rng.below(shown.size)
  column = @any_column()
  match @rng.below(8) {
    0 if shown[position].state is not :deleted => {
      @perform(:delete(position))
      @model.delete(tag_of(shown[position].values))
    }
    0..=2 => {
      @perform(:revert(position))
      @model.revert(tag_of(shown[position].values))
    }
    3 | 4 => @set(position, column, @any_value())
    else => {
      partner = @rng.below(shown.size)
      @set(position, column, shown[partner].values[column])
      @set(partner, column, shown[position].values[column])
    }
  }
}

fn Trial.settle(edit self, settlement: Settlement) {
  var has_settled = false
  for at, row in @buffer.shown() {
    if (settlement.position else at) == at
        and @model.settle(tag_of(row.values), settlement.choice, settlement.columns) {
      has_settled = true
    }
  }

  if has_settled {
    @buffer.settle(settlement)
  } else {
    expect @buffer.settle(settlement) fails :no_conflict
  }
}

fn Trial.any_choice(edit self) -> Choice { Choice.all[@rng.below(2)] }

fn Trial.settle_any(edit self) {
  at = @rng.below(@buffer.rows.size + 1)
  position = if at < @buffer.rows.size and @rng.below(2) == 0 { some(at) } else { none }
  columns = Set.of(List.filled_by(@rng.below(3), _ => @any_column())).keys()
  @settle(Settlement { choice: @any_choice(), position, columns })
}

// Whichever is chosen, nothing that someone else did before the refresh stands in the save's way.
fn Trial.settle_everything(edit self) {
  @refresh()
  @check_order()
  @settle(Settlement { choice: @any_choice(), position: none })
  snapshot = snapshot_of(@people.rows())
  expect @buffer.rows.all(row => row.interference(snapshot).is_empty())
}

fn Trial.refresh(edit self) {
  @perform(:refresh)
  @model.refresh(by_tag(contents(@people)))
  @order = none
}

fn Trial.let_someone_else_write(edit self, step: Int) {
  write: Write = match @rng.below(6) {
    0 => :delete(@any_value())
    1 => :insert(@any_row(step))
    else => :update(@any_value(), [Assignment { column: @any_column(), value: @any_value() }])
  }

  @people.apply([write]) catch _ {}  // A write that the table refuses just doesn't happen.
}

fn counted(conflicts: [Conflict]) -> Map<Conflict, Int> {
  Map.of(conflicts, conflict => (conflict, conflicts.count(other => other == conflict)))
}

// The other rows that have a unique value which this one wants.
fn rows_in_way(tag: Tag, before: Rows, after: Rows, columns: Columns) -> List<Tag> {
  wanted = after.get(tag) else return []
  var found = List<Tag>()
  for other, row in before {
    for column, value in row {
      is_wanted = columns[column].is_unique and value is not :null and value == wanted[column]
      if is_wanted and other != tag { found.push(other) }
    }
  }

  found
}

fn is_in_cycle(tag: Tag, before: Rows, after: Rows, columns: Columns) -> Bool {
  var reached = Set.of([tag])
  for _ in 0..before.size {
    reached = Set.of(reached.keys().flat_map(from => rows_in_way(from, before, after, columns)))
    if reached.has(tag) { return true }
  }

  false
}

// Each changed row gets one write, or two if it's in a cycle, which name only cells that change.
pub fn check_combined(writes: [Write], before: Rows, after: Rows, columns: Columns) {
  var rows = before.values(), updated = List<Tag>()
  for write in writes {
    match write {
      :insert(values) => expect not before.has(tag_of(values)) and after[tag_of(values)] == values
      :delete(key) => rows.retain(row => row[0] != key)
      :update(key, assignments) => {
        edit row = rows.first_where(stored => stored[0] == key) else panic("the row is stored")
        updated.push(tag_of(row))
        for cell in assignments {
          expect before[tag_of(row)][cell.column] != after[tag_of(row)][cell.column]
          row[cell.column] = cell.value
        }
      }
    }
  }

  for tag in updated {
    most_writes = if is_in_cycle(tag, before, after, columns) { 2 } else { 1 }
    expect after[tag] != before[tag] and updated.count(other => other == tag) <= most_writes
  }
}

// The row that each update writes, as that write leaves it.
pub fn rows_updated(writes: [Write], before: Rows) -> List<List<Value>> {
  var rows = before.values(), updated = List<List<Value>>()
  for write in writes {
    if write is :delete(key) { rows.retain(row => row[0] != key) }
    if write is :update(key, assignments) {
      edit row = rows.first_where(stored => stored[0] == key) else panic("the row is stored")
      for cell in assignments { row[cell.column] = cell.value }
      updated.push(row)
    }
  }

  updated
}

fn numbers_in(rows: [List<Value>], column: Int) -> List<Int> {
  rows.filter_map(row => if row[column] is :number(number) { some(number) } else { none })
}

fn has_unique(rows: [List<Value>], columns: Columns, value: Value) -> Bool {
  rows.any(row => any column, cell in row { columns[column].is_unique and cell == value })
}

// The first of a row's two writes has just the temporary values that NOTES.md gives.
pub fn check_temporaries(writes: [Write], before: Rows, after: Rows, columns: Columns) {
  var used = List.filled(columns.size, List<Int>()), text_count = 0
  updated = rows_updated(writes, before)
  for at, row in updated {
    tag = tag_of(row)
    last = updated.find_last_where(other => tag_of(other) == tag) else at
    if last == at { continue }

    done_sooner = updated[..last]
      .map(other => tag_of(other))
      .filter(other => updated[last..].all(later => tag_of(later) != other))
      .map(other => after[other])
    var expected = before[tag], has_text = false
    for column, value in before[tag] {
      if not columns[column].is_unique or value == after[tag][column] { continue }
      if value is :number(_) {
        stored = numbers_in(before.values(), column)
        unusable = stored + used[column] + numbers_in(done_sooner, column)
        var number = used[column].last() else stored.max() else panic("this row has a number")
        while unusable.has(number) { number = number.checked_add(1) else 1 }
        used[column].push(number)
        expected[column] = :number(number)
      }

      if value is :text(_) {
        while not has_text {
          text_count += 1
          has_text =
            not has_unique(before.values() + after.values(), columns, :text("~{text_count}"))
        }

        expected[column] = :text("~{text_count}")
      }
    }

    expect row == expected
  }
}

fn Trial.check_save(edit self) {
  before = by_tag(contents(@people))
  plan = save(edit @buffer, edit @people)
  after = by_tag(contents(@people))
  expected = @model.interference(before) + faults_in(@model.laid_over(before).values(), @columns)
  if expected.is_empty() {
    expect plan is :writes(_) and after == @model.laid_over(before)
    expect (plan == :writes([])) == (after == before)
    if plan is :writes(writes) {
      check_combined(writes, before, after, @columns)
      check_temporaries(writes, before, after, @columns)
    }

    @model = Model { loaded: after }
    @order = none
  } else {
    expect after == before
    expect plan is :conflicts(found) and counted(found) == counted(expected)
    @model.reread_edited(before)
  }
}

fn Trial.take_step(edit self, step: Int) {
  match @rng.below(20) {
    0 => {
      row = @any_row(step)
      @perform(add(row))
      @model.added[tag_of(row)] = row
      if edit @order is some(tags) { tags.push(tag_of(row)) }
    }
    1 => {
      @sorting = Sorting { column: @rng.below(@columns.size), is_descending: @rng.below(2) == 0 }
      @perform(:sort(@sorting))
      @order = none
    }
    2 | 3 => @refresh()
    4..=6 => @let_someone_else_write(step)
    7..=9 => @check_save()
    10..=12 => @settle_any()
    13 => @settle_everything()
    else => @edit_any_row()
  }

  live = @buffer.shown().filter(row => row.state is not :deleted).map(row => row.values)
  expected = @model.laid_over(@model.loaded)
  expect live.size == expected.size and by_tag(live) == expected
  expect @buffer.shown().all(row => row.state == @model.state(tag_of(row.values)))
  expect @buffer.shown().all(row => row.theirs == @model.theirs(tag_of(row.values)))
  @check_order()
}

fn Trial.check_order(edit self) {
  grid = @buffer.shown().map(row => row.values)
  tags = grid.map(row => tag_of(row))
  if @order is some(expected) {
    expect tags == expected
  } else {
    for at in 1..grid.size { expect not belongs_above(grid[at], grid[at - 1], @sorting) }
    @order = tags
  }
}

fn belongs_above(a: [Value], b: [Value], sorting: Sorting) -> Bool {
  if a[sorting.column] == b[sorting.column] { return sorts_before(a[0], b[0]) }
  sorts_before(a[sorting.column], b[sorting.column]) != sorting.is_descending
}

test "the grid and every save agree with a plain model" (seed: u32) {
  set_time_limit(120s)
  numbers = List.filled_by(5, n => Value.number(n))
  for session in 0..10 {
    var trial = Trial.start(random.new(Int(seed) * 10 + session), people_columns, numbers)
    for step in 0..75 { trial.take_step(step) }
  }
}

test "they agree whichever columns are unique, and on text that looks temporary" (seed: u32) {
  set_time_limit(120s)
  values: List<Value> = [:number(1), :text("1"), :text(""), :text("~1"), :text("~2")]
  for session in 0..10 {
    var rng = random.new(Int(seed) * 10 + session)
    columns = List.filled_by(1 + rng.below(5), at => {
      Column { name: "column {at}", is_unique: at == 0 or rng.below(3) > 0 }
    })

    var trial = Trial.start(rng, columns, values)
    for step in 0..75 { trial.take_step(step) }
  }
}

// Deals each column's values out again, so that most saves have several cycles.
fn Trial.shuffle_cells(edit self) {
  for column in 0..@columns.size - 1 {
    var dealt = copy @values
    @rng.shuffle(edit dealt)
    for position in 0..@buffer.rows.size { @set(position, column, dealt[position]) }
  }
}

test "they agree on the temporary values for shuffled numbers and text, up to 64 bits" (seed: u32) {
  set_time_limit(120s)
  top = Int.max_value()
  pools: List<List<Value>> = [
    List.filled_by(8, n => Value.number(n - 4)),
    [Int.min_value(), 0, 1, 3, top - 2, top - 1, top].map(number => Value.number(number)),
    [:number(1), :number(2), :number(3), :text("900"), :text("a"), :text("~1"), :text("~3")],
  ]

  for session, values in pools {
    var trial = Trial.start(random.new(Int(seed) * 10 + session), people_columns, values)
    for _ in 0..10 {
      trial.shuffle_cells()
      trial.check_save()
    }
  }
}
