// Runs random sessions through the old buffer and a plain model of it, while someone else writes.
//
// The model keeps one log, and works out each row's state from that. It saves to a Go table of
// its own, which replaying.tests checks.
import random
import ./fixtures { failure_of, people_columns, table_of }
import ./grids { Action, Position, Rejection, ShownRow, Sorting }
import ./legacy { OldBuffer, Refusal, Table }
import ./sample_sessions { any_command, starting_rows }
import ./tables { Value, Write, key_column }

const width = people_columns.size

// Each row gets a new tag as it enters the grid. An added row has nothing loaded.
type GridRow { tag: Int, loaded: List<Value>?, values: List<Value> }

pub type OldModel {
  grid: List<GridRow> = [],
  log: List<(Int, Write)> = [],  // Each write comes with its row's tag.
  sorting: Sorting = Sorting { column: key_column },
  last_tag: Int = 0,
}

pub fn OldModel.open(source: Table) -> OldModel {
  var model = OldModel {}
  model.refresh(source)
  model
}

pub fn OldModel.pending(self) -> List<Write> { @log.map(((_, write)) => write) }

fn OldModel.last_write(self, row: GridRow) -> Write? {
  @log.last_where(((tag, _)) => tag == row.tag)?.1
}

pub fn OldModel.shown(self) -> List<ShownRow> {
  @grid.map(row => ShownRow {
    values: row.values,
    state: match (row.loaded, @last_write(row)) {
      (_, some(:delete(_))) | (none, none) => :deleted
      (none, some(_)) => :added
      (some(_), some(_)) => :edited
      (some(_), none) => :unchanged
    },
  })
}

fn OldModel.append(edit self, loaded: List<Value>?, values: [Value]) {
  @last_tag += 1
  @grid.push(GridRow { tag: @last_tag, loaded, values })
}

fn OldModel.live_row(self, position: Position) -> GridRow {
  shown = @shown().get(position) else fail Rejection.no_such_row
  if shown.state is :deleted { fail Rejection.row_deleted }
  @grid[position]
}

pub fn OldModel.perform(edit self, action: Action, source: Table) {
  match action {
    :set(position, assignment) => {
      row = @live_row(position)
      @log.push((row.tag, :update(row.values[key_column], [assignment])))
      @grid[position].values[assignment.column] = assignment.value
    }
    :add(assignments) => {
      var values = List.filled(width, Value.null)
      for assignment in assignments { values[assignment.column] = assignment.value }
      @append(none, values)
      @log.push((@last_tag, :insert(values)))
    }
    :delete(position) => {
      row = @live_row(position)
      @log.push((row.tag, :delete(row.values[key_column])))
    }
    :revert(position) => {
      edit row = @grid.get(position) else fail Rejection.no_such_row
      @log.retain(((tag, _)) => tag != row.tag)
      if row.loaded is some(values) { row.values = values }
    }
    :sort(sorting) => @sort(sorting)
    :refresh => @refresh(source)
  }
}

table rank(value: Value) -> (Int, Int, Text) {
  :null           => (0, 0, "")
  :number(number) => (1, number, "")
  :text(text)     => (2, 0, text)
}

// Sorts are stable, so ties stay in the order of their keys, even if they're reversed twice.
fn OldModel.sort(edit self, sorting: Sorting) {
  @sorting = sorting
  @grid.sort_by(row => rank(row.values[key_column]))
  if sorting.is_descending { @grid.reverse() }
  @grid.sort_by(row => rank(row.values[sorting.column]))
  if sorting.is_descending { @grid.reverse() }
}

// A row with edits hides whichever stored row has the key that it was loaded with.
fn OldModel.refresh(edit self, source: Table) {
  kept = @grid.filter(row => row.loaded is none or @last_write(row) is not none)
  @grid = kept
  for stored in source.rows() {
    is_hidden = kept.any(row => row.loaded?.get(key_column) == stored.values[key_column])
    if not is_hidden { @append(stored.values, stored.values) }
  }

  @sort(@sorting)
}

pub fn OldModel.save(edit self, edit target: Table) {
  target.apply(@pending())
  @grid.clear()
  @log.clear()
  @refresh(target)
}

test "the old buffer agrees with a plain model while someone else writes" (seed: u32) {
  set_time_limit(120s)
  for session in 0..3 {
    var rng = random.new(Int(seed) * 3 + session)
    var people = table_of(starting_rows), model_people = table_of(starting_rows)
    var buffer = OldBuffer.open(people), model = OldModel.open(model_people)
    for _ in 0..60 {
      match any_command(edit rng) {
        :action(action) => expect failure_of(() => buffer.perform(action, people))
          == failure_of(() => model.perform(action, model_people))
        :settle(_) => continue  // The old buffer is never asked to settle.
        :other(write) => expect failure_of(() => people.apply([write]))
          == failure_of(() => model_people.apply([write]))
        :save => expect failure_of(() => buffer.save(edit people))
          == failure_of(() => model.save(edit model_people))
        :show => for position, row in model.shown() {
          expect buffer.key_at(position) == row.values[key_column]
        }
      }

      expect buffer.shown() == model.shown() and buffer.pending() == model.pending()
      expect people.rows() == model_people.rows()
    }
  }
}
