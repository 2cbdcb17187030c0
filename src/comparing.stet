// Runs one session through both buffers, each with its own copy of the table.
import ./buffers { Buffer }
import ./grids { Action, Position, Rejection, ShownRow }
import ./legacy { OldBuffer, Refusal, Table, Violation }
import ./saving { Plan }
import ./sessions { Command, Session }
import ./tables { StoredRow, Value, Write, key_column, snapshot_of, sorts_before }

pub type Side = old_side | new_side

// Why a line of a session couldn't be carried out.
pub type Obstacle = grid(Rejection) | constraint(Violation) | cannot_settle

// A line that neither side can carry out is a mistake in the session.
pub data ImpossibleLine { line: Int, obstacle: Obstacle }

pub data OldSave { writes: List<Write>, refusal: Refusal? }

pub type Event =
  | saved(old_save: OldSave, new_plan: Plan)
  | shown(old_rows: List<ShownRow>, new_rows: List<ShownRow>)
  | keys_differ(position: Position, old_key: Value, new_key: Value)
  | skipped(side: Side, obstacle: Obstacle)

// What each table finally has under one key.
pub data Difference { key: Value, old_row: List<Value>?, new_row: List<Value>? }

pub data Comparison {
  events: List<(Int, Event)>,  // Each comes with its line.
  old_unsaved: Size,  // How many rows each grid marks as edited, added or deleted at the end.
  new_unsaved: Size,
  differences: List<Difference>,
}

pub fn compare(session: Session) -> Comparison {
  var run = Run.start(session)
  for step in session.steps { run.take_step(step.line, step.command) }
  differences = differences_between(by_key(run.old_table.rows()), by_key(run.new_table.rows()))
  old_unsaved = run.old_buffer.unsaved_count()
  new_unsaved = run.new_buffer.unsaved_count()
  Comparison { events: run.events, old_unsaved, new_unsaved, differences }
}

type Run {
  old_table: Table,
  old_buffer: OldBuffer,
  new_table: Table,
  new_buffer: Buffer,
  events: List<(Int, Event)> = [],
}

fn Run.start(session: Session) -> Run {
  old_table = starting_table(session)
  old_buffer = OldBuffer.open(old_table)
  new_table = starting_table(session)
  new_buffer = Buffer.open(session.columns, snapshot_of(new_table.rows()))
  Run { old_table, old_buffer, new_table, new_buffer }
}

fn starting_table(session: Session) -> Table {
  var filled = Table.create(session.columns)
  filled.apply(session.rows.map(row => Write.insert(row.values))) catch e {
    fail ImpossibleLine { line: session.rows[e.index].line, obstacle: :constraint(e.violation) }
  }

  filled
}

fn Run.take_step(edit self, line: Int, command: Command) {
  match command {
    :action(action) => {
      if action.position() is some(position) { @compare_keys(line, position) }
      old_obstacle = attempt_action(() => @old_buffer.perform(action, @old_table))
      new_obstacle =
        attempt_action(() => @new_buffer.perform(action, () => snapshot_of(@new_table.rows())))
      @record_obstacles(line, old_obstacle, new_obstacle)
    }
    :settle(settlement) => {
      new_obstacle = attempt_action(() => @new_buffer.settle(settlement))
      @record_obstacles(line, Obstacle.cannot_settle, new_obstacle)
    }
    :other(write) => {
      old_obstacle = attempt_write(edit @old_table, write)
      new_obstacle = attempt_write(edit @new_table, write)
      @record_obstacles(line, old_obstacle, new_obstacle)
    }
    :save => {
      old_save = save_old(edit @old_buffer, edit @old_table)
      new_plan = saving.save(edit @new_buffer, edit @new_table)
      @events.push((line, :saved(old_save, new_plan)))
    }
    :show => @events.push((line, :shown(@old_buffer.shown(), @new_buffer.shown())))
  }
}

// Once the grids have drifted apart, the same click can land on a different row in each.
fn Run.compare_keys(edit self, line: Int, position: Position) {
  // A missing row is reported when the action is tried.
  old_key = @old_buffer.key_at(position) catch _ { return }
  new_key = @new_buffer.key_at(position) catch _ { return }
  if old_key != new_key {
    @events.push((line, :keys_differ(position, old_key, new_key)))
  }
}

fn Run.record_obstacles(edit self, line: Int, old_obstacle: Obstacle?, new_obstacle: Obstacle?) {
  match (old_obstacle, new_obstacle) {
    (none, none) => {}
    (some(obstacle), none) => @events.push((line, :skipped(:old_side, obstacle)))
    (none, some(obstacle)) => @events.push((line, :skipped(:new_side, obstacle)))
    (some(_), some(obstacle)) => fail ImpossibleLine { line, obstacle }
  }
}

fn attempt_action(perform: fn() fails Rejection) -> Obstacle? {
  perform() catch e { return Obstacle.grid(e) }
  none
}

fn attempt_write(edit target: Table, write: Write) -> Obstacle? {
  target.apply([write]) catch e { return Obstacle.constraint(e.violation) }
  none
}

fn save_old(edit buffer: OldBuffer, edit target: Table) -> OldSave {
  writes = buffer.pending()
  buffer.save(edit target) catch refusal { return OldSave { writes, refusal } }
  OldSave { writes, refusal: none }
}

// Final rows are matched by key, since the two tables may have given out different hidden ids.
type RowsByKey = Map<Value, List<Value>>

fn by_key(rows: [StoredRow]) -> RowsByKey {
  claim if rows.all_distinct(row => row.values.get(key_column)) {
    result.size == rows.size and every row in rows {
      row.values.get(key_column) is some(key) and result.get(key) == row.values
    }
  }

  Map.of(rows, row => (row.values[key_column], row.values))
}

fn differences_between(old_rows: RowsByKey, new_rows: RowsByKey) -> List<Difference> {
  // Every key whose rows differ is reported.
  claim every key: Value {
    if old_rows.get(key) != new_rows.get(key) {
      any found in result { found.key == key }
    }
  }

  // What's reported is what the tables hold, and does differ.
  claim every found in result {
    found.old_row == old_rows.get(found.key)
      and found.new_row == new_rows.get(found.key)
      and found.old_row != found.new_row
  }

  var keys = old_rows.keys() + new_rows.keys().filter(key => not old_rows.has(key))
  prove every key: Value {
    if old_rows.has(key) or new_rows.has(key) { keys.has(key) }
  }

  keys.retain(key => old_rows.get(key) != new_rows.get(key))
  keys.sort_with(sorts_before)
  prove every key: Value {
    if old_rows.get(key) != new_rows.get(key) { keys.has(key) }
  }

  keys.map(key => Difference { key, old_row: old_rows.get(key), new_row: new_rows.get(key) })
}
