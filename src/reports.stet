// Puts a comparison into words. Values are written as a session file would give them.
import unicode
import ./comparing { Comparison, Difference, Event, Obstacle, OldSave, Side }
import ./grids { ShownRow }
import ./legacy { Violation }
import ./saving { Conflict, Plan }
import ./spelling { value_text }
import ./tables { Assignment, Column, Value, Write, key_column }

pub fn render(columns: [Column], comparison: Comparison) -> Text {
  var report = Report { columns }
  for (line, event) in comparison.events { report.add_event(line, event) }
  report.add_unsaved(:old_side, comparison.old_unsaved)
  report.add_unsaved(:new_side, comparison.new_unsaved)
  report.add_differences(comparison.differences)
  report.text
}

type Report { columns: [Column], text: Text = "" }

fn Report.add(edit self, depth: Size, line: Str) { @text.add("{"  ".repeat(depth)}{line}\n") }

table side_name(side: Side) -> Str {
  :old_side => "old"
  :new_side => "new"
}

fn Report.add_event(edit self, line: Int, event: Event) {
  match event {
    :saved(old_save, new_plan) => {
      @add(0, "line {line}: save")
      @add_old_save(old_save)
      @add_new_plan(new_plan)
    }
    :shown(old_rows, new_rows) => {
      @add(0, "line {line}: show")
      @add_grid(:old_side, old_rows)
      @add_grid(:new_side, new_rows)
    }
    :keys_differ(position, old_key, new_key) => {
      keys = "{key_text(@columns, old_key)} in the old grid, but {key_text(@columns, new_key)}"
      @add(0, "line {line}: #{position + 1} is {keys} in the new")
    }
    :skipped(side, obstacle) => {
      reason = obstacle_text(@columns, obstacle)
      @add(0, "line {line}: skipped on the {side_name(side)} side: {reason}")
    }
  }
}

fn Report.add_old_save(edit self, old_save: OldSave) {
  refusal = old_save.refusal else return @add_saved(:old_side, old_save.writes)
  @add(1, "old: refused, nothing written")
  for index, write in old_save.writes {
    remark = if index == refusal.index {
      "  <- {violation_text(@columns, refusal.violation)}"
    } else {
      ""
    }

    @add(2, write_text(@columns, write) + remark)
  }
}

fn Report.add_new_plan(edit self, plan: Plan) {
  match plan {
    :writes(writes) => @add_saved(:new_side, writes)
    :conflicts(conflicts) => {
      @add(1, "new: {conflicts.size.with_noun("conflict", "conflicts")}, nothing written")
      for conflict in conflicts { @add(2, conflict_text(@columns, conflict)) }
    }
  }
}

fn Report.add_saved(edit self, side: Side, writes: [Write]) {
  @add(1, "{side_name(side)}: saved with {writes.size.with_noun("write", "writes")}")
  for write in writes { @add(2, write_text(@columns, write)) }
}

fn Report.add_grid(edit self, side: Side, rows: [ShownRow]) {
  var lines: List<List<Text>> = [["{side_name(side)}:"] + @columns.map(column => column.name)]
  for position, row in rows {
    var cells: List<Text> = ["#{position + 1}"] + row.values.map(value_text)
    if row.state is not :unchanged { cells.push("({state_text(@columns, row)})") }
    lines.push(cells)
  }

  for line in unicode.format_table(lines, [:right]).lines() { @add(1, line) }
}

fn Report.add_unsaved(edit self, side: Side, count: Size) {
  if count == 0 { return }
  @add(0, "left unsaved on the {side_name(side)} side: {count.with_noun("row", "rows")}")
}

fn Report.add_differences(edit self, differences: [Difference]) {
  if differences.is_empty() { return @add(0, "final rows are the same") }
  @add(0, differences.size.with_noun("final row differs", "final rows differ"))
  for difference in differences {
    @add_final_row(:old_side, difference.key, difference.old_row)
    @add_final_row(:new_side, difference.key, difference.new_row)
  }
}

fn Report.add_final_row(edit self, side: Side, key: Value, row: List<Value>?) {
  text = if row is some(values) {
    row_text(@columns, values)
  } else {
    "no row has {key_text(@columns, key)}"
  }

  @add(1, "{side_name(side)}: {text}")
}

fn state_text(columns: [Column], row: ShownRow) -> Text {
  match row.theirs {
    none => row.state.name
    some(:changed(cells)) => "{row.state.name}; theirs: {cells_text(columns, cells)}"
    some(:deleted) => "{row.state.name}; theirs: deleted"
  }
}

fn write_text(columns: [Column], write: Write) -> Text {
  match write {
    :insert(values) => "insert {row_text(columns, values)}"
    :update(key, cells) => "update {key_text(columns, key)} set {cells_text(columns, cells)}"
    :delete(key) => "delete {key_text(columns, key)}"
  }
}

fn conflict_text(columns: [Column], conflict: Conflict) -> Text {
  match conflict {
    :interference(:cell_changed(key, column, base, theirs)) => {
      change = "{columns[column].name} from {value_text(base)} to {value_text(theirs)}"
      "{key_text(columns, key)}: someone else changed {change}"
    }
    :interference(:row_deleted(key)) => "{key_text(columns, key)}: someone else deleted the row"
    :duplicate(slot) => "more than one row would have {cell_text(columns[slot.column], slot.value)}"
    :null_key(row) => "a row would have no key: {row_text(columns, row)}"
  }
}

pub fn obstacle_text(columns: [Column], obstacle: Obstacle) -> Text {
  match obstacle {
    :grid(:no_such_row) => "the grid has no such row"
    :grid(:row_deleted) => "that row is deleted"
    :grid(:no_conflict) => "there's no conflict to settle"
    :constraint(violation) => violation_text(columns, violation)
    :cannot_settle => "it can't settle conflicts"
  }
}

fn violation_text(columns: [Column], violation: Violation) -> Text {
  match violation {
    :no_row(key) => "no row has {key_text(columns, key)}"
    :null_key => "{columns[key_column].name} can't be null"
    :duplicate(column, value) => "another row has {cell_text(columns[column], value)}"
  }
}

fn row_text(columns: [Column], values: [Value]) -> Text {
  List.filled_by(values.size, column => cell_text(columns[column], values[column])).join(" ")
}

fn cells_text(columns: [Column], cells: [Assignment]) -> Text {
  cells.map(cell => cell_text(columns[cell.column], cell.value)).join(" ")
}

fn key_text(columns: [Column], key: Value) -> Text { cell_text(columns[key_column], key) }

fn cell_text(column: Column, value: Value) -> Text { "{column.name}={value_text(value)}" }
