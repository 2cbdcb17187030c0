// Sessions for tests, either written out or drawn at random.
import random
import ./fixtures { people_columns }
import ./grids { Choice, Settlement, Sorting }
import ./sessions { Command, Session, StartingRow, Step }
import ./tables { Assignment, Value }

// The first step is on line 4.
pub fn two_row_session(steps: [Str]) -> Session {
  sessions.parse("columns id name\nrow 1 Ann\nrow 2 Bo\n" + steps.join("\n"))
}

const width = people_columns.size

// There are few values, so that rows often want the same one. They're in sorted order.
pub const few_values: List<Value> = [
  :null,
  :number(0),
  :number(1),
  :number(2),
  :text("1"),
  :text("~1"),
]

pub const starting_rows = few_values[1..5].map(value => List.filled(width, value))

// The steps are usually drawn by `any_command`.
pub fn random_session(take steps: List<Step>) -> Session {
  rows = starting_rows.map(values => StartingRow { line: 0, values })
  Session { columns: people_columns, rows, steps }
}

fn any_value(edit rng: random.Rng) -> Value { few_values[rng.below(few_values.size)] }

fn any_assignment(edit rng: random.Rng) -> Assignment {
  Assignment { column: rng.below(width), value: any_value(edit rng) }
}

fn any_settlement(edit rng: random.Rng) -> Settlement {
  Settlement {
    choice: Choice.all[rng.below(2)],
    position: if rng.below(2) == 0 { some(rng.below(5)) } else { none },
    columns: List.filled_by(rng.below(2), _ => rng.below(width)),
  }
}

// It may name a row that's missing or deleted, find nothing to settle, or be a write that the
// table refuses.
pub fn any_command(edit rng: random.Rng) -> Command {
  position = rng.below(5)
  match rng.below(36) {
    0..=3 => :action(:set(position, any_assignment(edit rng)))
    4 => :action(:add(List.filled_by(rng.below(5), _ => any_assignment(edit rng))))
    5 => :action(:delete(position))
    6..=9 => :action(:revert(position))
    10 => :action(:sort(Sorting { column: rng.below(width), is_descending: rng.below(2) == 0 }))
    11 | 12 => :action(:refresh)
    13 => :other(:delete(any_value(edit rng)))
    14 | 15 => :other(:insert(List.filled_by(width, _ => any_value(edit rng))))
    16..=19 => :other(:update(any_value(edit rng), [any_assignment(edit rng)]))
    20 => :show
    21..=23 => :save
    else => :settle(any_settlement(edit rng))
  }
}
