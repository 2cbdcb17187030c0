// What a user sees in a grid and can do there, whichever buffer is behind it.
import ./tables { Assignment, Value }

// A row's place in the grid, counted from 0.
pub type Position = Size

// A deleted row stays in the grid until the next save.
pub type RowState = unchanged | edited | added | deleted

// What someone else is known to have done that conflicts with a row's edits. The changed cells are
// in column order, with the values last read.
pub type Theirs = changed(List<Assignment>) | deleted

// The old buffer knows of no conflicts.
pub data ShownRow { values: List<Value>, state: RowState, theirs: Theirs? = none }

pub data Sorting { column: Size, is_descending: Bool = false }

pub type Action =
  | set(position: Position, assignment: Assignment)
  | add(assignments: List<Assignment>)
  | delete(position: Position)
  | revert(position: Position)
  | sort(sorting: Sorting)
  | refresh

pub fn Action.position(self) -> Position? {
  match self {
    :set(position, _) | :delete(position) | :revert(position) => position
    :add(_) | :sort(_) | :refresh => none
  }
}

// `keep` chooses mine, and `take` chooses theirs.
pub type Choice = mine | theirs

// Only the new buffer can settle conflicts, so this isn't an Action.
pub data Settlement {
  choice: Choice,
  position: Position?,       // This is none for all the rows.
  columns: List<Size> = [],  // If there are none, it settles every known conflict in those rows.
}

// Why a grid can't take an action, or settle anything.
pub type Rejection = no_such_row | row_deleted | no_conflict
