// The older console, which is the Go package in console/. legacy.go answers the port.
import ./grids { Action, Position, Rejection, ShownRow }
import ./tables { Columns, StoredRow, Value, Write }

pub foreign type Table

// The buffer that replays every edit literally.
pub foreign type OldBuffer

pub type Violation = no_row(key: Value) | null_key | duplicate(column: Size, value: Value)

// `index` is the position of the write that the table wouldn't take.
pub data Refusal { index: Size, violation: Violation }

pub port Legacy {
  Table.create(columns: Columns) -> Table

  // Returns the rows in the order of their keys.
  Table.rows(self) readonly -> List<StoredRow>

  // Runs the writes as one transaction. Unique columns are checked after each write.
  Table.apply(edit self, writes: [Write]) fails Refusal

  OldBuffer.open(source: Table) -> OldBuffer
  OldBuffer.shown(self) readonly -> List<ShownRow>
  OldBuffer.unsaved_count(self) readonly -> Size
  OldBuffer.key_at(self, position: Position) readonly -> Value fails Rejection
  OldBuffer.perform(edit self, action: Action, source: Table) fails Rejection

  // Returns the writes that `save` would run.
  OldBuffer.pending(self) readonly -> List<Write>
  OldBuffer.save(edit self, edit target: Table) fails Refusal
}
