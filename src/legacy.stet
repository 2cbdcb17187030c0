// The older console, which is the Go package in console/. legacy.go answers the port.
import ./tables { Columns, StoredRow, Value, Write }

pub foreign type Table

pub type Violation = no_row(key: Value) | null_key | duplicate(column: Size, value: Value)

// `index` is the position of the write that the table wouldn't take.
pub data Refusal { index: Size, violation: Violation }

pub port Legacy {
  Table.create(columns: Columns) -> Table

  // Returns the rows in the order of their keys.
  Table.rows(self) readonly -> List<StoredRow>

  // Runs the writes as one transaction. Unique columns are checked after each write.
  Table.apply(edit self, writes: [Write]) fails Refusal
}
