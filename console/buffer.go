package console

import (
	"cmp"
	"errors"
	"slices"
)

// State says what the user has done to a row since the last save.
type State int

const (
	Unchanged State = iota
	Edited
	Added
	Deleted
)

// GridRow is a row as the grid shows it. A deleted row stays in the grid until the next save.
type GridRow struct {
	Values  []Value
	State   State
	loaded  []Value // What was read from the table, or nil for a row that the user added.
	entries []int   // The indexes of the row's statements in the log.
}

var (
	ErrNoSuchRow  = errors.New("the grid has no such row")
	ErrRowDeleted = errors.New("the row is deleted")
)

// Buffer is a grid with a log of edits. Each edit becomes a statement as it's made, and names its
// row by the key that the grid shows at that moment. Nothing is combined or reordered, and nothing
// is compared with what the table holds by the time of the save.
type Buffer struct {
	width      int
	rows       []*GridRow
	log        []Statement // A statement that was reverted is nil.
	sortColumn int
	descending bool
}

// NewBuffer shows a table's rows in the order of their keys.
func NewBuffer(t *Table) *Buffer {
	b := &Buffer{width: t.width, sortColumn: keyColumn}
	b.Refresh(t)
	return b
}

// Rows returns a copy of the grid.
func (b *Buffer) Rows() []GridRow {
	rows := make([]GridRow, len(b.rows))
	for i, row := range b.rows {
		rows[i] = GridRow{Values: slices.Clone(row.Values), State: row.State}
	}
	return rows
}

// UnsavedCount returns how many rows are edited, added or deleted.
func (b *Buffer) UnsavedCount() int {
	count := 0
	for _, row := range b.rows {
		if row.State != Unchanged {
			count++
		}
	}
	return count
}

// KeyAt returns the key that the grid shows at a position. Positions count from 0.
func (b *Buffer) KeyAt(position int) (Value, error) {
	row, err := b.row(position)
	if err != nil {
		return Value{}, err
	}
	return row.Values[keyColumn], nil
}

// Set logs an update of one cell.
func (b *Buffer) Set(position int, assignment Assignment) error {
	row, err := b.liveRow(position)
	if err != nil {
		return err
	}
	b.record(row, Update{Key: row.Values[keyColumn], Assignments: []Assignment{assignment}})
	row.Values[assignment.Column] = assignment.Value
	if row.State == Unchanged {
		row.State = Edited
	}
	return nil
}

// Add logs an insert, and shows the row at the bottom. Its other cells are null.
func (b *Buffer) Add(assignments []Assignment) {
	row := &GridRow{Values: make([]Value, b.width), State: Added}
	for _, assignment := range assignments {
		row.Values[assignment.Column] = assignment.Value
	}
	b.rows = append(b.rows, row)
	b.record(row, Insert{Values: slices.Clone(row.Values)})
}

// Delete logs a delete, even of a row that hasn't been saved yet.
func (b *Buffer) Delete(position int) error {
	row, err := b.liveRow(position)
	if err != nil {
		return err
	}
	b.record(row, Delete{Key: row.Values[keyColumn]})
	row.State = Deleted
	return nil
}

// Revert takes a row's statements out of the log. An added row is then shown as deleted.
func (b *Buffer) Revert(position int) error {
	row, err := b.row(position)
	if err != nil {
		return err
	}
	for _, entry := range row.entries {
		b.log[entry] = nil
	}
	if row.loaded == nil {
		row.State, row.entries = Deleted, nil
	} else {
		*row = *loadedRow(row.loaded)
	}
	return nil
}

// Sort orders the grid by what a column shows, and then by key. It's applied again by each refresh.
func (b *Buffer) Sort(column int, descending bool) {
	b.sortColumn, b.descending = column, descending
	slices.SortStableFunc(b.rows, func(x, y *GridRow) int {
		order := compare(x.Values[column], y.Values[column])
		if descending {
			order = -order
		}
		return cmp.Or(order, compare(x.Values[keyColumn], y.Values[keyColumn]))
	})
}

// Refresh reads the table again. A row with edits is left as it is, and stands in for whichever
// stored row now has the key that it was loaded with.
func (b *Buffer) Refresh(t *Table) {
	b.rows = slices.DeleteFunc(b.rows, func(row *GridRow) bool { return row.State == Unchanged })
	kept := map[Value]bool{}
	for _, row := range b.rows {
		if row.loaded != nil {
			kept[row.loaded[keyColumn]] = true
		}
	}
	for _, stored := range t.Rows() {
		if !kept[stored.Values[keyColumn]] {
			b.rows = append(b.rows, loadedRow(stored.Values))
		}
	}
	b.Sort(b.sortColumn, b.descending)
}

// Pending returns the statements that Save would run.
func (b *Buffer) Pending() []Statement {
	return slices.DeleteFunc(slices.Clone(b.log), func(s Statement) bool { return s == nil })
}

// Save replays the log as one transaction, and reloads the grid. If that fails, the log is kept.
func (b *Buffer) Save(t *Table) error {
	if err := t.Apply(b.Pending()); err != nil {
		return err
	}
	b.rows, b.log = nil, nil
	b.Refresh(t)
	return nil
}

func loadedRow(values []Value) *GridRow {
	return &GridRow{Values: slices.Clone(values), loaded: values}
}

func (b *Buffer) record(row *GridRow, statement Statement) {
	row.entries = append(row.entries, len(b.log))
	b.log = append(b.log, statement)
}

func (b *Buffer) row(position int) (*GridRow, error) {
	if position < 0 || position >= len(b.rows) {
		return nil, ErrNoSuchRow
	}
	return b.rows[position], nil
}

func (b *Buffer) liveRow(position int) (*GridRow, error) {
	row, err := b.row(position)
	if err == nil && row.State == Deleted {
		return nil, ErrRowDeleted
	}
	return row, err
}
