package console

import (
	"errors"
	"fmt"
	"slices"
)

// The first column is the key, which is unique and never null.
const keyColumn = 0

// Column describes a column. Any number of rows may hold null in a unique one, except in the key.
type Column struct {
	Name   string
	Unique bool
}

// Row is a stored row. Its ID outlasts changes to its key, and is never used again.
type Row struct {
	ID     int
	Values []Value
}

// Assignment gives a value to the column at an index.
type Assignment struct {
	Column int
	Value  Value
}

// Statement is an Insert, an Update or a Delete.
type Statement interface {
	// resolve works out what the statement would do to the table, without doing it.
	resolve(t *Table) (rowChange, error)
}

type Insert struct{ Values []Value }

type Update struct {
	Key         Value
	Assignments []Assignment
}

type Delete struct{ Key Value }

// rowChange holds a row's values before and after a statement. Nil means that there's no such row.
type rowChange struct {
	id            int
	before, after []Value
}

var ErrNullKey = errors.New("the key is null")

type NoRowError struct{ Key Value }

func (e NoRowError) Error() string { return "no row has that key" }

type DuplicateError struct {
	Column int
	Value  Value
}

func (e DuplicateError) Error() string { return fmt.Sprintf("duplicate in column %d", e.Column) }

// StatementError says which statement of a transaction failed, counting from 0.
type StatementError struct {
	Index int
	Err   error
}

func (e StatementError) Error() string { return fmt.Sprintf("statement %d: %v", e.Index, e.Err) }
func (e StatementError) Unwrap() error { return e.Err }

// Table is an in-memory table. Apply needs exclusive access to it.
type Table struct {
	width   int
	rows    map[int][]Value
	indexes []uniqueIndex // The key's comes first.
	lastID  int
}

// uniqueIndex maps each value in a unique column, apart from null, to the ID of its row.
type uniqueIndex struct {
	column int
	ids    map[Value]int
}

func NewTable(columns []Column) *Table {
	t := &Table{width: len(columns), rows: map[int][]Value{}}
	for i, column := range columns {
		if i == keyColumn || column.Unique {
			t.indexes = append(t.indexes, uniqueIndex{column: i, ids: map[Value]int{}})
		}
	}
	return t
}

// Rows returns a copy of the rows, in the order of their keys.
func (t *Table) Rows() []Row {
	rows := make([]Row, 0, len(t.rows))
	for id, values := range t.rows {
		rows = append(rows, Row{ID: id, Values: slices.Clone(values)})
	}
	slices.SortFunc(rows, func(a, b Row) int {
		return compare(a.Values[keyColumn], b.Values[keyColumn])
	})
	return rows
}

// Apply runs the statements as one transaction, and checks the unique columns after each. If one
// fails, it undoes the rest and returns a StatementError.
func (t *Table) Apply(statements []Statement) error {
	var done []rowChange
	for i, statement := range statements {
		change, err := statement.resolve(t)
		if err == nil {
			err = t.check(change)
		}
		if err != nil {
			for _, undone := range slices.Backward(done) {
				t.store(undone.id, undone.before)
			}
			return StatementError{Index: i, Err: err}
		}
		t.store(change.id, change.after)
		done = append(done, change)
	}
	return nil
}

func (s Insert) resolve(t *Table) (rowChange, error) {
	return rowChange{id: t.lastID + 1, after: slices.Clone(s.Values)}, nil
}

func (s Update) resolve(t *Table) (rowChange, error) {
	id, err := t.find(s.Key)
	if err != nil {
		return rowChange{}, err
	}
	after := slices.Clone(t.rows[id])
	for _, assignment := range s.Assignments {
		after[assignment.Column] = assignment.Value
	}
	return rowChange{id: id, before: t.rows[id], after: after}, nil
}

func (s Delete) resolve(t *Table) (rowChange, error) {
	id, err := t.find(s.Key)
	if err != nil {
		return rowChange{}, err
	}
	return rowChange{id: id, before: t.rows[id]}, nil
}

func (t *Table) find(key Value) (int, error) {
	id, found := t.indexes[0].ids[key]
	if !found {
		return 0, NoRowError{Key: key}
	}
	return id, nil
}

func (t *Table) check(change rowChange) error {
	if change.after == nil {
		return nil
	}
	if change.after[keyColumn].Kind == Null {
		return ErrNullKey
	}
	for _, index := range t.indexes {
		value := change.after[index.column]
		if holder, taken := index.ids[value]; taken && holder != change.id {
			return DuplicateError{Column: index.column, Value: value}
		}
	}
	return nil
}

// store sets a row's values, or removes the row if they're nil.
func (t *Table) store(id int, values []Value) {
	if previous, exists := t.rows[id]; exists {
		for _, index := range t.indexes {
			delete(index.ids, previous[index.column])
		}
		delete(t.rows, id)
	}
	if values == nil {
		return
	}
	t.rows[id] = values
	t.lastID = max(t.lastID, id)
	for _, index := range t.indexes {
		if value := values[index.column]; value.Kind != Null {
			index.ids[value] = id
		}
	}
}
