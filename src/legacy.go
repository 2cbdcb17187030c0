// The Go side of legacy.stet. It only converts between Stet's types and the console's.
package main

import (
	"errors"

	"queryconsole/console"
)

type Table struct{ inner *console.Table }

func TableCreate(columns []Column) *Table {
	return &Table{console.NewTable(convertAll(columns, toColumn))}
}

func (t *Table) Rows() []StoredRow {
	return convertAll(t.inner.Rows(), func(row console.Row) StoredRow {
		return StoredRow{ID: row.ID, Values: convertAll(row.Values, fromValue)}
	})
}

func (t *Table) Apply(writes []Write) error {
	return fromError(t.inner.Apply(convertAll(writes, toStatement)))
}

type OldBuffer struct{ inner *console.Buffer }

func OldBufferOpen(source *Table) *OldBuffer {
	return &OldBuffer{console.NewBuffer(source.inner)}
}

var rowStates = map[console.State]RowState{
	console.Unchanged: RowStateUnchanged,
	console.Edited:    RowStateEdited,
	console.Added:     RowStateAdded,
	console.Deleted:   RowStateDeleted,
}

func (o *OldBuffer) Shown() []ShownRow {
	return convertAll(o.inner.Rows(), func(row console.GridRow) ShownRow {
		return ShownRow{Values: convertAll(row.Values, fromValue), State: rowStates[row.State]}
	})
}

func (o *OldBuffer) UnsavedCount() Int {
	return o.inner.UnsavedCount()
}

func (o *OldBuffer) KeyAt(position Int) (Value, error) {
	key, err := o.inner.KeyAt(position)
	return fromValue(key), fromError(err)
}

func (o *OldBuffer) Perform(action Action, source *Table) error {
	var err error
	switch action := action.(type) {
	case ActionSet:
		err = o.inner.Set(action.Position, toAssignment(action.Assignment))
	case ActionAdd:
		o.inner.Add(convertAll(action.Assignments, toAssignment))
	case ActionDelete:
		err = o.inner.Delete(action.Position)
	case ActionRevert:
		err = o.inner.Revert(action.Position)
	case ActionSort:
		o.inner.Sort(action.Sorting.Column, action.Sorting.IsDescending)
	case ActionRefresh:
		o.inner.Refresh(source.inner)
	default:
		panic("unknown kind of action")
	}
	return fromError(err)
}

func (o *OldBuffer) Pending() []Write {
	return convertAll(o.inner.Pending(), fromStatement)
}

func (o *OldBuffer) Save(target *Table) error {
	return fromError(o.inner.Save(target.inner))
}

func convertAll[From, To any](items []From, convert func(From) To) []To {
	converted := make([]To, len(items))
	for i, item := range items {
		converted[i] = convert(item)
	}
	return converted
}

func toColumn(column Column) console.Column {
	return console.Column{Name: column.Name, Unique: column.IsUnique}
}

func toValue(value Value) console.Value {
	switch value := value.(type) {
	case ValueNull:
		return console.Value{}
	case ValueNumber:
		return console.Value{Kind: console.Number, Number: value.Value}
	case ValueText:
		return console.Value{Kind: console.Text, Text: value.Value}
	}
	panic("unknown kind of value")
}

func fromValue(value console.Value) Value {
	switch value.Kind {
	case console.Null:
		return ValueNull{}
	case console.Number:
		return ValueNumber{Value: value.Number}
	case console.Text:
		return ValueText{Value: value.Text}
	}
	panic("unknown kind of value")
}

func toAssignment(assignment Assignment) console.Assignment {
	return console.Assignment{Column: assignment.Column, Value: toValue(assignment.Value)}
}

func fromAssignment(assignment console.Assignment) Assignment {
	return Assignment{Column: assignment.Column, Value: fromValue(assignment.Value)}
}

func toStatement(write Write) console.Statement {
	switch write := write.(type) {
	case WriteInsert:
		return console.Insert{Values: convertAll(write.Values, toValue)}
	case WriteUpdate:
		assignments := convertAll(write.Assignments, toAssignment)
		return console.Update{Key: toValue(write.Key), Assignments: assignments}
	case WriteDelete:
		return console.Delete{Key: toValue(write.Key)}
	}
	panic("unknown kind of write")
}

func fromStatement(statement console.Statement) Write {
	switch statement := statement.(type) {
	case console.Insert:
		return WriteInsert{Values: convertAll(statement.Values, fromValue)}
	case console.Update:
		assignments := convertAll(statement.Assignments, fromAssignment)
		return WriteUpdate{Key: fromValue(statement.Key), Assignments: assignments}
	case console.Delete:
		return WriteDelete{Key: fromValue(statement.Key)}
	}
	panic("unknown kind of statement")
}

// fromError turns the console's errors into the port's failures, and leaves nil as it is.
func fromError(err error) error {
	var failed console.StatementError
	switch {
	case errors.As(err, &failed):
		return Refusal{Index: failed.Index, Violation: fromCause(failed.Err)}
	case errors.Is(err, console.ErrNoSuchRow):
		return RejectionNoSuchRow
	case errors.Is(err, console.ErrRowDeleted):
		return RejectionRowDeleted
	}
	return err
}

func fromCause(err error) Violation {
	var noRow console.NoRowError
	var duplicate console.DuplicateError
	switch {
	case errors.As(err, &noRow):
		return ViolationNoRow{Key: fromValue(noRow.Key)}
	case errors.As(err, &duplicate):
		return ViolationDuplicate{Column: duplicate.Column, Value: fromValue(duplicate.Value)}
	case errors.Is(err, console.ErrNullKey):
		return ViolationNullKey{}
	}
	panic(err)
}
