// Package console is the older query console: an in-memory table, and a change buffer that replays
// every edit literally.
package console

import "cmp"

// Kind is the type of a Value. The kinds are declared in the order in which they sort.
type Kind int

const (
	Null Kind = iota
	Number
	Text
)

// Value is what a cell holds. As in SQLite, any cell may hold any kind. The zero Value is null.
type Value struct {
	Kind   Kind
	Number int
	Text   string
}

func compare(a, b Value) int {
	return cmp.Or(
		cmp.Compare(a.Kind, b.Kind),
		cmp.Compare(a.Number, b.Number),
		cmp.Compare(a.Text, b.Text),
	)
}
