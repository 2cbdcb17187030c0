// The real Go table is the judge of each order.
import ./fixtures {
  ann, bo, contents, cy, email_column, id_column, people_columns, person, table_of, update,
}
import ./model { by_tag }
import ./tables { snapshot_of }
import ./write_checks { check_combined, check_temporaries, rows_updated }

// Orders the changes, and checks that the table takes the writes.
fn writes_for(start: [List<Value>], changes: [Change]) -> List<Write> {
  var people = table_of(start)
  writes = order_writes(people_columns, snapshot_of(people.rows()), changes)
  people.apply(writes)
  writes
}

fn rekey(row: [Value], id: Int) -> Change { :update(row, [:number(id), row[1], row[2]]) }

test "deletes come first, then updates from the free end of a chain, and then inserts" {
  di = person(1, "cy@x", "Di")
  expect writes_for([ann, bo, cy], [:insert(di), rekey(ann, 2), rekey(bo, 3), :delete(cy)]) == [
    :delete(:number(3)),
    update(2, id_column, :number(3)),
    update(1, id_column, :number(2)),
    :insert(di),
  ]
}

test "a swap parks one row" {
  expect writes_for([ann, bo], [rekey(ann, 2), rekey(bo, 1)]) == [
    update(1, id_column, :number(3)),
    update(2, id_column, :number(1)),
    update(3, id_column, :number(2)),
  ]
}

fn keyed(key: Str) -> List<Value> { [:text(key), :null, :null] }

test "temporary text is none that the table has or is about to have" {
  changes: List<Change> = [
    :update(cy, keyed("~2")),
    :insert(keyed("~3")),
    :update(keyed("a"), keyed("b")),
    :update(keyed("b"), keyed("a")),
  ]
  expect writes_for([keyed("a"), keyed("b"), cy, keyed("~1")], changes)[1]
    == :update(:text("a"), [Assignment { column: id_column, value: :text("~4") }])
}

test "a temporary number is passed over if another row has taken it already" {
  expect writes_for([ann, bo, cy], [rekey(cy, 4), rekey(ann, 2), rekey(bo, 1)]) == [
    update(3, id_column, :number(4)),
    update(1, id_column, :number(5)),
    update(2, id_column, :number(1)),
    update(5, id_column, :number(2)),
  ]
}

test "a temporary number is passed over if another row takes it while this one waits" {
  // Ann is parked for Bo's sake before the search comes to Cy, whose email she wants.
  changes: List<Change> = [
    :update(ann, person(2, "cy@x", "Ann")),
    rekey(bo, 1),
    :update(cy, person(4, "new@x", "Cy")),
  ]
  expect writes_for([ann, bo, cy], changes)[0] == :update(:number(1), [
    Assignment { column: id_column, value: :number(5) },
    Assignment { column: email_column, value: :text("~1") },
  ])
}

test "a temporary number isn't passed over for a row that takes it afterwards" {
  later = each(rekey(cy, 4), Change.insert(person(4, "di@x", "Di")))
  expect writes_for([ann, bo, cy], [rekey(ann, 2), rekey(bo, 1), later])[0]
    == update(1, id_column, :number(4))
}

test "a row can be parked on the number that it wants" {
  changes: List<Change> = [
    :update(ann, person(3, "bo@x", "Ann")),
    :update(bo, person(2, "ann@x", "Bo")),
  ]
  expect writes_for([ann, bo], changes)[1..]
    == [update(2, email_column, :text("ann@x")), update(3, email_column, :text("bo@x"))]
}

// Swaps the first two keys, then the next two, and so on. Returns the temporary keys.
fn keys_parked_on(ids: [Int]) -> List<Value> {
  rows = ids.map(id => person(id, "{id}@x", "Ann"))
  changes = List.filled_by(ids.size, at => rekey(rows[at], ids[at ^ 1]))
  writes_for(rows, changes).chunks(3).map(swap => {
    :update(key, _) = swap[2] else panic("a swap has only updates")
    key
  })
}

test "after the largest 64-bit number, temporary numbers go on from 1" {
  top = Int.max_value()
  expect keys_parked_on([top, Int.min_value()]) == [:number(1)]
  expect keys_parked_on([1, 2, 4, top - 1, 7, 8]) == [:number(top), :number(3), :number(5)]
}

test "they also go on from 1 if another row has just taken the largest" {
  top = Int.max_value()
  last = person(top - 1, "cy@x", "Cy")
  expect writes_for([ann, bo, last], [rekey(last, top), rekey(ann, 2), rekey(bo, 1)])[1]
    == update(1, id_column, :number(3))
}

// Every way to give `count` rows different numbers below `limit`.
fn arrangements(count: Int, limit: Int) -> List<List<Int>> {
  if count == 0 { return [[]] }
  var longer = List<List<Int>>()
  for shorter in arrangements(count - 1, limit) {
    for number in 0..limit {
      if not shorter.has(number) { longer.push(shorter + [number]) }
    }
  }

  longer
}

type Rearranged { before: List<List<Value>>, after: List<List<Value>>, writes: List<Write> }

// Row n starts with n in every cell, and moves to ids[n] and emails[n].
fn rearrange(ids: [Int], emails: [Int]) -> Rearranged {
  before = List.filled_by(ids.size, n => List.filled(3, Value.number(n)))
  after = List.filled_by(ids.size, n => [ids[n], emails[n], n].map(number => Value.number(number)))
  changes = List.filled_by(ids.size, n => Change.update(before[n], after[n]))

  var people = table_of(before)
  stored = people.rows()
  writes = order_writes(people_columns, snapshot_of(stored), changes)
  people.apply(writes)
  saved = snapshot_of(people.rows())
  expect stored.map(row => saved[row.id]) == after
  Rearranged { before, after, writes }
}

test "every rearrangement of two unique columns in four rows goes through" {
  set_time_limit(120s)
  for ids in arrangements(4, 5) {
    for emails in arrangements(4, 5) {
      done = rearrange(ids, emails)
      expect done.writes.size < 8

      // A row that stays put gets an empty update here, but a save has no change for it.
      writes = done.writes.filter(write => write is not :update(_, []))
      check_combined(writes, by_tag(done.before), by_tag(done.after), people_columns)
      check_temporaries(writes, by_tag(done.before), by_tag(done.after), people_columns)
    }
  }
}

fn as_text(row: [Value]) -> List<Value> { [:text("{row[0]}"), :text("{row[1]}"), row[2]] }

test "numbers take the same writes as text does, to the same rows in the same order" {
  set_time_limit(120s)
  for ids in arrangements(3, 5) {
    for emails in arrangements(3, 5) {
      done = rearrange(ids, emails)
      before = done.before.map(as_text)
      changes = List.filled_by(3, n => Change.update(before[n], as_text(done.after[n])))
      expect rows_updated(done.writes, by_tag(done.before)).map(row => row[2])
        == rows_updated(writes_for(before, changes), by_tag(before)).map(row => row[2])
    }
  }
}

test "a long chain needs no extra write, and a long cycle just one" {
  size = 2000
  same = List.filled_by(size, n => n)
  expect rearrange(same.map(n => n + 1), same).writes.size == size
  expect rearrange(same.map(n => (n + 1) % size), same).writes.size == size + 1
}
