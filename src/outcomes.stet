// What the table would hold after some changes, if their order didn't matter. This is only for
// claims.
import ./replaying { Contents }
import ./rows { Change }
import ./tables { Value }

pub spec fn row_before(change: Change) -> List<Value>? {
  if change is :update(before, _) | :delete(before) { before } else { none }
}

pub spec fn row_after(change: Change) -> List<Value>? {
  if change is :update(_, after) | :insert(after) { after } else { none }
}

pub spec fn place_changed(start: Contents, change: Change) -> Int? {
  if change is :insert(_) { none } else { start.find_where(row => row == row_before(change)) }
}

// Each update or delete is of a row that the table has, and no two are of the same one.
pub spec fn can_be_made(start: Contents, changes: [Change]) -> Bool {
  every i, change in changes {
    change is :insert(_)
      or (place_changed(start, change) is some(place)
        and every j in 0..i { place_changed(start, changes[j]) != place })
  }
}

pub spec fn outcome(start: Contents, changes: [Change]) -> Contents {
  changed(start, changes) + inserted(changes)
}

pub spec fn changed(start: Contents, changes: [Change]) -> Contents {
  claim result.size == start.size

  last = changes.last() else return start
  rows = changed(start, changes[..changes.size - 1])
  place = place_changed(start, last) else return rows
  rows.with_item_at(place, row_after(last))
}

pub spec fn inserted(changes: [Change]) -> Contents {
  last = changes.last() else return []
  rows = inserted(changes[..changes.size - 1])
  if last is :insert(after) { rows + [some(after)] } else { rows }
}

// A row is as the one change to it left it, or else as it was.
pub proof fn changed_at(start: Contents, changes: [Change], place: Int) {
  require can_be_made(start, changes), 0 <= place < start.size

  spec row = changed(start, changes)[place]
  claim every change in changes {
    place_changed(start, change) != place or row == row_after(change)
  }

  claim row == start[place] or any change in changes { place_changed(start, change) == place }

  if changes.size > 0 { changed_at(start, changes[..changes.size - 1], place) }
}
