// Groups the changed rows into the places at which the next-change key stops.
import ./rows { Row }

// The rows `start..end`.
pub data Change { start: Size, end: Size } where start < end

pub fn find_changes(all_rows: [Row]) -> List<Change> {
  claim every change in result { change.end <= all_rows.size }
  claim every change in result { all_rows[change.start].is_changed() }
  claim are_in_order(result)
  claim cover_changed_rows(result, all_rows)

  var found = List<Change>(), start: Size = 0
  while start < all_rows.size {
    invariant every change in found { change.end <= start }

    // Of the rows so far, exactly the changed ones are covered.
    invariant every at in 0..start {
      all_rows[at].is_changed() == any change in found { change.start <= at < change.end }
    }

    var end: Size = start + 1
    if all_rows[start].is_changed() {
      while end < all_rows.size and continues(all_rows[end - 1], all_rows[end]) { end += 1 }
      found.push(Change { start, end })
    }

    start = end
  }

  found
}

// Each end of a move is a stop of its own. So is each edit inside it, which is easily overlooked.
fn continues(above: Row, row: Row) -> Bool {
  if not row.is_changed() or above.link?.move != row.link?.move { return false }
  if row.link is none { return true }
  starts_edit = not above.kind.is_altered and row.kind.is_altered
  above.moved_side() == row.moved_side() and not starts_edit
}

pub spec fn cover_changed_rows(found: [Change], all_rows: [Row]) -> Bool {
  every at, row in all_rows {
    (row.kind is :edited | :unmatched or row.link is not none)
      == any change in found { change.start <= at < change.end }
  }
}

pub spec fn are_in_order(found: [Change]) -> Bool {
  opaque
  every at, lower in found {
    every above in 0..at { found[above].end <= lower.start }
  }
}
