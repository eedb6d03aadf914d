// Finds a difference again after the volunteers have changed their files.
import ./naming { Spot }
import ./outline { Fingerprint, Outline, follow }

// Both copies of a page at one moment.
pub data Snapshot { first: Outline, second: Outline }

// A difference, and the page as it was when someone looked at it. naming.stet has the other ways
// to name one.
pub data Bookmark { snapshot: Snapshot, spot: Spot }

pub fn Bookmark.leads_to(self, later: Bookmark) -> Bool {
  spec then = @spot
  spec now = later.spot
  spec first_grew = only_grew(@snapshot.first, later.snapshot.first, then.first_row)
  spec second_grew = only_grew(@snapshot.second, later.snapshot.second, then.second_row)
  spec reads_the_same = then.subject.first == now.subject.first
    and then.subject.second == now.subject.second
    and then.subject.column == now.subject.column
    and then.subject.is_moved == now.subject.is_moved
    and if then.ditto is some(key) { now.ditto == key }

  // While both copies just grow, a bookmark leads to the same column of the same two rows.
  claim if first_grew
      and second_grew
      and (then.first_row is not none or then.second_row is not none) {
    result
      == (reads_the_same and now.first_row == then.first_row and now.second_row == then.second_row)
  }

  // It never leads to another row of a copy that has just grown, whatever is done to the other.
  claim if result and first_grew { now.first_row == then.first_row }
  claim if result and second_grew { now.second_row == then.second_row }
  claim if result { reads_the_same }

  Moves(@snapshot, later.snapshot).lead(@spot, later.spot)
}

// A copy that had this row has changed only by rows that were added to its end, if at all.
spec fn only_grew(then: [Fingerprint], now: [Fingerprint], row: Size?) -> Bool {
  then.is_prefix_of(now) and if row is some(at) { at < then.size } else { true }
}

// Where the rows of one snapshot are in another.
pub data Moves { first: List<Size?>, second: List<Size?> }

pub fn Moves.new(then: Snapshot, now: Snapshot) -> Moves {
  Moves { first: follow(then.first, now.first), second: follow(then.second, now.second) }
}

// A difference is the same one if it reads the same, one copy's row was followed there, and the
// other copy doesn't say otherwise.
pub fn Moves.lead(self, then: Spot, now: Spot) -> Bool {
  (vouches(@first, then.first_row, now.first_row)
      or vouches(@second, then.second_row, now.second_row))
    and allows(@first, then.first_row, now.first_row)
    and allows(@second, then.second_row, now.second_row)
    and then.subject.reads_like(now.subject)
    and (then.ditto is none or then.ditto == now.ditto)
}

fn vouches(places: [Size?], then: Size?, now: Size?) -> Bool {
  now is not none and moved(places, then) == now
}

// A row that was lost may be any that isn't known to be some other row.
fn allows(places: [Size?], then: Size?, now: Size?) -> Bool {
  if then is none or now is none { return then == now }
  if moved(places, then) is some(row) { row == now } else { not places.has(now) }
}

fn moved(places: [Size?], row: Size?) -> Size? { try places.get(try row) }
