// Finds a difference again after the volunteers have changed their files.
import ./difference { Spot }
import ./outline { Outline, follow }

// Both copies of a page at one moment.
pub data Snapshot { first: Outline, second: Outline }

// A difference, and the page as it was when someone looked at it.
pub data Bookmark { snapshot: Snapshot, spot: Spot }

pub fn Bookmark.leads_to(self, later: Bookmark) -> Bool {
  Moves(@snapshot, later.snapshot).lead(@spot, later.spot)
}

// Where the rows of one snapshot are in another.
pub data Moves { first: List<Size?>, second: List<Size?> }

pub fn Moves.new(then: Snapshot, now: Snapshot) -> Moves {
  Moves { first: follow(then.first, now.first), second: follow(then.second, now.second) }
}

// A difference is the same one if it reads the same, and its row was followed there in one copy,
// and in neither to somewhere else.
pub fn Moves.lead(self, then: Spot, now: Spot) -> Bool {
  (first, second) = (moved(@first, then.first_row), moved(@second, then.second_row))
  (first is not none or second is not none)
    and (first is none or first == now.first_row)
    and (second is none or second == now.second_row)
    and then.subject.reads_like(now.subject)
}

fn moved(places: [Size?], row: Size?) -> Size? { try places.get(try row) }
