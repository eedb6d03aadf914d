// Works out where the rows of one copy have gone since an earlier look at it. A row's text isn't
// enough to go by, since rows can read the same, and its number changes when one above is put back.
import crc
import ./entry { Entry, Row }

// A checksum of a row's even columns, beside one of its odd columns. So a row keeps half of its
// fingerprint when one cell is corrected. These are saved, so the way they're made can't change.
pub type Fingerprint = u32

// One fingerprint for each row of a copy.
pub type Outline = List<Fingerprint>

pub fn of(rows: [Row]) -> Outline { rows.map(row => fingerprint(row)) }

fn fingerprint(row: [Entry]) -> Fingerprint {
  var halves = [u32(0); 2]
  for column, cell in row {
    halves[column % 2] = crc.crc32(crc.crc32(halves[column % 2], cell.key), "\t")
  }

  (halves[0] <<% 16) | (halves[1] & 0xffff)
}

// Returns whether one row could be the other with a cell corrected.
pub fn are_alike(one: Fingerprint, other: Fingerprint) -> Bool {
  (one >> 16) == (other >> 16) or (one & 0xffff) == (other & 0xffff)
}

// Correcting a cell and typing on is a likelier story than putting a row back, so it costs less.
const correction_cost = 1
const append_cost = 8  // For a row that's typed past where the copy used to end.
const row_cost = 10    // For a row that's put in, taken out or replaced.

type Edit = keep | remove | insert

// Returns where each row of `then` is in `now`, going by the cheapest edits that turn one into the
// other. That's none if it was retyped or removed, or if equally cheap edits disagree about it.
pub fn follow(then: [Fingerprint], now: [Fingerprint]) -> List<Size?> {
  claim result.size == then.size
  claim if now.starts_with(then) {
    every row in 0..then.size { result[row] == row }
  }

  if now.starts_with(then) { return List.filled_by(then.size, row => Size.of(row)) }

  // Every cheapest series of edits lies between the one that removes soonest and the one that
  // inserts soonest, so they all agree wherever those two do.
  best = best_next_edits(then, now)
  highest = kept_rows(then, now, (i, j) => best[i][j].0)
  lowest = kept_rows(then, now, (i, j) => best[i][j].1)
  List.filled_by(then.size, row => if highest[row] == lowest[row] { highest[row] } else { none })
}

fn kept_rows(
  then: [Fingerprint],
  now: [Fingerprint],
  next_edit: fn(Size, Size) -> Edit,
) -> List<Size?> {
  var places = List<Size?>.filled(then.size, none), i: Size = 0, j: Size = 0
  while i < then.size and j < now.size {
    next = next_edit(i, j)
    if next is :keep and then[i] == now[j] { places[i] = j }
    if next is not :insert { i += 1 }
    if next is not :remove { j += 1 }
  }

  places
}

// Item [i][j] has two edits that each begin a cheapest way from then[i..] to now[j..]. A tie goes
// to removing in the first, and to inserting in the second.
fn best_next_edits(then: [Fingerprint], now: [Fingerprint]) -> List<List<(Edit, Edit)>> {
  var best = List.filled(then.size, List.filled(now.size, (Edit.keep, Edit.keep)))
  var costs_below = List.filled(now.size + 1, 0)
  for j in reverse 0..now.size {
    costs_below[j] = costs_below[j + 1] + if j < then.size { row_cost } else { append_cost }
  }

  for i in reverse 0..then.size {
    var costs = List.filled(now.size + 1, costs_below[now.size] + row_cost)
    for j in reverse 0..now.size {
      keeping = costs_below[j + 1] + retyping_cost(then[i], now[j])
      (removing, inserting) = (costs_below[j] + row_cost, costs[j + 1] + row_cost)
      least = min(keeping, min(removing, inserting))
      costs[j] = least
      best[i][j] = (
        if removing == least { :remove } else if keeping == least { :keep } else { :insert },
        if inserting == least { :insert } else if keeping == least { :keep } else { :remove },
      )
    }

    costs_below = costs
  }

  best
}

fn retyping_cost(then: Fingerprint, now: Fingerprint) -> Int {
  if then == now { 0 } else if are_alike(then, now) { correction_cost } else { row_cost }
}
