// Lines up the rows of two copies of a page. The rows all have the same number of entries.
import ./entry { Row, common_ends, compare, resemble }
import ./mark
import ./shift

// Each step uses up the next row of one copy, or of both.
pub type Step = both | first_only | second_only

// Two rows cost up to about 100 to pair, by how unlike they are. So they're left unpaired if that's
// more than the cost of two skips.
const unlike_cost = 100
const similar_cost = 40
const skip_cost = 38

// A gap at the end of an unfinished copy is cheaper, so that the row that was typed last isn't
// paired with a lookalike further down the page.
const not_reached_cost = 33

// This outweighs that discount, so an exact match just past a skipped row wins even on a wide form.
const inexact_cost = skip_cost - not_reached_cost + 1

// This many of a row's marks add nothing to the cost of skipping it. To pair, they cost more than
// one wrong cell, and less than a wrong cell and a slip. That's how unlike a mark's neighbor a row
// has to be before it goes with the mark instead.
const free_marks = 3

// A marked line was plainly skipped if the rows around it are next to each other in the other copy.
const plain_skip_cost = skip_cost / 2

pub fn align(
  first: [Row],
  second: [Row],
  is_first_finished: Bool,
  is_second_finished: Bool,
) -> List<Step> {
  claim uses_every_row(result, first.size, second.size)

  // Copies that are the same except for one skipped row have one gap, and their other rows are all
  // paired with equal ones.
  claim if is_first_finished and is_second_finished {
    every skipped in 0..first.size {
      if lacks_only(first, second, skipped) {
        any gap in 0..first.size {
          is_only_gap(result, gap, :first_only) and lacks_only(first, second, gap)
        }
      }
    }
  }

  claim if is_first_finished and is_second_finished {
    every skipped in 0..second.size {
      if lacks_only(second, first, skipped) {
        any gap in 0..second.size {
          is_only_gap(result, gap, :second_only) and lacks_only(second, first, gap)
        }
      }
    }
  }

  (start, same_end) = common_ends(first, second)
  end = if is_first_finished and is_second_finished { same_end } else { 0 }
  middle = cheapest_steps(
    first[start..first.size - end],
    second[start..second.size - end],
    is_first_finished,
    is_second_finished,
  )
  List.filled(start, Step.both) + middle + List.filled(end, Step.both)
}

pub spec fn uses_every_row(steps: [Step], first_rows: Int, second_rows: Int) -> Bool {
  steps.count(step => step is not :second_only) == first_rows
    and steps.count(step => step is not :first_only) == second_rows
}

// `short` is `whole` without the row at `skipped`.
spec fn lacks_only(whole: [Row], short: [Row], skipped: Int) -> Bool {
  whole.size == short.size + 1 and every at in 0..short.size {
    short[at] == whole[if at < skipped { at } else { at + 1 }]
  }
}

spec fn is_only_gap(steps: [Step], gap: Int, kind: Step) -> Bool {
  gap < steps.size and every at in 0..steps.size {
    steps[at] == if at == gap { kind } else { :both }
  }
}

fn cheapest_steps(
  first: [Row],
  second: [Row],
  is_first_finished: Bool,
  is_second_finished: Bool,
) -> List<Step> {
  claim uses_every_row(result, first.size, second.size)
  claim if first.size == 1 and second.is_empty() { result == [:first_only] }
  claim if first.is_empty() and second.size == 1 { result == [:second_only] }

  best = best_next_steps(first, second, is_first_finished, is_second_finished)
  var steps = List<Step>(), i = 0, j = 0
  while i < first.size and j < second.size {
    invariant uses_every_row(steps, i, j) and steps.size <= i + j

    step = best[i][j]
    steps.push(step)
    if step is not :second_only { i += 1 }
    if step is not :first_only { j += 1 }
  }

  steps
    + List.filled(first.size - i, Step.first_only)
    + List.filled(second.size - j, Step.second_only)
}

// Item [i][j] is the step that begins the cheapest alignment of first[i..] with second[j..]. A tie
// goes to pairing, which puts a gap as far down the page as it can be.
fn best_next_steps(
  first: [Row],
  second: [Row],
  is_first_finished: Bool,
  is_second_finished: Bool,
) -> List<List<Step>> {
  var best = List.filled(first.size, List.filled(second.size, Step.both))
  (first_gaps, second_gaps) = (gaps(first), gaps(second))
  var costs_below = List.filled(second.size + 1, 0)
  for j in reverse 0..second.size {
    costs_below[j] = costs_below[j + 1] + second_gaps[j].cost(first, first.size, is_first_finished)
  }

  for i in reverse 0..first.size {
    at_end = costs_below[second.size] + first_gaps[i].cost(second, second.size, is_second_finished)
    var costs = List.filled(second.size + 1, at_end)
    for j in reverse 0..second.size {
      first_alone = costs_below[j] + first_gaps[i].cost(second, j, is_second_finished)
      second_alone = costs[j + 1] + second_gaps[j].cost(first, i, is_first_finished)
      skipping = min(first_alone, second_alone)
      pairing = costs_below[j + 1] + pair_cost(first[i], second[j])
      costs[j] = min(skipping, pairing)
      if skipping < pairing {
        best[i][j] = if first_alone <= second_alone { :first_only } else { :second_only }
      }
    }

    costs_below = costs
  }

  best
}

// What it takes to leave a row unpaired. `above` and `below` are the nearest rows with no
// surcharge.
data Gap { surcharge: Int, above: read Row?, below: read Row? }

fn gaps(rows: [Row]) -> List<Gap> {
  surcharges = rows.map(row => surcharge(row))
  var found = List<Gap>()
  for at, extra in surcharges {
    above = surcharges[..at].find_last_where(other => other == 0)
    below = surcharges[at + 1..].find_where(other => other == 0)
    found.push(Gap {
      surcharge: extra,
      above: if above is some(line) { rows[line] } else { none },
      below: if below is some(line) { rows[at + 1 + line] } else { none },
    })
  }

  found
}

// Marks cost something to pair, so they have to cost nearly as much to skip. Otherwise the row that
// they stand for would sooner be paired with its sister on the next line.
fn surcharge(row: Row) -> Int {
  start = mark.unread_from(row)
  unread = row[..start].count(cell => cell.kind is :unreadable) + row.size - start
  if unread <= free_marks { 0 } else { (unread - free_marks) * similar_cost / row.size }
}

// The gap is just above the other copy's row at `at`.
fn Gap.cost(self, others: [Row], at: Int, is_other_finished: Bool) -> Int {
  if at == others.size and not is_other_finished { return not_reached_cost }
  if @surcharge == 0 { return skip_cost }

  has_no_room = are_same(@above, others.get(at - 1)) and are_same(@below, others.get(at))
  if has_no_room { plain_skip_cost } else { skip_cost + @surcharge }
}

fn are_same(first: read Row?, second: read Row?) -> Bool {
  (some(ours), some(theirs)) = (first, second) else return first is none and second is none
  for column, cell in ours {
    if cell.key != theirs[column].key { return false }
  }

  true
}

// The average cost of the columns in which either row has something. A shift counts as one slip,
// or a shifted row would look less like itself than like its sister on the next line.
//
// From the marks that end a row, each column costs the same whatever the other row has, so that the
// marks fit a line with blanks as well as a full one. One that's typed beside a blank breaks a tie.
fn pair_cost(first: Row, second: Row) -> Int {
  shifted = shift.find(first, second)
  (first_unread, second_unread) = (mark.unread_from(first), mark.unread_from(second))
  var total = if shifted is none { 0 } else { similar_cost }, columns = 0, tie_break = 0
  for column, ours in first {
    their_column = shifted?.counterpart(column) else column
    theirs = second[their_column]
    if column >= first_unread or their_column >= second_unread {
      columns += 1
      total += similar_cost
      match (ours.kind, theirs.kind) {
        (:unreadable, :blank) if their_column < second_unread => tie_break = 1
        (:blank, :unreadable) if column < first_unread => tie_break = 1
        else => {}
      }

      continue
    }

    verdict = compare(ours, theirs)
    if verdict is not :empty { columns += 1 }
    if verdict is :unreadable | :different {
      total += if resemble(ours, theirs) { similar_cost } else { unlike_cost }
    }
  }

  if total == 0 { 0 } else { inexact_cost + total / columns + tie_break }
}
