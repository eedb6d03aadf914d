// Lines up the rows of two copies of a page. The rows all have the same number of entries.
part proofs/align

import ./candidate { Candidate, may_be_dittoed }
import ./difference { Side }
import ./entry { Entry, Row, common_ends, compare, resemble }
import ./mark
import ./shift
import ./slide

// Each step uses up the next row of one copy, or of both.
pub type Step = both | first_only | second_only

// Two rows cost up to about 100 to pair, by how unlike they are. So they're left unpaired if that's
// more than the cost of two skips.
const unlike_cost = 100
const similar_cost = 40
const skip_cost = 38

// A blank contradicts nothing, and a ditto may be for a row that was skipped. So no number of them
// costs more than two gaps.
const unwritten_cost = 60

// A gap at the end of an unfinished copy is cheaper, so that the row that was typed last isn't
// paired with a lookalike further down the page.
const not_reached_cost = 33

// This outweighs that discount, so an exact match just past a skipped row wins even on a wide form.
const inexact_cost = skip_cost - not_reached_cost + 1

// This many of a row's marks add nothing to the cost of skipping it. To pair, they cost more than
// one wrong cell, and less than a wrong cell and a slip. That's how unlike a mark's neighbor a row
// has to be before it goes with the mark instead.
const free_marks = 3

// A marked line was plainly skipped if the rows around it are next to each other in the other copy.
const plain_skip_cost = skip_cost / 2

// In `first` and `second`, the dittos stand for something. A skipped row changes what, so it takes
// the typed rows to tell where the copies are the same.
pub fn align(
  first: [Candidate],
  second: [Candidate],
  first_typed: [Row],
  second_typed: [Row],
  is_first_finished: Bool,
  is_second_finished: Bool,
) -> List<Step> {
  proved require first.size == first_typed.size and second.size == second_typed.size
  claim uses_every_row(result, first.size, second.size)

  // A copy that has the other's first rows is paired with them, even if later ones read the same.
  claim if first_typed.is_prefix_of(second_typed) or second_typed.is_prefix_of(first_typed) {
    every at in 0..min(first.size, second.size) { result.get(at) == :both }
  }

  // Copies that are the same except for one skipped row have one gap, and their other rows are all
  // paired with equal ones.
  claim if is_first_finished and is_second_finished {
    every skipped in 0..first.size {
      if lacks_only(first_typed, second_typed, skipped) {
        any gap in 0..first.size {
          is_only_gap(result, gap, :first_only) and lacks_only(first_typed, second_typed, gap)
        }
      }
    }
  }

  claim if is_first_finished and is_second_finished {
    every skipped in 0..second.size {
      if lacks_only(second_typed, first_typed, skipped) {
        any gap in 0..second.size {
          is_only_gap(result, gap, :second_only) and lacks_only(second_typed, first_typed, gap)
        }
      }
    }
  }

  spec copies = Copies { first, second, is_first_finished, is_second_finished }

  // A skip that's clear is found among other mistakes too, and before the copies are finished.
  claim every skip: Skip {
    if copies.is_clear(skip) and skip.has_no_twins(first_typed, second_typed) {
      copies.are_lined_up(skip, result)
    }
  }

  // Finishing a page mustn't move a gap away from its ruling. So the shared end is set aside only
  // if that leaves one row at most, and then also while the copies grow, unless all that they
  // share is a last row, which could be a mark for another line.
  (start, same_end) = common_ends(first_typed, second_typed)
  is_plain = first.size + second.size - 2 * (start + same_end) <= 1
  is_sure = same_end > 1 or (is_first_finished and is_second_finished)
  end = if is_plain and is_sure { same_end } else { 0 }
  middle = cheapest_steps(
    first[start..first.size - end],
    second[start..second.size - end],
    is_first_finished,
    is_second_finished,
  )
  steps = List.filled(start, Step.both) + middle + List.filled(end, Step.both)
  prove every skip: Skip {
    if copies.is_clear(skip) and skip.has_no_twins(first_typed, second_typed) {
      copies.are_lined_up(skip, steps)
    }
  } by {
    middle_is_clear(copies, first_typed, second_typed, skip, start, end)
  }

  // There's no slide to find unless each copy has a row that the other lacks.
  prove if first_typed.is_prefix_of(second_typed) or second_typed.is_prefix_of(first_typed) {
    start == min(first.size, second.size)
      and not (steps.has(:first_only) and steps.has(:second_only))
  }

  without_slides(steps, first, second, is_first_finished, is_second_finished)
}

// Columns that have slid by a row can look like a skip by one volunteer, and then one by the other.
// The rows from the one to the other are paired line for line if they're level that way.
fn without_slides(
  steps: [Step],
  first: [Candidate],
  second: [Candidate],
  is_first_finished: Bool,
  is_second_finished: Bool,
) -> List<Step> {
  proved require uses_every_row(steps, first.size, second.size)
  claim uses_every_row(result, first.size, second.size)
  claim if not (steps.has(:first_only) and steps.has(:second_only)) { result == steps }

  var kept = List<Step>(), i = 0, j = 0
  for step in steps {
    if step is not :second_only { i += 1 }
    if step is not :first_only { j += 1 }
    is_skip = match step {
      :both => false
      :first_only => is_second_finished or j < second.size
      :second_only => is_first_finished or i < first.size
    }

    if is_skip
        and kept.find_last_where(done => done is not :both) is some(gap)
        and kept[gap] != step {
      rows = kept.size - gap
      if slide.are_level(first[i - rows..i], second[j - rows..j]) {
        kept[gap] = :both
        continue
      }
    }

    kept.push(step)
  }

  kept
}

pub spec fn uses_every_row(steps: [Step], first_rows: Int, second_rows: Int) -> Bool {
  steps.count(step => step is not :second_only) == first_rows
    and steps.count(step => step is not :first_only) == second_rows
}

// `short` is `whole` without the row at `skipped`.
pub spec fn lacks_only(whole: [Row], short: [Row], skipped: Int) -> Bool {
  whole.size == short.size + 1 and every at in 0..short.size {
    short[at] == whole[if at < skipped { at } else { at + 1 }]
  }
}

pub spec fn is_only_gap(steps: [Step], gap: Int, kind: Step) -> Bool {
  gap < steps.size and every at in 0..steps.size {
    steps[at] == if at == gap { kind } else { :both }
  }
}

// What `align` is given, for the claims below to talk about.
pub data Copies {
  first: [Candidate],
  second: [Candidate],
  is_first_finished: Bool,
  is_second_finished: Bool,
}

pub spec fn Copies.rows(self, side: Side) -> [Candidate] {
  if side is :first { @first } else { @second }
}

pub spec fn Copies.is_finished(self, side: Side) -> Bool {
  if side is :first { @is_first_finished } else { @is_second_finished }
}

// This side's copy left out the other's row at `row`, and may stop short of its end. If `row` is
// where it stops, nothing was skipped.
pub spec data Skip { side: Side, row: Int }

pub spec fn Skip.partner(self, short: Int) -> Int {
  if short < @row { short } else { short + 1 }
}

spec fn Skip.gap(self) -> Step {
  if @side is :first { :second_only } else { :first_only }
}

// Whatever slips, shifts and marks they have, the shorter copy's rows are each plainly more like
// their own partners than any other row, and no less like them than with a slip in every cell. None
// of the longer copy's rows has more than a few cells unread.
pub spec fn Copies.is_clear(self, skip: Skip) -> Bool {
  opaque
  (shorter, longer) = (@rows(skip.side), @rows(skip.side.other()))
  0 <= skip.row <= shorter.size
    and skip.partner(shorter.size - 1) < longer.size
    and (every ours in @first {
      every theirs in @second { ours.cells.size == theirs.cells.size }
    })
    and (every row in longer { known_surcharge(row) == 0 })
    and every short in 0..shorter.size {
      own = @cost(skip.side, short, skip.partner(short))
      all_slips = inexact_cost + similar_cost
      most = if known_surcharge(shorter[short]) == 0 {
        skip_cost + all_slips / 2
      } else {
        all_slips
      }

      own <= most and every long in 0..longer.size {
        long == skip.partner(short) or @cost(skip.side, short, long) >= own + inexact_cost
      }
    }
}

// None of the shorter copy's rows was typed just like any row but its own partner.
pub spec fn Skip.has_no_twins(self, first: [Row], second: [Row]) -> Bool {
  (shorter, longer) = if @side is :first { (first, second) } else { (second, first) }
  every short, ours in shorter {
    every long, theirs in longer { long == @partner(short) or ours != theirs }
  }
}

// What it costs to pair one of this side's rows with one of the other's.
spec fn Copies.cost(self, side: Side, own: Int, other: Int) -> Int {
  opaque
  (i, j) = if side is :first { (own, other) } else { (other, own) }
  if 0 <= i < @first.size and 0 <= j < @second.size {
    known_cost(@first[i], @second[j]) else 0
  } else {
    0
  }
}

// To a proof, these are none if the call doesn't return.
fn known_cost(first: Candidate, second: Candidate) -> Int? { pair_cost(first, second) }
fn known_surcharge(row: Candidate) -> Int? { surcharge(row) }

// Each row of the shorter copy is paired with its own partner.
pub spec fn Copies.are_lined_up(self, skip: Skip, steps: [Step]) -> Bool {
  steps.size == @rows(skip.side.other()).size and every at, step in steps {
    step == if at == skip.row or at > @rows(skip.side).size { skip.gap() } else { :both }
  }
}

fn cheapest_steps(
  first: [Candidate],
  second: [Candidate],
  is_first_finished: Bool,
  is_second_finished: Bool,
) -> List<Step> {
  claim uses_every_row(result, first.size, second.size)
  claim if first.size == 1 and second.is_empty() { result == [:first_only] }
  claim if first.is_empty() and second.size == 1 { result == [:second_only] }
  spec copies = Copies { first, second, is_first_finished, is_second_finished }
  claim every skip: Skip {
    if copies.is_clear(skip) { copies.are_lined_up(skip, result) }
  }

  best = best_next_steps(first, second, is_first_finished, is_second_finished)
  var steps = List<Step>(), i = 0, j = 0
  while i < first.size and j < second.size {
    invariant uses_every_row(steps, i, j) and steps.size <= i + j
    invariant every skip: Skip {
      (short, long) = if skip.side is :first { (i, j) } else { (j, i) }
      if copies.is_clear(skip) {
        steps.size == long
          and short == (if long > skip.row { long - 1 } else { long })
          and every at, done in steps {
            done == if at == skip.row { skip.gap() } else { :both }
          }
      }
    }

    step = best[i][j]
    steps.push(step)
    if step is not :second_only { i += 1 }
    if step is not :first_only { j += 1 }
  }

  steps
    + List.filled(first.size - i, Step.first_only)
    + List.filled(second.size - j, Step.second_only)
}

// Item [i][j] is the step that begins the cheapest alignment of first[i..] with second[j..]. A tie
// goes to pairing, which puts a gap as far down the page as it can be.
fn best_next_steps(
  first: [Candidate],
  second: [Candidate],
  is_first_finished: Bool,
  is_second_finished: Bool,
) -> List<List<Step>> {
  spec copies = Copies { first, second, is_first_finished, is_second_finished }
  claim result.size == first.size and every steps in result { steps.size == second.size }
  claim every i, steps in result {
    every j, step in steps { copies.is_sound_step(i, j, step) }
  }

  var best = List.filled(first.size, List.filled(second.size, Step.both))
  (first_gaps, second_gaps) = (gaps(first), gaps(second))
  var costs_below = List.filled(second.size + 1, 0)
  for j in reverse 0..second.size {
    invariant every done in j..=second.size {
      copies.is_sound_cost(first.size, done, costs_below[done])
    }

    costs_below[j] = costs_below[j + 1] + second_gaps[j].cost(first, first.size, is_first_finished)
    proof last_row_is_sound(copies, j, costs_below[j + 1], costs_below[j])
  }

  for i in reverse 0..first.size {
    invariant every left in 0..i {
      every step in best[left] { step is :both }
    }

    invariant best.size == first.size and every steps in best { steps.size == second.size }
    invariant every j, cost in costs_below { copies.is_sound_cost(i, j, cost) }
    invariant every done in i..first.size {
      every j, step in best[done] { copies.is_sound_step(done, j, step) }
    }

    at_end = costs_below[second.size] + first_gaps[i].cost(second, second.size, is_second_finished)
    proof last_column_is_sound(copies, i, costs_below[second.size], at_end)
    var costs = List.filled(second.size + 1, at_end)
    for j in reverse 0..second.size {
      invariant best.size == first.size and every steps in best { steps.size == second.size }
      invariant every done in j..=second.size { copies.is_sound_cost(i, done, costs[done]) }
      invariant every done in j..second.size { copies.is_sound_step(i, done, best[i][done]) }
      invariant every left in 0..j { best[i][left] is :both }
      invariant every done in i + 1..first.size {
        every at, step in best[done] { copies.is_sound_step(done, at, step) }
      }

      first_alone = costs_below[j] + first_gaps[i].cost(second, j, is_second_finished)
      second_alone = costs[j + 1] + second_gaps[j].cost(first, i, is_first_finished)
      skipping = min(first_alone, second_alone)
      pairing = costs_below[j + 1] + pair_cost(first[i], second[j])
      costs[j] = min(skipping, pairing)
      if skipping < pairing {
        best[i][j] = if first_alone <= second_alone { :first_only } else { :second_only }
      }

      proof choice_is_sound(
        copies,
        i,
        j,
        (costs_below[j], costs[j + 1], costs_below[j + 1]),
        (first_alone, second_alone, pairing),
      )
    }

    costs_below = costs
  }

  best
}

// What it takes to leave a row unpaired. `above` and `below` are the nearest rows with no
// surcharge.
data Gap { surcharge: Int, above: read Candidate?, below: read Candidate? }

fn gaps(rows: [Candidate]) -> List<Gap> {
  claim result.size == rows.size
  claim every at, gap in result {
    gap.surcharge >= 0 and known_surcharge(rows[at]) == gap.surcharge
  }

  surcharges = rows.map(row => surcharge(row))
  var found = List<Gap>()
  for at, extra in surcharges {
    above = surcharges[..at].find_last_where(other => other == 0)
    below = surcharges[at + 1..].find_where(other => other == 0)
    found.push(Gap {
      surcharge: extra,
      above: if above is some(line) { rows[line] } else { none },
      below: if below is some(line) { rows[at + 1 + line] } else { none },
    })
  }

  found
}

// Marks cost something to pair, so they have to cost nearly as much to skip. Otherwise the row that
// they stand for would sooner be paired with its sister on the next line.
fn surcharge(row: Candidate) -> Int {
  cells = row.cells
  start = mark.unread_from(cells)
  unread = cells[..start].count(cell => cell.kind is :unreadable) + cells.size - start
  if unread <= free_marks { 0 } else { (unread - free_marks) * similar_cost / cells.size }
}

// The gap is just above the other copy's row at `at`.
fn Gap.cost(self, others: [Candidate], at: Int, is_other_finished: Bool) -> Int {
  if at == others.size and not is_other_finished { return not_reached_cost }
  if @surcharge == 0 { return skip_cost }

  has_no_room = are_same(@above, others.get(at - 1)) and are_same(@below, others.get(at))
  if has_no_room { plain_skip_cost } else { skip_cost + @surcharge }
}

fn are_same(first: read Candidate?, second: read Candidate?) -> Bool {
  (some(ours), some(theirs)) = (first, second) else return first is none and second is none
  for column, cell in ours.cells {
    facing = theirs.cells[column]
    if not (cell.is_ditto and facing.is_ditto)
        and not may_be_dittoed(ours, column, theirs, column)
        and cell.meaning().key != facing.meaning().key {
      return false
    }
  }

  true
}

// The average cost of the columns in which either row has something. A shift counts as one slip,
// or a shifted row would look less like itself than like its sister on the next line.
//
// From the marks that end a row, each column costs the same whatever the other row has, so that the
// marks fit a line with blanks as well as a full one. One that's typed beside a blank breaks a tie.
fn pair_cost(first: Candidate, second: Candidate) -> Int {
  shifted = shift.find(first.cells, second.cells)
  (first_unread, second_unread) = (mark.unread_from(first.cells), mark.unread_from(second.cells))
  var total = if shifted is none { 0 } else { similar_cost }, columns = 0, tie_break = 0
  var mistakes = 0
  for column, ours in first.cells {
    their_column = shifted?.counterpart(column) else column
    theirs = second.cells[their_column]
    if column >= first_unread or their_column >= second_unread {
      columns += 1
      total += similar_cost
      match (ours.kind, theirs.kind) {
        (:unreadable, :blank) if their_column < second_unread => tie_break = 1
        (:blank, :unreadable) if column < first_unread => tie_break = 1
        else => {}
      }

      continue
    }

    verdict = compare(ours, theirs)
    if verdict is not :empty { columns += 1 }
    if verdict is :unreadable | :different
        and not may_be_dittoed(first, column, second, their_column) {
      mistakes += mistake_cost(ours, theirs)
    }
  }

  if total + mistakes == 0 { return 0 }
  average = inexact_cost + (total + mistakes) / columns

  // Rows that differ by more than one wrong cell may be two people, however much else they share.
  // They cost more than one skip, so that a run of them costs more than a gap at each of its ends.
  // Halving leaves them cheaper than two skips just if their average is.
  tie_break + if mistakes > unlike_cost { skip_cost + average / 2 } else { average }
}

fn mistake_cost(first: Entry, second: Entry) -> Int {
  if resemble(first, second) { return similar_cost }
  if first.is_written_out() and second.is_written_out() { unlike_cost } else { unwritten_cost }
}
