// Why a clear skip is found. Each row of the shorter copy costs least with its own partner, and
// each row that's left over costs a gap, so no alignment is cheaper than the true one.
part of align

// The least that it can cost to leave a row of the longer copy unpaired.
spec fn Copies.least_gap(self, skip: Skip) -> Int {
  if @is_finished(skip.side) { skip_cost } else { not_reached_cost }
}

// What the shorter copy's rows cost with their own partners, from this one on.
spec fn Copies.own_costs(self, skip: Skip, short: Int) -> Int {
  decreases @rows(skip.side).size - short

  if short >= @rows(skip.side).size { return 0 }
  @cost(skip.side, short, skip.partner(short)) + @own_costs(skip, short + 1)
}

// `cost` could be that of the cheapest alignment of first[i..] with second[j..].
spec fn Copies.is_bounded(self, skip: Skip, i: Int, j: Int, cost: Int) -> Bool {
  (short, long) = if skip.side is :first { (i, j) } else { (j, i) }
  spare = (@rows(skip.side.other()).size - long) - (@rows(skip.side).size - short)
  least = @own_costs(skip, short)
    + if @is_finished(skip.side) { spare * skip_cost } else { spare * not_reached_cost }
  least <= cost
    and (not (long == short and short <= skip.row) or cost <= least + skip_cost - @least_gap(skip))
    and (not (long == short + 1 and short >= skip.row) or cost == least)
    and (short < @rows(skip.side).size or cost == least)
}

// If the true alignment comes to first[i] and second[j], this is its next step.
spec fn Skip.allows(self, i: Int, j: Int, step: Step) -> Bool {
  (short, long) = if @side is :first { (i, j) } else { (j, i) }
  if long == @partner(short) {
    step is :both
  } else {
    not (long == short and short == @row) or step == @gap()
  }
}

spec fn Copies.is_sound_cost(self, i: Int, j: Int, cost: Int) -> Bool {
  opaque
  every skip: Skip {
    if @is_clear(skip) { @is_bounded(skip, i, j, cost) }
  }
}

spec fn Copies.is_sound_step(self, i: Int, j: Int, step: Step) -> Bool {
  opaque
  every skip: Skip {
    if @is_clear(skip) { skip.allows(i, j, step) }
  }
}

// What the proof needs to know of the cost of leaving one of this side's rows unpaired.
spec fn Copies.is_gap_cost(self, side: Side, row: Int, at: Int, cost: Int) -> Bool {
  is_not_reached = at == @rows(side.other()).size and not @is_finished(side.other())
  cost >= plain_skip_cost
    and if @rows(side).get(row) is some(left) and known_surcharge(left) == 0 {
      cost == if is_not_reached { not_reached_cost } else { skip_cost }
    } else {
      true
    }
}

proof fn last_row_is_sound(copies: Copies, j: Int, next: Int, cost: Int) {
  require 0 <= j < copies.second.size
  require copies.is_sound_cost(copies.first.size, j + 1, next)
  require copies.is_gap_cost(:second, j, copies.first.size, cost - next)
  claim copies.is_sound_cost(copies.first.size, j, cost)
}

proof fn last_column_is_sound(copies: Copies, i: Int, next: Int, cost: Int) {
  require 0 <= i < copies.first.size
  require copies.is_sound_cost(i + 1, copies.second.size, next)
  require copies.is_gap_cost(:first, i, copies.second.size, cost - next)
  claim copies.is_sound_cost(i, copies.second.size, cost)
}

// `rest` and `total` have the costs after and with each step: first only, second only and both.
spec fn Copies.are_step_costs(
  self,
  i: Int,
  j: Int,
  rest: (Int, Int, Int),
  total: (Int, Int, Int),
) -> Bool {
  0 <= i < @first.size
    and 0 <= j < @second.size
    and @is_gap_cost(:first, i, j, total.0 - rest.0)
    and @is_gap_cost(:second, j, i, total.1 - rest.1)
    and total.2 == rest.2 + @cost(:first, i, j)
}

spec fn cheapest(total: (Int, Int, Int)) -> (Int, Step) {
  least = min(min(total.0, total.1), total.2)
  (
    least,
    if total.2 == least { :both } else if total.0 == least { :first_only } else { :second_only },
  )
}

proof fn choice_is_sound(
  copies: Copies,
  i: Int,
  j: Int,
  rest: (Int, Int, Int),
  total: (Int, Int, Int),
) {
  require copies.are_step_costs(i, j, rest, total)
  require copies.is_sound_cost(i + 1, j, rest.0)
  require copies.is_sound_cost(i, j + 1, rest.1)
  require copies.is_sound_cost(i + 1, j + 1, rest.2)
  claim copies.is_sound_cost(i, j, cheapest(total).0)
  claim copies.is_sound_step(i, j, cheapest(total).1)

  (least, step) = cheapest(total)
  prove every skip: Skip {
    if copies.is_clear(skip) {
      copies.is_bounded(skip, i, j, least) and skip.allows(i, j, step)
    }
  } by {
    choice_suits(copies, skip, i, j, rest, total)
  }
}

// The same, for one skip.
proof fn choice_suits(
  copies: Copies,
  skip: Skip,
  i: Int,
  j: Int,
  rest: (Int, Int, Int),
  total: (Int, Int, Int),
) {
  require copies.is_clear(skip) and copies.are_step_costs(i, j, rest, total)
  require copies.is_bounded(skip, i + 1, j, rest.0)
  require copies.is_bounded(skip, i, j + 1, rest.1)
  require copies.is_bounded(skip, i + 1, j + 1, rest.2)
  claim copies.is_bounded(skip, i, j, cheapest(total).0)
  claim skip.allows(i, j, cheapest(total).1)

  (short, long) = if skip.side is :first { (i, j) } else { (j, i) }
  prove total.2 == rest.2 + copies.cost(skip.side, short, long)

  // A wrong partner costs more than is saved by moving the gap to an unfinished copy's end.
  own = copies.cost(skip.side, short, skip.partner(short))
  prove long == skip.partner(short) or total.2 >= rest.2 + own + inexact_cost
}

// What's left when the rows that the copies share at either end are set aside.
spec fn Copies.middle(self, start: Int, end: Int) -> Copies {
  require start >= 0 and end >= 0 and start + end <= min(@first.size, @second.size)

  Copies {
    ..self,
    first: @first[start..@first.size - end],
    second: @second[start..@second.size - end],
  }
}

spec fn Copies.middle_skip(self, skip: Skip, start: Int, end: Int) -> Skip {
  Skip { ..skip, row: min(skip.row, @rows(skip.side).size - end) - start }
}

proof fn middle_is_clear(
  copies: Copies,
  first: [Row],
  second: [Row],
  skip: Skip,
  start: Int,
  end: Int,
) {
  spec shorter = copies.rows(skip.side)
  spec longer = copies.rows(skip.side.other())

  require copies.is_clear(skip) and skip.has_no_twins(first, second)
  require first.size == copies.first.size and second.size == copies.second.size
  require start >= 0 and end >= 0 and start + end <= min(shorter.size, longer.size)
  require every at in 0..start { first[at] == second[at] }
  require every back in 1..=end { first[first.size - back] == second[second.size - back] }

  claim start <= skip.row <= shorter.size <= longer.size
  claim end == 0
    or (longer.size == shorter.size == skip.row)
    or (longer.size == shorter.size + 1 and skip.row <= shorter.size - end)
  claim copies.middle(start, end).is_clear(copies.middle_skip(skip, start, end))

  (inner, moved) = (copies.middle(start, end), copies.middle_skip(skip, start, end))
  prove every short in 0..shorter.size - end - start {
    moved.partner(short) + start == skip.partner(short + start)
      and every long in 0..longer.size - end - start {
        inner.cost(skip.side, short, long) == copies.cost(skip.side, short + start, long + start)
      }
  }
}
