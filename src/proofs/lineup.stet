// What an alignment's steps mean for the page's lines.
part of lineup

proof fn clear_skip_shows(copies: Copies, skip: Skip, steps: [Step], lines: [Line]) {
  spec typed = copies.rows(skip.side).size

  require 0 <= skip.row <= typed and skip.partner(typed - 1) < steps.size
  require copies.are_lined_up(skip, steps)
  require lines.size == steps.size and every at, line in lines { is_line_of(steps, at, line) }
  require misses_only_passed_lines(lines, skip.side, copies.is_finished(skip.side))

  claim shows_just(skip, copies, lines)

  prove every at in 0..=steps.size {
    used = min(if at > skip.row { at - Int(skip.row < typed) } else { at }, typed)
    if skip.side is :first {
      uses_every_row(steps[..at], used, at)
    } else {
      uses_every_row(steps[..at], at, used)
    }
  }

  prove every at, line in lines {
    (line.position(skip.side) is none) == (at == skip.row or at > typed)
  }

  prove every at in 0..=lines.size {
    lines[..at].count(line => line is :missing(_, _))
      == Int(skip.row < min(at, typed))
        + if copies.is_finished(skip.side) { max(at - typed - Int(skip.row < typed), 0) } else { 0 }
  }
}

// If the steps begin by pairing all of one copy, no later line has a row of it.
proof fn paired_start_shows(steps: [Step], lines: [Line], first_rows: Int, second_rows: Int) {
  require lines.size == steps.size and every at, line in lines { is_line_of(steps, at, line) }
  require uses_every_row(steps, first_rows, second_rows)

  spec pairs = min(first_rows, second_rows)
  claim if every at in 0..pairs { steps.get(at) == :both } {
    every at, line in lines {
      (line.position(:first) is none) == (at >= first_rows)
        and (line.position(:second) is none) == (at >= second_rows)
    }
  }
}

proof fn one_gap_shows(copies: Copies, first: [Row], second: [Row], steps: [Step], lines: [Line]) {
  require lines.size == steps.size and every at, line in lines { is_line_of(steps, at, line) }
  require uses_every_row(steps, first.size, second.size)
  require misses_only_passed_lines(lines, :first, copies.is_first_finished)
  require misses_only_passed_lines(lines, :second, copies.is_second_finished)

  claim every gap: Size {
    if copies.is_second_finished
        and is_only_gap(steps, gap, :first_only)
        and lacks_only(first, second, gap) {
      is_one_plain_skip(lines, first, second)
    }
  } by {
    prove every at in 0..=steps.size { uses_every_row(steps[..at], at, at - Int(gap < at)) }
    prove every at, line in lines { (line is :missing(_, _)) == (at == gap) }
  }

  claim every gap: Size {
    if copies.is_first_finished
        and is_only_gap(steps, gap, :second_only)
        and lacks_only(second, first, gap) {
      is_one_plain_skip(lines, first, second)
    }
  } by {
    prove every at in 0..=steps.size { uses_every_row(steps[..at], at - Int(gap < at), at) }
    prove every at, line in lines { (line is :missing(_, _)) == (at == gap) }
  }
}
