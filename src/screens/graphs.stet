// Bar graphs of the agreement by column, by volunteer and by original hand.
import extra/term_ui as ui
import extra/tui { Run }
import /src/entry { Tally }
import /src/report { Report }
import ./widgets

type Line = heading(Text) | bar(name: Text, tally: Tally)

pub fn show(report: Report) {
  if report.ranked.is_empty() { return widgets.placeholder("No page has two copies yet.") }

  sums = report.agreement
  by_volunteer = sums.by_volunteer.map((name, volunteer) => (name, volunteer.tally))
  lines = section("By column", sums.by_column.map((name, tally) => (name, tally)))
    + section(
      "By volunteer, together with their partners",
      by_volunteer.sorted_by(bar => bar.0[..]),
    )
    + section("By original hand", sums.by_hand.map((name, tally) => (name, tally)))

  start = axis_start(lines.filter_map(line => if line is :bar(_, tally) {
    tally.agreement()
  } else {
    none
  }))

  ui.scroll_list("graphs", lines.size, at => match lines[at] {
    :heading(title) => ui.label(title, style: widgets.bold)
    :bar(name, tally) => bar_row(name, tally, start)
  })

  legend = segments("█ confirmed  ", "▒ marked unreadable  ", "░ different")
  ui.styled_text([Run { text: "Bars run from {start * 10}% to 100%.  " }] + legend, wraps: false)
}

// Agreement is usually high, so whole bars would all look alike. They start at the last tenth
// that's below the lowest of these shares.
fn axis_start(thousandths: [Int]) -> Int {
  if thousandths.min() is some(lowest) and lowest > 0 { (lowest - 1) / 100 } else { 0 }
}

// The proportions of a bar that has this many tenths cut off its confirmed end.
fn beyond(tally: Tally, tenths: Int) -> Tally {
  Tally {
    confirmed: tally.confirmed * 10 - tally.total() * tenths,
    unreadable: tally.unreadable * 10,
    different: tally.different * 10,
  }
}

fn section(title: Str, bars: [(Text, Tally)]) -> List<Line> {
  [Line.heading(title)] + bars.map(((name, tally)) => Line.bar(name, tally))
}

fn bar_row(name: Str, tally: Tally, start: Int) {
  ui.row(gap: 1, () => {
    ui.label("  {name}", width: :fixed(18))
    ui.with_size(height: :fixed(1), (width, _) => {
      (confirmed, unreadable, different) = split_bar(beyond(tally, start), width)
      ui.styled_text(
        segments("█".repeat(confirmed), "▒".repeat(unreadable), "░".repeat(different)),
        wraps: false,
      )
    })

    ui.label(widgets.percent(tally), align: :right, width: :fixed(6))
    ui.label("of {tally.total().with_commas()}", style: widgets.dim, width: :fixed(12))
  })
}

fn segments(confirmed: Str, unreadable: Str, different: Str) -> List<Run> {
  [
    Run { text: confirmed, style: widgets.good },
    Run { text: unreadable, style: widgets.doubtful },
    Run { text: different, style: widgets.bad },
  ]
}

// Returns the widths of a bar's three parts.
fn split_bar(tally: Tally, width: Size) -> (Size, Size, Size) {
  claim if tally.total() > 0 { result.0 + result.1 + result.2 == width }

  // A bar only looks wholly confirmed if it is.
  claim if width > 0 and result.0 == width { tally.unreadable == 0 and tally.different == 0 }

  if tally.total() == 0 { return (0, 0, 0) }
  confirmed = tally.confirmed * width / tally.total()
  rest = width - confirmed
  doubted = tally.unreadable + tally.different
  unreadable = if doubted == 0 { 0 } else { (tally.unreadable * rest + doubted / 2) / doubted }
  (confirmed, unreadable, rest - unreadable)
}

expect split_bar(Tally { confirmed: 7, unreadable: 2, different: 1 }, 20) == (14, 4, 2)
expect split_bar(Tally { confirmed: 999, unreadable: 1 }, 20) == (19, 1, 0)
expect axis_start([1000]) == 9 and axis_start([950, 900]) == 8 and axis_start([0, 1000]) == 0
