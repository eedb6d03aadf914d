// Both copies of a difference's line and of its neighbors, with their columns lined up.
import unicode
import extra/term_ui as ui
import extra/tui { Run, Style }
import /src/difference { Cell, Difference, Side, What }
import /src/page { Page }
import ./widgets

const max_cell_width = 30
const max_entry_lines = 3
const marked = Style { color: :yellow, bold: true, underline: true }

// `selected` says whose row it is, if it's on the difference's line.
data GridRow { label: Text, cells: List<Text>, selected: Side? = none }

pub fn show(page: Page, found: Difference) {
  grid = grid_around(page, found.line)
  widths = List.filled_by(grid[0].cells.size, column => widest(grid.map(row => row.cells[column])))
  label_width = widest(grid.map(row => row.label))

  title = "Copy 1 is {page.pairing.first}'s, and copy 2 is {page.pairing.second}'s"
  ui.panel(title, height: :fixed(9), () => ui.with_size((room, _) => {
    first = first_shown(widths, wanted_column(found.what, widths.size), room - label_width)
    for row in grid {
      plain = if row.selected is not none { Style {} } else { widgets.dim }
      var runs: List<Run> = [Run { text: unicode.fit(row.label, label_width), style: plain }]
      for column in first..widths.size {
        is_marked = row.selected is some(side) and found.what.covers(side, column)
        style = if is_marked { marked } else { plain }
        runs.push(Run { text: " " })
        runs.push(Run { text: unicode.fit(row.cells[column], widths[column]), style })
      }

      ui.styled_text(runs, wraps: false)
    }
  }))

  if found.what is :cell(cell) { spell_out(cell) }
}

// Entries that the grid cuts short may differ only in what's been cut.
fn spell_out(cell: Cell) {
  texts = Side.all.map(side => cell.entry(side).label())
  if texts.all(text => unicode.display_width(text) <= max_cell_width) { return }

  for at, text in texts {
    ui.column(height: :at_most(max_entry_lines), () => ui.text("Copy {at + 1}: {text}"))
  }
}

fn grid_around(page: Page, selected: Size) -> List<GridRow> {
  width = page.comparison.tallies.size
  var grid: List<GridRow> = [
    GridRow { label: "", cells: List.filled_by(width, column => page.column_name(column)) },
  ]
  for line in max(selected - 1, 0)..min(selected + 2, page.comparison.lines.size) {
    for side in Side.all {
      var cells = List.filled(width, Text("-"))
      if page.comparison.row(line, side) is some(row) {
        cells = row.map(cell => cell.text)
        cells.grow_to(width, "")
      }

      label = "{line + 1} {page.volunteer(side)}"
      grid.push(GridRow { label, cells, selected: if line == selected { side } else { none } })
    }
  }

  grid
}

fn widest(texts: [Text]) -> Int {
  min(texts.map(text => unicode.display_width(text)).max() else 0, max_cell_width)
}

// A moved value has a column in each copy. One that a mark covers may be past the grid's last.
fn wanted_column(what: What, width: Size) -> Size {
  :cell(cell) = what else return what.first_column()
  min(max(cell.column, cell.column_in(:second)), width - 1)
}

// Returns the first column to draw so that the wanted one is in view.
fn first_shown(widths: [Int], wanted: Size, room: Int) -> Size {
  var first: Size = 0
  while first < wanted and widths[first..wanted + 1].sum(width => width + 1) >= room { first += 1 }
  first
}
