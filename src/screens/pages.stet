// The pages, with those that most need a third reading first.
import extra/term_ui as ui
import /src/app { App }
import /src/page { Page }
import /src/ranking { Cause, RankedPage }
import /src/report { Report }
import ./widgets { number_column }

// The last five are the causes, in their order.
const columns = [
  ui.TableColumn { title: "Page", width: :at_most(24) },
  ui.TableColumn { title: "Hand" },
  ui.TableColumn { title: "Typed by", width: :weighted(2) },
  number_column("Agree"),
  number_column("Need"),
  number_column("Hard"),
  number_column("Skip"),
  number_column("Other"),
  number_column("Slip"),
  number_column("Shift"),
]

const legend = "Ranked by need of a third reading. Hard is handwriting, and Skip is rows."

pub fn show(edit app: App, report: Report) {
  ranking(edit app, report)
  ready = report.readiness.ready_count().with_noun("page is", "pages are")
  ui.label("{ready} ready.")
  if ui.is_pressed(:char('w'), help: "save agreed text") { app.save_agreed() }
}

fn ranking(edit app: App, report: Report) {
  ranked = report.ranked
  if ranked.is_empty() { return widgets.placeholder("No page has two copies yet.") }

  app.page.follow(ranked.size, at => ranked[at].key, selected => list(report, selected))
  ui.label(legend, style: widgets.dim)
  if ui.is_pressed(:enter, help: "differences") { app.open(:page(ranked[app.page.position].key)) }
}

fn list(report: Report, selected: Size) -> Size {
  ui.table_list("pages", columns, report.ranked.size, selected, (row, column) => {
    cell(report, report.ranked[row], column)
  })
}

fn cell(report: Report, ranked: RankedPage, column: Size) {
  page = report.page(ranked.key)
  match column {
    0 => ui.label(page.name())
    1 => ui.label(report.sources.hands.label(ranked.key))
    2 => typists(page, report.readiness.is_ready(ranked.key))
    3 => ui.label(widgets.percent(page.comparison.tally()), align: :right)
    4 => ui.label("{ranked.score()}", style: widgets.bold, align: :right)
    else => widgets.count(ranked.open.count(cause => cause == Cause.all[column - 5]))
  }
}

fn typists(page: Page, is_ready: Bool) {
  names = "{page.pairing.first}, {page.pairing.second}"
  if not is_ready {
    return ui.label(if page.comparison.is_finished() { names } else { "{names} (typing)" })
  }

  // Long names are cut short, so that the mark isn't.
  ui.row(gap: 1, () => {
    ui.label(names)
    ui.label("(ready)", style: widgets.good, width: :fixed(7))
  })
}
