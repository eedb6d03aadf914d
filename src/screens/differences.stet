// The differences of one page or one pattern, above the rows that the selected one is in.
import extra/term_ui as ui
import /src/app { App, Scope }
import /src/difference { Difference, Side }
import /src/naming { Place, Subject }
import /src/page { Page }
import /src/report { Report }
import ./rows
import ./settling
import ./widgets

const columns = [
  ui.TableColumn { title: "Page:line", width: :at_most(20) },
  ui.TableColumn { title: "Column", width: :at_most(12) },
  ui.TableColumn { title: "Copy 1" },
  ui.TableColumn { title: "Copy 2" },
  ui.TableColumn { title: "Status", width: :fixed(20) },
]

pub fn show(edit app: App, report: Report, scope: Scope) {
  places = places_in(scope, report)
  ui.label(title(scope, report), style: widgets.bold)
  if places.is_empty() {
    widgets.placeholder("There are no differences here.")
  } else {
    app.difference.follow(
      places.size,
      at => identity(places[at], report),
      selected => list(places, selected, report),
    )
    place = places[app.difference.position]
    page = report.page(place.page)
    rows.show(page, page.difference(place.difference))
    settling.handle_keys(edit app, page, place.difference)
  }

  if ui.is_pressed(:escape, help: "back") { app.scope = none }
  settling.reading_dialog(edit app)
}

// The page or the pattern may have gone since it was opened.
fn places_in(scope: Scope, report: Report) -> List<Place> {
  match scope {
    :page(key) => {
      page = report.paired.pages.get(key) else return []
      List.filled_by(page.rulings.size, difference => Place { page: key, difference })
    }
    :pattern(topic) => report.patterns.first_where(found => found.topic == topic)?.places else []
  }
}

fn title(scope: Scope, report: Report) -> Text {
  match scope {
    :page(key) => "Page {report.paired.pages.get(key)?.name() else key}, hand: {report.sources.hands.label(key)}"
    :pattern(topic) => "Pattern: {topic.title()}"
  }
}

fn identity(place: Place, report: Report) -> (Text, Subject) {
  (place.page, report.page(place.page).difference(place.difference).spot.subject)
}

fn list(places: [Place], selected: Size, report: Report) -> Size {
  ui.table_list("differences", columns, places.size, selected, (row, column) => {
    place = places[row]
    page = report.page(place.page)
    found = page.difference(place.difference)
    match column {
      0 => ui.label("{page.name()}:{found.line + 1}")
      1 => ui.label(
        if found.what is :omission(_) { "(row)" } else { page.column_of(place.difference) }
      )
      2 => typed(page, found, :first)
      3 => typed(page, found, :second)
      else => status(place, report)
    }
  })
}

fn typed(page: Page, found: Difference, side: Side) {
  if found.what is :cell(cell) { return label_or_blank(cell.entry(side).label()) }

  row = page.comparison.row(found.line, side) else return ui.label("(no row)", style: widgets.dim)
  var texts = List<Str>()
  for column, cell in row {
    if found.what.covers(side, column) { texts.push(cell.text) }
  }

  label_or_blank(texts.join("|"))
}

fn label_or_blank(text: Str) {
  if text.is_empty() { ui.label("(blank)", style: widgets.dim) } else { ui.label(text) }
}

fn status(place: Place, report: Report) {
  if settling.outcome(report.page(place.page), place.difference) is some(outcome) {
    ui.label(outcome, style: widgets.good)
  } else {
    ui.label(report.cause(place).title)
  }
}
