// Each volunteer's record, above the practice list that would be saved for the selected one.
import extra/term_ui as ui
import /src/app { App }
import /src/practice
import /src/report { Report }
import ./widgets { number_column }

const columns = [
  ui.TableColumn { title: "Volunteer" },
  number_column("Pages"),
  number_column("Agree (shared)"),
  number_column("Open (shared)"),
  number_column("Charged"),
]

pub fn show(edit app: App, report: Report) {
  names = report.agreement.by_volunteer.keys().sorted()
  if names.is_empty() { return widgets.placeholder("No page has two copies yet.") }

  app.volunteer.follow(names.size, at => names[at], selected => list(report, names, selected))
  chosen = names[app.volunteer.position]
  sheet = practice.sheet(chosen, practice.lessons(report.paired.pages, chosen))
  lines = sheet.lines().filter(line => not line.is_empty())
  ui.separator()
  ui.scroll_list("practice {chosen}", lines.size, takes_focus: false, at => ui.text(lines[at]))

  if ui.is_pressed(:char('j'), help: "more") { ui.scroll_by("practice {chosen}", 4) }
  if ui.is_pressed(:char('k'), help: "back") { ui.scroll_by("practice {chosen}", -4) }
  if ui.is_pressed(:char('s'), help: "save list") { app.save_practice([chosen]) }
  if ui.is_pressed(:char('S'), help: "save all") { app.save_practice(names) }
}

fn list(report: Report, names: [Text], selected: Size) -> Size {
  ui.table_list(
    "volunteers",
    columns,
    names.size,
    selected,
    height: :percent(30),
    (row, column) => {
      volunteer = report.agreement.by_volunteer[names[row]]
      match column {
        0 => ui.label(names[row])
        1 => widgets.count(volunteer.pages)
        2 => ui.label(widgets.percent(volunteer.tally), align: :right)
        3 => widgets.count(volunteer.open)
        else => widgets.count(volunteer.charged)
      }
    },
  )
}
