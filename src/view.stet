// The frame around the screens, and the keys that work on all of them.
import extra/term_ui as ui
import ./app { App, Tab }
import ./report { Report }
import ./screens/differences
import ./screens/files
import ./screens/graphs
import ./screens/pages
import ./screens/patterns
import ./screens/volunteers
import ./screens/widgets

const refresh_interval = 1s
const notice_time = 5s

// This runs again after every key or timer, so change the state only inside a handler.
pub fn show(edit app: App) {
  if ui.every("refresh", refresh_interval) { app.refresh() }

  report = copy app.archive.report
  heading(report.value)
  if app.scope is some(scope) {
    differences.show(edit app, report.value, scope)
  } else {
    tab_bar(edit app)
    match app.tab {
      :pages => pages.show(edit app, report.value)
      :agreement => graphs.show(report.value)
      :patterns => patterns.show(edit app, report.value)
      :volunteers => volunteers.show(edit app, report.value)
      :files => files.show(report.value)
    }
  }

  if ui.is_pressed(:char('q'), help: "quit") { ui.quit() }
  messages(edit app)
  ui.key_help()
}

fn tab_bar(edit app: App) {
  var selected: Size = Int(app.tab)
  ui.tabs("tabs", Tab.all.map(tab => tab.title), edit selected, takes_focus: false)
  if ui.is_pressed(:tab, help: "next screen") { selected = (selected + 1) % Tab.all.size }
  app.tab = Tab.all[selected]
  ui.separator()
}

// A failure stays on the screen until the next try.
fn messages(edit app: App) {
  if app.outage is some(reason) { ui.text(reason, style: widgets.bad) }
  notice = app.notice else return
  match notice {
    :failed(message) => ui.text(message, style: widgets.bad)
    :done(message) => {
      ui.text(message, style: widgets.good)
      if ui.after(message, notice_time) { app.notice = none }
    }
  }
}

fn heading(report: Report) {
  overall = report.agreement.overall
  open = report.ranked.sum(page => page.open.size)
  new_patterns = report.patterns.count(pattern => report.new_cases(pattern) > 0)
  ui.row(gap: 2, () => {
    ui.label("Census Watch", style: widgets.bold)
    ui.label(report.ranked.size.with_noun("page", "pages"))
    ui.label("{overall.confirmed.with_commas()} confirmed ({widgets.percent(overall)})")
    ui.label("{open.with_commas()} open")
    alert(new_patterns, "pattern", "patterns")
    alert(report.problems().size, "problem", "problems")
  })
}

fn alert(count: Int, one: Str, many: Str) {
  if count > 0 {
    ui.label(count.with_noun(one, many), style: widgets.doubtful)
  }
}
