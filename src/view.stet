// What the screen shows, and what each key does.
import extra/term_ui as ui
import extra/tui { Style }
import ./app { App }
import ./explanation
import ./flows
import ./tree_view

const panel_height = 10

pub fn show(edit app: App) {
  ui.label(summary(app), Style { bold: true })
  tree_view.show(edit app)
  why_panel(app)
  if ui.is_pressed(:char('q'), help: "quit") { ui.quit() }
  ui.key_help()
}

fn summary(app: App) -> Text {
  university = app.outcome.university
  "{university.award.with_commas()} of {university.share.with_noun("credit")} awarded"
}

fn why_panel(app: App) {
  id = app.selected()
  ui.panel(explanation.heading(app.outcome, id), height: :fixed(panel_height), () => {
    // The id is in the name so that each unit's text starts at the top.
    ui.scroll("why {id}", () => {
      for line in explanation.working(app.outcome, id) { ui.text(line) }
      for line in flows.inside(app.outcome, id) + flows.around(app.outcome, id) {
        ui.text(line, Style { color: :cyan })
      }
    })
  })
}
