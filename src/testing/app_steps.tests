// Makes steps on an App by its own methods, with no screen and no keys.
import ../app { App }
import ../forms { Field }
import ./samples { id_of }

pub fn row_of(app: App, name: Str) -> Size {
  app.rows.find_where(row => app.outcome.name(row.id) == name) else panic("there's no {name}")
}

pub fn select(edit app: App, name: Str) { app.select_row(row_of(app, name)) }

pub fn move(edit app: App, name: Str, parent: Str) {
  select(edit app, name)
  plan = copy app.outcome.plan
  position = plan.destinations(app.selected()).find(id_of(plan, parent))
  app.start_move()
  app.try_destination(position else panic("{name} can't go to {parent}"))
  app.confirm()
}

pub fn withdraw(edit app: App, name: Str) {
  select(edit app, name)
  app.start_withdrawal()
  app.confirm()
}

// Gives each field of the open form its text, and confirms it.
pub fn submit(edit app: App, typed: [Str]) {
  form = app.panel.form() else panic("no form is open")
  app.retype(List.filled_by(form.fields.size, at => Field { ..form.fields[at], text: typed[at] }))
  app.confirm()
}
