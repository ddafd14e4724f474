// The state of the interface, and what the administrator can do to it. It uses no ports.
import ./outcome { Outcome }
import ./outline { Row }
import ./plan { Plan }
import ./tree { Id }

// The event loop copies this for every key, so whatever grows with the plan is frozen.
pub type App {
  pub readonly outcome: Frozen<Outcome>,
  pub readonly rows: Frozen<List<Row>>,
  pub readonly largest_weight: Size,
  pub readonly selected_row: Size = 0,
}

pub fn App.new(take plan: Plan) -> App {
  largest_weight = plan.units.map(unit => unit.weight).max() else panic("a plan has a university")
  outcome = Frozen.of(Outcome.new(plan))
  App { outcome, rows: Frozen.of(outline.rows(outcome.university.node)), largest_weight }
}

pub fn App.selected(self) -> Id { @rows[@selected_row].id }

pub fn App.select_row(edit self, row: Size) {
  require row < @rows.size

  @selected_row = row
}
