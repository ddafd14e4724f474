// The state of the interface, and what the administrator can do to it. It uses no ports.
import ./moves { Move }
import ./outcome { Outcome }
import ./outline { Row }
import ./plan { Plan }
import ./tree { Id }

// A move that's being tried out. Nothing has changed until it's confirmed.
pub data Preview {
  destinations: Frozen<List<Id>>,
  position: Size,
  outcome: Frozen<Outcome>,
  move: Frozen<Move>,
}

// What's below the tree.
pub type Panel = why | last_move | preview(Preview)

pub type Question = replace_statement(file_name: Text) | quit_unsaved

pub data Notice { text: Text, is_problem: Bool }

// The event loop copies this for every key, so whatever grows with the plan is frozen.
pub type App {
  pub readonly outcome: Frozen<Outcome>,
  // The plan that the file holds.
  pub readonly saved: Frozen<Plan>,
  // The moves that led to `outcome`, oldest first.
  pub readonly history: List<Frozen<Move>> = [],
  pub readonly panel: Panel = :why,
  // The rows of the outcome that's shown, which may be a preview's.
  pub readonly rows: Frozen<List<Row>>,
  pub readonly selected_row: Size = 0,
  pub readonly largest_weight: Size,
  pub notice: Notice? = none,
  pub question: Question? = none,
}

pub fn App.new(take plan: Plan) -> App {
  largest_weight = plan.units.map(unit => unit.weight).max() else panic("a plan has a university")
  outcome = Frozen.of(Outcome.new(plan))
  App { outcome, saved: Frozen.of(plan), rows: Frozen.of(outline.rows(outcome)), largest_weight }
}

pub fn App.tell(edit self, text: Str) { @notice = Notice { text, is_problem: false } }

pub fn App.warn(edit self, text: Str) { @notice = Notice { text, is_problem: true } }

pub fn App.shown_outcome(self) -> Frozen<Outcome> {
  if @panel is :preview(preview) { preview.outcome } else { @outcome }
}

// The move whose gains and losses the tree shows.
pub fn App.shown_move(self) -> Frozen<Move>? {
  if @panel is :preview(preview) { preview.move } else { @history.last() }
}

pub fn App.selected(self) -> Id { @rows[@selected_row].id }

// During a preview, the selection stays on what's being moved.
pub fn App.select_row(edit self, row: Size) {
  require row < @rows.size

  if row == @selected_row or @panel is :preview(_) { return }

  @selected_row = row
  @panel = :why
}

// Lays the rows out again, and selects a unit wherever it now is.
fn App.reveal_unit(edit self, id: Id) {
  @rows = Frozen.of(outline.rows(@shown_outcome()))
  @selected_row = @rows.find_where(row => row.id == id) else panic("every unit has a row")
}

pub fn App.start_move(edit self) {
  unit = @selected()
  if @outcome.plan.units[unit].role is :branch(:university | :faculty) {
    return @warn("Select a project or a lab to move.")
  }

  destinations = @outcome.plan.destinations(unit)
  if destinations.is_empty() { return @warn("There's nowhere else for it to go.") }

  @preview(unit, Frozen.of(destinations), 0)
}

pub fn App.try_destination(edit self, position: Size) {
  if @panel is :preview(preview) and preview.position != position {
    @preview(preview.move.unit, preview.destinations, position)
  }
}

fn App.preview(edit self, unit: Id, take destinations: Frozen<List<Id>>, position: Size) {
  (outcome, move) = moves.make(@outcome, unit, destinations[position])
  @panel =
    :preview(Preview { destinations, position, outcome: Frozen.of(outcome), move: Frozen.of(move) })
  @reveal_unit(unit)
}

pub fn App.confirm_move(edit self) {
  :preview(preview) = @panel else return
  @outcome = preview.outcome
  @history.push(preview.move)
  @panel = :last_move
}

pub fn App.cancel_move(edit self) {
  unit = @selected()
  @panel = :why
  @reveal_unit(unit)
}

pub fn App.undo(edit self) {
  move = @history.pop() else return @warn("There's no move to undo.")
  @outcome = Frozen.of(move.undo(@outcome))
  @panel = :why
  @reveal_unit(move.unit)
  @tell("Undid the move of {move.route(@outcome)}.")
}

pub fn App.toggle_last_move(edit self) {
  if @history.is_empty() { return @warn("Nothing has been moved yet.") }

  @panel = if @panel is :last_move { :why } else { :last_move }
}

// The units whose parent isn't the one in the file.
pub fn App.unsaved(self) -> List<Id> {
  @saved.ids().filter(id => @outcome.plan.units[id].parent != @saved.units[id].parent)
}

pub fn App.mark_saved(edit self) { @saved = Frozen.of(@outcome.plan) }
