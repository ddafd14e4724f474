// Runs of steps on a plan, with no interface.
import random
import ../division { Credits, Weight }
import ../effects { Effect }
import ../outcome { Outcome }
import ../plan { Plan }
import ../steps { Action, Step }
import ../tree { Id, Needs, Role }
import ../unit { Serial, Unit }

// `outcomes` has the opened one, and then the one after each step.
pub data Session { outcomes: List<Outcome>, history: List<Frozen<Step>> = [] }

pub fn Session.new(plan: Plan) -> Session { Session { outcomes: [Outcome.new(plan)] } }

pub fn Session.opened(self) -> read Outcome { @outcomes[0] }

pub fn Session.now(self) -> read Outcome { @outcomes[@history.size] }

// The last step, between the outcomes before and after it.
pub fn Session.last(self) -> (Outcome, Step, Outcome) {
  at = @history.size - 1
  (@outcomes[at], @history[at].value, @now())
}

pub fn Session.plans(self) -> List<Plan> { @outcomes.map(outcome => outcome.plan) }

pub fn Session.net(self) -> Effect { effects.net(@opened(), @now(), steps.name_events(@history)) }

pub fn Session.make(edit self, action: Action) {
  (after, step) = steps.make(@now(), action)
  @outcomes.push(after)
  @history.push(Frozen.of(step))
}

pub fn Session.undo(edit self) {
  (_, step, after) = @last()
  undone = step.undo(after)
  _ = @history.pop()
  @outcomes.truncate(@history.size)
  @outcomes.push(undone)
}

// Tries this many of the actions that `pick` draws, and calls `check` after each that's made.
pub fn play(
  plan: Plan,
  seed: u64,
  tries: Size,
  pick: fn(Plan, Serial, edit random.Rng) -> Action,
  check: fn(edit Session),
) {
  var session = Session.new(plan), rng = random.new(seed)
  for serial in plan.units.size..plan.units.size + tries {
    session.make(pick(session.now().plan, serial, edit rng)) catch _ { continue }
    check(edit session)
  }
}

// One of the plan's possible moves, as a unit and its new parent, or none if it has none.
pub fn pick_move(plan: Plan, edit rng: random.Rng) -> (Id, Id)? {
  possible = plan.ids().flat_map(id => plan.destinations(id).map(to => (id, to)))
  if possible.is_empty() { none } else { possible[rng.below(possible.size)] }
}

// An action of any kind, which may be one that's refused. A new name is one of a few, so it's often
// one that's in use or was withdrawn, in another case.
pub fn pick_action(plan: Plan, serial: Serial, edit rng: random.Rng) -> Action {
  id = Id(rng.below(plan.units.size))
  scale = plan.credits / 8 + 3
  minimum = Credits(if rng.below(3) == 0 { rng.below(scale) } else { 0 })
  ceiling: Credits? = if rng.below(3) == 0 { minimum + rng.below(scale) } else { none }
  role = Role.project(Needs { request: rng.below(scale), minimum, ceiling })
  weight = Weight(1 + rng.below(4))
  if rng.below(5) == 0 and pick_move(plan, edit rng) is some((unit, to)) { return :move(unit, to) }

  if rng.below(4) == 0 {
    return :rename(id, "{plan.units[id].role.kind().name.first_bytes(1)}{rng.below(12)}")
  }

  match plan.units[id].role {
    :project(_) => if rng.below(3) == 0 { :set_figures(id, weight, role) } else { :withdraw(id) }
    :branch(:lab) if rng.below(4) > 0 =>
      :add(plan.units.size, Unit { serial, name: "p{rng.below(12)}", role, weight, parent: id })
    :branch(:university) => :set_credits(rng.below(scale * 9))
    :branch(_) => :set_figures(id, weight, plan.units[id].role)
  }
}
