// Plans that several modules' tests use.
import random
import ./allocation { Account }
import ./division { Credits, Weight, max_weight }
import ./plan { Plan, Serial, Unit }
import ./plan_file
import ./steps { Action }
import ./tree { Id, Needs, Role }

pub const northfield_csv: Str = embed "../examples/northfield.csv"

pub const header = "kind,name,parent,weight,request,minimum,ceiling,credits\n"

pub fn northfield() -> Plan {
  plan_file.parse(northfield_csv) catch e { panic("{e.message}") }
}

pub fn id_of(plan: Plan, name: Str) -> Id {
  plan.units.find_where(unit => unit.name == name) else panic("there's no {name}")
}

// A plan of any shape, for tests to generate. It's drawn from a seed, since generated lists and
// numbers are mostly so small or so extreme that a move would change few awards.
pub data Sketch { seed: u64 }

// The rows are shuffled, so a unit may come before its parent, and siblings needn't be together.
pub fn Sketch.csv(self) -> Text {
  var rng = random.new(@seed), rows = List<Text>()

  // Small figures make ties and zeros, and large ones come near the limits.
  heaviest = [1, 4, 4, max_weight][rng.below(4)]
  largest = [4, 100, 10_000, Int.max_value() / 100][rng.below(4)]
  (faculties, labs) = (1 + rng.below(4), 1 + rng.below(7))
  for number in 0..faculties {
    rows.push("faculty,F{number},U,{1 + rng.below(heaviest)},,,,\n")
  }

  for number in 0..labs {
    rows.push("lab,L{number},F{rng.below(faculties)},{1 + rng.below(heaviest)},,,,\n")
  }

  var guaranteed = 0, requested = 0
  for number in 0..rng.below(25) {
    request = rng.below(largest)
    minimum = if rng.below(4) == 0 { rng.below(largest) } else { 0 }
    ceiling = if rng.below(4) == 0 { "{minimum + rng.below(largest)}" } else { "" }
    figures = "{1 + rng.below(heaviest)},{request},{minimum},{ceiling}"
    rows.push("project,P{number},L{rng.below(labs)},{figures},\n")
    guaranteed += min(minimum, request)
    requested += request
  }

  // The credits run from just the guarantees to more than all the requests.
  credits = guaranteed + ((requested - guaranteed) / 8 + 1) * rng.below(10)
  rows.push("university,U,,,,,,{credits}\n")
  rng.shuffle(edit rows)
  header + rows.join("")
}

pub fn Sketch.plan(self) -> Plan {
  plan_file.parse(@csv()) catch e { panic("{e.message}") }
}

// One of the plan's possible moves, as a unit and its new parent, or none if it has none.
pub fn pick_move(plan: Plan, choice: u16) -> (Id, Id)? {
  possible = plan.ids().flat_map(id => plan.destinations(id).map(to => (id, to)))
  if possible.is_empty() { none } else { possible[choice % possible.size] }
}

// An account and all those inside it, found by walking the tree and not by looking an id up.
pub fn accounts_in(account: Account) -> List<Account> {
  var found: List<Account> = [account]
  for child in account.children { found.append(accounts_in(child)) }
  found
}

// An action of any kind, which may be one that's refused. A new name is one of a few, so it's often
// one that's in use or was withdrawn, in another case.
pub fn pick_action(plan: Plan, serial: Serial, edit rng: random.Rng) -> Action {
  id = Id(rng.below(plan.units.size))
  scale = plan.credits / 8 + 3
  minimum = Credits(if rng.below(3) == 0 { rng.below(scale) } else { 0 })
  ceiling: Credits? = if rng.below(3) == 0 { minimum + rng.below(scale) } else { none }
  role = Role.project(Needs { request: rng.below(scale), minimum, ceiling })
  weight = Weight(1 + rng.below(4))
  if rng.below(5) == 0 and pick_move(plan, u16(rng.below(1_000))) is some((unit, to)) {
    return :move(unit, to)
  }

  if rng.below(4) == 0 {
    return :rename(id, "{plan.units[id].role.kind().first_bytes(1)}{rng.below(12)}")
  }

  match plan.units[id].role {
    :project(_) => if rng.below(3) == 0 { :set_figures(id, weight, role) } else { :withdraw(id) }
    :branch(:lab) if rng.below(4) > 0 =>
      :add(plan.units.size, Unit { serial, name: "p{rng.below(12)}", role, weight, parent: id })
    :branch(:university) => :set_credits(rng.below(scale * 9))
    :branch(_) => :set_figures(id, weight, plan.units[id].role)
  }
}

// Each project's name and award.
fn awards_by_name(plan: Plan) -> List<(Text, Int)> {
  accounts_in(plan.accounts())
    .filter(account => account.node.role is :project(_))
    .map(account => (plan.units[account.node.id].name, Int(account.award)))
}

// The name that each of the first plan's projects answers to by the last plan. It's "" for a
// withdrawn one whose name another of them has taken.
fn latest_names(plans: [Plan]) -> List<Text> {
  var names = awards_by_name(plans[0]).map(each => each.0)
  for at in 1..plans.size {
    for unit in plans[at].units.filter(each => each.role is :project(_)) {
      earlier = plans[at - 1].units.first_where(each => each.serial == unit.serial) else continue
      own = names.find_where(name => name.equals_no_case_ascii(earlier.name)) else continue
      for edit name in names {
        if name.equals_no_case_ascii(unit.name) { name = "" }
      }

      names[own] = unit.name
    }
  }

  names
}

// A slow model of the winners and losers: each one's name, with any mark, and its gain, sorted.
// Each plan is at most one step from the one before it.
pub fn changes_by_name(plans: [Plan]) -> List<(Text, Int)> {
  (was, now) = (awards_by_name(plans[0]), awards_by_name(plans[plans.size - 1]))
  latest = latest_names(plans)
  var withdrawn = List<(Text, Int)>(), changes = List<(Text, Int)>()
  for at, project in was {
    if not now.any(each => each.0.equals_no_case_ascii(latest[at])) { withdrawn.push(project) }
  }

  for (name, award) in now {
    if latest.find_where(each => each.equals_no_case_ascii(name)) is some(at) {
      changes.push((name, award - was[at].1))
    } else if withdrawn.find_where(each => each.0.equals_no_case_ascii(name)) is some(at) {
      changes.push((name, award - withdrawn.remove(at).1))
    } else {
      changes.push(("{name} (new)", award))
    }
  }

  for (name, award) in withdrawn { changes.push(("{name} (withdrawn)", -award)) }
  changes.filter(change => change.1 != 0).sorted()
}
