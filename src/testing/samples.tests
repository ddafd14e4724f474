// Plans that several modules' tests use.
import random
import ../allocation { Account }
import ../division { Credits, Weight, max_weight }
import ../plan { Plan, Serial, Unit }
import ../plan_file
import ../steps { Action }
import ../tree { Id, Needs, Role }
import ./plan_texts { header, northfield_csv, one_lab_csv }

fn parsed(text: Str) -> Plan {
  plan_file.parse(text) catch e { panic("{e.message}") }
}

pub fn northfield() -> Plan { parsed(northfield_csv) }

pub fn one_lab(credits: Int, rows: Str = "") -> Plan { parsed(one_lab_csv(credits, rows)) }

// Moving P, whose id is 4, from L to M, whose id is 3, changes no award.
pub fn two_labs() -> Plan { one_lab(9, "lab,M,F,1,,,,\nproject,P,L,1,5,,,\n") }

pub fn id_of(plan: Plan, name: Str) -> Id {
  plan.units.find_where(unit => unit.name == name) else panic("there's no {name}")
}

// A plan of any shape, for tests to generate. It's drawn from a seed, since generated lists and
// numbers are mostly so small or so extreme that a move would change few awards.
pub data Sketch { seed: u64 }

// The rows are shuffled, so a unit may come before its parent, and siblings needn't be together.
pub fn Sketch.csv(self) -> Text {
  var rng = random.new(@seed), rows = List<Text>()

  // Small figures make ties and zeros, and large ones come near the limits.
  heaviest = [1, 4, 4, max_weight][rng.below(4)]
  largest = [4, 100, 10_000, Int.max_value() / 100][rng.below(4)]
  (faculties, labs) = (1 + rng.below(4), 1 + rng.below(7))
  for number in 0..faculties {
    rows.push("faculty,F{number},U,{1 + rng.below(heaviest)},,,,\n")
  }

  for number in 0..labs {
    rows.push("lab,L{number},F{rng.below(faculties)},{1 + rng.below(heaviest)},,,,\n")
  }

  var guaranteed = 0, requested = 0
  for number in 0..rng.below(25) {
    request = rng.below(largest)
    minimum = if rng.below(4) == 0 { rng.below(largest) } else { 0 }
    ceiling = if rng.below(4) == 0 { "{minimum + rng.below(largest)}" } else { "" }
    figures = "{1 + rng.below(heaviest)},{request},{minimum},{ceiling}"
    rows.push("project,P{number},L{rng.below(labs)},{figures},\n")
    guaranteed += min(minimum, request)
    requested += request
  }

  // The credits run from just the guarantees to more than all the requests.
  credits = guaranteed + ((requested - guaranteed) / 8 + 1) * rng.below(10)
  rows.push("university,U,,,,,,{credits}\n")
  rng.shuffle(edit rows)
  header + rows.join("")
}

pub fn Sketch.plan(self) -> Plan { parsed(@csv()) }

// Each kind has most of the same names, and a line such as "A to B to C" can be read in two ways.
pub fn Sketch.plan_with_namesakes(self) -> Plan {
  var rng = random.new(@seed), text = "{header}university,A,,,,,,1000\n"
  var parents: List<Text> = ["A"]
  for kind in ["faculty", "lab", "project"] {
    var names: List<Text> = ["A", "C", "A to B", "B to C", ["law", "Law"][rng.below(2)], "D"]
    rng.shuffle(edit names)
    _ = names.pop()
    request = if kind == "project" { "100" } else { "" }
    for name in names {
      text.add("{kind},{name},{parents[rng.below(parents.size)]},1,{request},,,\n")
    }

    parents = names
  }

  parsed(text)
}

// One of the plan's possible moves, as a unit and its new parent, or none if it has none.
pub fn pick_move(plan: Plan, choice: u16) -> (Id, Id)? {
  possible = plan.ids().flat_map(id => plan.destinations(id).map(to => (id, to)))
  if possible.is_empty() { none } else { possible[choice % possible.size] }
}

// An account and all those inside it, found by walking the tree and not by looking an id up.
pub fn accounts_in(account: Account) -> List<Account> {
  var found: List<Account> = [account]
  for child in account.children { found.append(accounts_in(child)) }
  found
}

// An action of any kind, which may be one that's refused. A new name is one of a few, so it's often
// one that's in use or was withdrawn, in another case.
pub fn pick_action(plan: Plan, serial: Serial, edit rng: random.Rng) -> Action {
  id = Id(rng.below(plan.units.size))
  scale = plan.credits / 8 + 3
  minimum = Credits(if rng.below(3) == 0 { rng.below(scale) } else { 0 })
  ceiling: Credits? = if rng.below(3) == 0 { minimum + rng.below(scale) } else { none }
  role = Role.project(Needs { request: rng.below(scale), minimum, ceiling })
  weight = Weight(1 + rng.below(4))
  if rng.below(5) == 0 and pick_move(plan, u16(rng.below(1_000))) is some((unit, to)) {
    return :move(unit, to)
  }

  if rng.below(4) == 0 {
    return :rename(id, "{plan.units[id].role.kind().first_bytes(1)}{rng.below(12)}")
  }

  match plan.units[id].role {
    :project(_) => if rng.below(3) == 0 { :set_figures(id, weight, role) } else { :withdraw(id) }
    :branch(:lab) if rng.below(4) > 0 =>
      :add(plan.units.size, Unit { serial, name: "p{rng.below(12)}", role, weight, parent: id })
    :branch(:university) => :set_credits(rng.below(scale * 9))
    :branch(_) => :set_figures(id, weight, plan.units[id].role)
  }
}

data Awarded { serial: Serial, name: Text, award: Int }

fn projects_in(plan: Plan) -> List<Awarded> {
  accounts_in(plan.accounts()).filter(account => account.node.role is :project(_)).map(account => {
    unit = plan.units[account.node.id]
    Awarded { serial: unit.serial, name: unit.name, award: account.award }
  })
}

fn only_in(plan: Plan, other: Plan) -> List<Unit> {
  plan.units.filter(unit => not other.units.any(each => each.serial == unit.serial))
}

// For each row that brought a withdrawn project back, the serial of that project's first row. A
// rename keeps its row, so it has no part in this.
fn first_serials(plans: [Plan]) -> Map<Serial, Serial> {
  var firsts = Map<Serial, Serial>(), withdrawn = List<Unit>()
  for at in 1..plans.size {
    withdrawn.append(only_in(plans[at - 1], plans[at]))
    for added in only_in(plans[at], plans[at - 1]) {
      last =
        withdrawn.find_last_where(each => each.name.equals_no_case_ascii(added.name)) else continue
      serial = withdrawn.remove(last).serial
      firsts[added.serial] = firsts.get(serial) else serial
    }
  }

  firsts
}

// A slow model of the winners and losers: each one's name, with any mark, and its gain, sorted.
// Each plan is at most one step from the one before it.
pub fn changes_by_name(plans: [Plan]) -> List<(Text, Int)> {
  firsts = first_serials(plans)
  var withdrawn = projects_in(plans[0]), added = List<Awarded>(), changes = List<(Text, Int)>()
  for project in projects_in(plans[plans.size - 1]) {
    serial = firsts.get(project.serial) else project.serial
    if withdrawn.find_where(each => each.serial == serial) is some(at) {
      changes.push((project.name, project.award - withdrawn.remove(at).award))
    } else {
      added.push(project)
    }
  }

  for project in added {
    if withdrawn.find_where(each => each.name.equals_no_case_ascii(project.name)) is some(at) {
      changes.push((project.name, project.award - withdrawn.remove(at).award))
    } else {
      changes.push(("{project.name} (new)", project.award))
    }
  }

  for project in withdrawn { changes.push(("{project.name} (withdrawn)", -project.award)) }
  changes.filter(change => change.1 != 0).sorted()
}
