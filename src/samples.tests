// Plans that several modules' tests use.
import random
import ./allocation { Account }
import ./division { Weight }
import ./plan { Plan }
import ./plan_file
import ./tree { Id }

pub const northfield_csv: Str = embed "../examples/northfield.csv"

pub const header = "kind,name,parent,weight,request,minimum,ceiling,credits\n"

pub fn northfield() -> Plan {
  plan_file.parse(northfield_csv) catch e { panic("{e.message}") }
}

pub fn id_of(plan: Plan, name: Str) -> Id {
  plan.units.find_where(unit => unit.name == name) else panic("there's no {name}")
}

// A plan of any shape, for tests to generate. A `parent` is counted round the units of its kind.
pub data Sketch {
  faculties: Some<Weight>,
  labs: Some<DrawnLab>,
  projects: Many<DrawnProject>,
  // How far the credits are from the guarantees toward the requests. They may be beyond them.
  plenty: u8,
  shuffle: u64,
}

pub type Some<T> = List<T> where 1 <= it.size <= 5
pub type Many<T> = List<T> where it.size <= 16
pub data DrawnLab { parent: u8, weight: Weight }
pub data DrawnProject { parent: u8, weight: Weight, request: u16, minimum: u8, room: u16? }

// The rows are shuffled, so a unit may come before its parent, and siblings needn't be together.
pub fn Sketch.csv(self) -> Text {
  guaranteed = @projects.sum(project => min(Int(project.minimum), project.request))
  wanted = @projects.sum(project => Int(project.request)) - guaranteed
  var rows: List<Text> = ["university,U,,,,,,{guaranteed + (wanted + 9) * @plenty / 211}\n"]
  for number, weight in @faculties { rows.push("faculty,F{number},U,{weight},,,,\n") }
  for number, lab in @labs {
    rows.push("lab,L{number},F{lab.parent % @faculties.size},{lab.weight},,,,\n")
  }

  for number, p in @projects {
    ceiling = if p.room is some(room) { "{Int(p.minimum) + room}" } else { "" }
    figures = "{p.weight},{p.request},{p.minimum},{ceiling}"
    rows.push("project,P{number},L{p.parent % @labs.size},{figures},\n")
  }

  var rng = random.new(@shuffle)
  rng.shuffle(edit rows)
  header + rows.join("")
}

pub fn Sketch.plan(self) -> Plan {
  plan_file.parse(@csv()) catch e { panic("{e.message}") }
}

// One of the plan's possible moves, as a unit and its new parent, or none if it has none.
pub fn pick_move(plan: Plan, choice: u16) -> (Id, Id)? {
  possible = plan.ids().flat_map(id => plan.destinations(id).map(to => (id, to)))
  if possible.is_empty() { none } else { possible[choice % possible.size] }
}

// An account and all those inside it, found by walking the tree and not by looking an id up.
pub fn accounts_in(account: Account) -> List<Account> {
  var found: List<Account> = [account]
  for child in account.children { found.append(accounts_in(child)) }
  found
}
