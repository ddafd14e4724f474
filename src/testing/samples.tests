// Plans that several modules' tests use.
import random
import ../allocation { Account }
import ../division { max_weight }
import ../plan { Plan }
import ../plan_file
import ../tree { Id }
import ./plan_texts { header, northfield_csv, one_lab_csv }

fn parsed(text: Str) -> Plan {
  plan_file.parse(text) catch e { panic("{e.message}") }
}

pub fn northfield() -> Plan { parsed(northfield_csv) }

pub fn one_lab(credits: Int, rows: Str = "") -> Plan { parsed(one_lab_csv(credits, rows)) }

// Moving P, whose id is 4, from L to M, whose id is 3, changes no award.
pub fn two_labs() -> Plan { one_lab(9, "lab,M,F,1,,,,\nproject,P,L,1,5,,,\n") }

pub fn id_of(plan: Plan, name: Str) -> Id {
  plan.units.find_where(unit => unit.name == name) else panic("there's no {name}")
}

// A plan of any shape, for tests to generate. It's drawn from a seed, since generated lists and
// numbers are mostly so small or so extreme that a move would change few awards.
pub data Sketch { seed: u64 }

// The rows are shuffled, so a unit may come before its parent, and siblings needn't be together.
pub fn Sketch.csv(self) -> Text {
  var rng = random.new(@seed), rows = List<Text>()

  // Small figures make ties and zeros, and large ones come near the limits.
  heaviest = [1, 4, 4, max_weight][rng.below(4)]
  largest = [4, 100, 10_000, Int.max_value() / 100][rng.below(4)]
  (faculties, labs) = (1 + rng.below(4), 1 + rng.below(7))
  for number in 0..faculties {
    rows.push("faculty,F{number},U,{1 + rng.below(heaviest)},,,,\n")
  }

  for number in 0..labs {
    rows.push("lab,L{number},F{rng.below(faculties)},{1 + rng.below(heaviest)},,,,\n")
  }

  var guaranteed = 0, requested = 0
  for number in 0..rng.below(25) {
    request = rng.below(largest)
    minimum = if rng.below(4) == 0 { rng.below(largest) } else { 0 }
    ceiling = if rng.below(4) == 0 { "{minimum + rng.below(largest)}" } else { "" }
    figures = "{1 + rng.below(heaviest)},{request},{minimum},{ceiling}"
    rows.push("project,P{number},L{rng.below(labs)},{figures},\n")
    guaranteed += min(minimum, request)
    requested += request
  }

  // The credits run from just the guarantees to more than all the requests.
  credits = guaranteed + ((requested - guaranteed) / 8 + 1) * rng.below(10)
  rows.push("university,U,,,,,,{credits}\n")
  rng.shuffle(edit rows)
  header + rows.join("")
}

pub fn Sketch.plan(self) -> Plan { parsed(@csv()) }

// The names of its faculties, labs and projects all begin with the prefix.
pub fn Sketch.plan_with_prefix(self, prefix: Str) -> Plan {
  var text = @csv()
  for letter in ["F", "L", "P"] { text = text.replace(",{letter}", ",{prefix}{letter}") }
  parsed(text)
}

// Each kind has most of the same names, and a line such as "A to B to C" can be read in two ways.
pub fn Sketch.plan_with_namesakes(self) -> Plan {
  var rng = random.new(@seed), text = "{header}university,A,,,,,,1000\n"
  var parents: List<Text> = ["A"]
  for kind in ["faculty", "lab", "project"] {
    var names: List<Text> = ["A", "C", "A to B", "B to C", ["law", "Law"][rng.below(2)], "D"]
    rng.shuffle(edit names)
    _ = names.pop()
    request = if kind == "project" { "100" } else { "" }
    for name in names {
      text.add("{kind},{name},{parents[rng.below(parents.size)]},1,{request},,,\n")
    }

    parents = names
  }

  parsed(text)
}

// An account and all those inside it, found by walking the tree and not by looking an id up.
pub fn accounts_in(account: Account) -> List<Account> {
  var found: List<Account> = [account]
  for child in account.children { found.append(accounts_in(child)) }
  found
}
