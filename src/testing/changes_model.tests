// A slow model of the winners and losers. It follows rows by their serials, and has to stay apart
// from effects.stet and lineage.stet, which it checks.
import ../effects { Effect }
import ../growth { accounts_for }
import ../plan { Plan }
import ../unit { Serial, Unit }
import ./samples { accounts_in }

data Awarded { serial: Serial, name: Text, award: Int }

fn projects_in(plan: Plan) -> List<Awarded> {
  accounts_in(accounts_for(plan))
    .filter(account => account.node.role is :project(_))
    .map(account => {
      unit = plan.units[account.node.id]
      Awarded { serial: unit.serial, name: unit.name, award: account.award }
    })
}

fn only_in(plan: Plan, other: Plan) -> List<Unit> {
  plan.units.filter(unit => not other.units.any(each => each.serial == unit.serial))
}

// For each row that brought a withdrawn project back, the serial of that project's first row. A
// rename keeps its row, so it has no part in this.
fn first_serials(plans: [Plan]) -> Map<Serial, Serial> {
  var firsts = Map<Serial, Serial>(), withdrawn = List<Unit>()
  for at in 1..plans.size {
    withdrawn.append(only_in(plans[at - 1], plans[at]))
    for added in only_in(plans[at], plans[at - 1]) {
      last =
        withdrawn.find_last_where(each => each.name.equals_no_case_ascii(added.name)) else continue
      serial = withdrawn.remove(last).serial
      firsts[added.serial] = firsts.get(serial) else serial
    }
  }

  firsts
}

// Each winner's and loser's name, with any mark, and its gain, sorted. Each plan is at most one
// step from the one before it.
pub fn changes_by_name(plans: [Plan]) -> List<(Text, Int)> {
  firsts = first_serials(plans)
  var withdrawn = projects_in(plans[0]), added = List<Awarded>(), changes = List<(Text, Int)>()
  for project in projects_in(plans[plans.size - 1]) {
    serial = firsts.get(project.serial) else project.serial
    if withdrawn.find_where(each => each.serial == serial) is some(at) {
      changes.push((project.name, project.award - withdrawn.remove(at).award))
    } else {
      added.push(project)
    }
  }

  for project in added {
    if withdrawn.find_where(each => each.name.equals_no_case_ascii(project.name)) is some(at) {
      changes.push((project.name, project.award - withdrawn.remove(at).award))
    } else {
      changes.push(("{project.name} (new)", project.award))
    }
  }

  for project in withdrawn { changes.push(("{project.name} (withdrawn)", -project.award)) }
  changes.filter(change => change.1 != 0).sorted()
}

// The program's own winners and losers, in the model's form.
pub fn changes_in(effect: Effect) -> List<(Text, Int)> {
  (effect.winners + effect.losers).map(change => (change.label(), change.gain())).sorted()
}
