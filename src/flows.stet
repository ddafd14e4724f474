// Names who gave credit to whom. Credits within a branch are pooled, so a sentence lists everything
// that went into one pool and everything that came out.
import ./allocation { Account }
import ./outcome { Outcome }
import ./tree { Id, Level }

const max_named = 4

// Where the credit came from that paid for guarantees among a branch's children.
fn for_guarantees(outcome: Outcome, branch: Account) -> Text? {
  var givers = parties(outcome, branch, "from", child => child.by_weight - child.share)
  var takers = parties(outcome, branch, "to", child => child.share - child.by_weight)
  if givers.is_empty() and takers.is_empty() { return none }

  inflow = branch.share - branch.by_weight
  if inflow > 0 { givers.push("{inflow.with_commas()} from outside") }
  if inflow < 0 {
    takers.push("{(-inflow).with_commas()} to guarantees outside")
  }

  sentence("Guarantees in {outcome.name(branch.node.id)}", givers, takers)
}

// What became of the credit that a branch's children couldn't use.
fn for_unused(outcome: Outcome, branch: Account, level: Level) -> Text? {
  givers = parties(outcome, branch, "from", child => child.unused())
  if givers.is_empty() { return none }

  var takers = parties(outcome, branch, "to", child => child.received.within(level))
  if branch.unused() > 0 {
    destination = match outcome.plan.units[branch.node.id].parent {
      some(parent) => "up to {outcome.name(parent)}"
      none => "kept back"
    }

    takers.push("{branch.unused().with_commas()} {destination}")
  }

  sentence("Unused in {outcome.name(branch.node.id)}", givers, takers)
}

fn sentence(subject: Str, givers: [Text], takers: [Text]) -> Text {
  "{subject}: {givers.join(", ")} → {takers.join(", ")}"
}

// Lists the children whose amounts are positive, largest first, and sums up the tail of a long
// list.
fn parties(outcome: Outcome, branch: Account, word: Str, amount: fn(Account) -> Int) -> List<Text> {
  var found = branch.children.map(child => (amount(child), child.node.id))
  found.retain(((credits, _)) => credits > 0)
  found.sort_by_int(((credits, _)) => -credits)

  named = if found.size <= max_named { found.size } else { max_named - 1 }
  var phrases =
    found[..named].map(((credits, id)) => "{credits.with_commas()} {word} {outcome.name(id)}")
  if named < found.size {
    rest = found[named..].sum(((credits, _)) => credits)
    phrases.push("{rest.with_commas()} {word} {(found.size - named).with_commas()} others")
  }

  phrases
}

// The flows among a unit's own children.
pub fn inside(outcome: Outcome, id: Id) -> List<Text> {
  account = outcome.account(id)
  :branch(level) = account.node.role else return []
  [for_guarantees(outcome, account), for_unused(outcome, account, level)].filter_map(each => each)
}

// The flows among a unit's relatives that changed its own award, nearest first.
pub fn around(outcome: Outcome, id: Id) -> List<Text> {
  own = outcome.account(id)
  var guarantees = List<Text?>(), unused = List<Text?>()
  var is_adjusted = own.share != own.by_weight, is_passing_on = own.unused() > 0
  var current = id
  while outcome.plan.units[current].parent is some(parent) {
    branch = outcome.account(parent)
    :branch(level) = branch.node.role else panic("a parent is a branch")
    if is_adjusted { guarantees.push(for_guarantees(outcome, branch)) }
    if is_passing_on or own.received.within(level) > 0 {
      unused.push(for_unused(outcome, branch, level))
    }

    is_adjusted = is_adjusted and branch.share != branch.by_weight
    is_passing_on = is_passing_on and branch.unused() > 0
    current = parent
  }

  (guarantees + unused).filter_map(each => each)
}
