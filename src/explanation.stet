// Says in words why a unit gets its award. The screen and the statement both use these.
import ./allocation { Account }
import ./outcome { Outcome }
import ./tree { Id, Level, Needs }
import ./wording { name_and_kind, signed }

type Reason = weight | guarantees | passed_on | received(Level)

// A line of the working.
data Amount { reason: Reason, credits: Int }

// The amounts that add up to the award. The first is by weight, and the rest are never 0.
fn amounts(account: Account) -> List<Amount> {
  claim result.sum(amount => amount.credits) == account.award

  // Each figure is given under its own reason, and none is left out.
  claim every amount in result { amount.credits == figure_for(amount.reason, account) }
  claim every reason: Reason {
    figure_for(reason, account) == 0 or result.any(amount => amount.reason == reason)
  }

  adjustments = [
    Amount { reason: :guarantees, credits: account.share - account.by_weight },
    Amount { reason: :passed_on, credits: -account.unused() },
    Amount { reason: :received(:lab), credits: account.received.lab },
    Amount { reason: :received(:faculty), credits: account.received.faculty },
    Amount { reason: :received(:university), credits: account.received.university },
  ]

  var found: List<Amount> = [Amount { reason: :weight, credits: account.by_weight }]
  found.extend(adjustments.filter(amount => amount.credits != 0))
  found
}

spec fn figure_for(reason: Reason, account: Account) -> Int {
  match reason {
    :weight => account.by_weight
    :guarantees => account.share - account.by_weight
    :passed_on => min(account.node.capacity - account.share, 0)
    :received(level) => account.received.within(level)
  }
}

// A column of figures, each with its reason, and then their total.
pub fn working(outcome: Outcome, id: Id) -> List<Text> {
  account = outcome.account(id)
  width = signed(outcome.plan.credits).size + 2
  var lines = amounts(account).map(amount => {
    figure = if amount.reason is :weight {
      amount.credits.with_commas()
    } else {
      signed(amount.credits)
    }

    "{figure.pad_start(width)}  {describe(outcome, account, amount)}"
  })

  lines.push("= {account.award.with_commas().pad_start(width - 2)}  awarded, {verdict(account)}")
  lines
}

fn describe(outcome: Outcome, account: Account, amount: Amount) -> Text {
  node = account.node
  match amount.reason {
    :weight => {
      parent = outcome.account(outcome.plan.units[node.id].parent else return "to divide")
      part = "{node.weight.with_commas()} of {parent.node.total_weight.with_commas()}"
      "by weight, {part} parts of the {parent.by_weight.with_commas()} for {outcome.name(parent.node.id)}"
    }
    :guarantees if amount.credits < 0 => "paid toward relatives' guarantees"
    :guarantees if node.role is :project(_) => "added to meet its guarantee"
    :guarantees => "added to meet its projects' guarantees"
    :passed_on => match node.role {
      :project(needs) if needs.capacity() < needs.request => "passed on, as it's above the ceiling"
      :project(_) => "passed on, as it wasn't asked for"
      :branch(:university) => "kept back, as no project can accept more"
      :branch(_) => "passed on, as nothing inside can accept more"
    }
    :received(:lab) => "unused by other projects in its lab"
    :received(:faculty) => "unused by other labs in its faculty"
    :received(:university) => "unused by other faculties"
  }
}

fn verdict(account: Account) -> Text {
  short = account.node.requested - account.award
  if short == 0 { return "all that was asked for" }

  unfunded = account.node.capacity - account.award
  cause: Text = if unfunded == short {
    "no more credit reaches it"
  } else if unfunded > 0 {
    ceilings = if account.node.role is :project(_) { "its ceiling" } else { "ceilings" }
    ruled_out = "{(short - unfunded).with_commas()} above {ceilings}"
    "{ruled_out}, {unfunded.with_commas()} as no more credit reaches it"
  } else if account.node.role is :project(_) {
    "it's at its ceiling"
  } else {
    "the rest is above ceilings"
  }

  "{short.with_commas()} short: {cause}"
}

// As in "asks for 12,000, minimum 9,000".
fn terms(needs: Needs) -> Text {
  var text = "asks for {needs.request.with_commas()}"
  if needs.minimum > 0 { text.add(", minimum {needs.minimum.with_commas()}") }
  if needs.ceiling is some(ceiling) { text.add(", ceiling {ceiling.with_commas()}") }
  text
}

pub fn heading(outcome: Outcome, id: Id) -> Text {
  unit = outcome.plan.units[id]
  if unit.role is :project(needs) { name_and_kind(unit, terms(needs)) } else { name_and_kind(unit) }
}
