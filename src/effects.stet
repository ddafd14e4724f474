// Who gains and who loses between two outcomes, which needn't have the same projects.
part proofs/effects

import ./division { Credits }
import ./lineage {
  NameEvent, are_origins, counterparts, is_origin, is_same_id, left_out, unclaimed,
}
import ./outcome { Outcome, projects_get_everything }
import ./plan { Plan }
import ./proofs/counting { is_once_in_range }
import ./tree { Id, figure_at }

// `was` and `now` are the project's ids in the two plans. In a plan that lacks it, its award is 0.
pub data Change { name: Text, was: Id?, now: Id?, before: Credits, after: Credits }

pub fn Change.gain(self) -> Int { @after - @before }

pub fn Change.label(self) -> Text {
  if @was is none { return "{@name} (new)" }
  if @now is none { return "{@name} (withdrawn)" }

  @name
}

pub data Effect {
  // What every unit of the later plan gained, by its id. A loss is negative.
  gains: List<Int>,
  // These have only projects, with the largest change first.
  winners: List<Change>,
  losers: List<Change>,
  // The credits that are awarded in all.
  total_before: Credits,
  total_after: Credits,
}

pub fn Effect.is_empty(self) -> Bool { @winners.is_empty() and @losers.is_empty() }

pub fn Effect.total_gain(self) -> Int { @total_after - @total_before }

// `origins` has the id that each unit of `after` had in `before`, or none if it's new.
pub fn between(before: Outcome, after: Outcome, origins: [Id?]) -> Effect {
  proved require are_origins(origins, before.plan, after.plan)

  claim result.is_between(before, after, origins)

  // If the total stays, there's never one list without the other.
  claim if result.total_after == result.total_before {
    result.winners.is_empty() == result.losers.is_empty()
  }

  present = List.filled_by(origins.size, id => Change {
    name: after.name(id),
    was: origins[id],
    now: id,
    before: if origins[id] is some(origin) { before.award(origin) } else { 0 },
    after: after.award(id),
  })

  withdrawn = left_out(origins, before.plan.units.size).map(id => Change {
    name: before.name(id),
    was: id,
    now: none,
    before: before.award(id),
    after: 0,
  })

  proof together_have_each_once(present, withdrawn, before, after, origins)
  proof gains_add_up(present, withdrawn, before, after, origins)
  gains = present.map(change => change.gain())
  var projects = present + withdrawn
  spec changes = projects
  projects.retain(change => change.is_of_project(before.plan, after.plan))
  var winners = projects.filter(change => change.gain() > 0)
  var losers = projects.filter(change => change.gain() < 0)
  winners.sort_by_int(change => -change.gain())
  losers.sort_by_int(change => change.gain())

  proof is_complete(winners, :up, changes, projects, before, after, origins)
  proof is_complete(losers, :down, changes, projects, before, after, origins)
  proof splits_by_sign(projects, winners, losers)
  prove projects.sum(change => change.gain())
    == changes.sum(change => project_gain(change, before.plan, after.plan))
  Effect {
    gains,
    winners,
    losers,
    total_before: before.university.award,
    total_after: after.university.award,
  }
}

// What any number of steps come to together. `events` has what they did to names, oldest first.
pub fn net(opened: Outcome, now: Outcome, events: [NameEvent]) -> Effect {
  claim result.is_between(opened, now, counterparts(opened.plan, now.plan, events))

  between(opened, now, counterparts(opened.plan, now.plan, events))
}

fn Change.is_of_project(self, before: Plan, after: Plan) -> Bool {
  if @now is some(id) { return after.units.get(id)?.role is some(:project(_)) }

  @was is some(id) and before.units.get(id)?.role is some(:project(_))
}

spec fn Change.is_present_as(self, id: Int) -> Bool { is_same_id(@now, id) }

spec fn Change.is_withdrawn_as(self, id: Int) -> Bool { @now is none and is_same_id(@was, id) }

// Whether it tells the truth about what happened between two outcomes.
pub spec fn Effect.is_between(self, before: Outcome, after: Outcome, origins: [Id?]) -> Bool {
  @gains == range_list(0, origins.size).map(id => real_gain(id, before, after, origins))
    and lists_all(@winners, :up, before, after, origins)
    and lists_all(@losers, :down, before, after, origins)
    and @total_before == before.university.award
    and @total_after == after.university.award
    and @is_balanced()
}

// The gains less the losses are the change in the total awarded.
spec fn Effect.is_balanced(self) -> Bool {
  @winners.sum(change => change.gain()) + @losers.sum(change => change.gain())
    == @total_after - @total_before
}

spec fn real_gain(id: Int, before: Outcome, after: Outcome, origins: [Id?]) -> Int {
  if 0 <= id < origins.size {
    after.award_of(id) - award_or_nothing(before, origins[id])
  } else {
    0
  }
}

spec fn award_or_nothing(outcome: Outcome, id: Id?) -> Int {
  if id is some(found) { outcome.award_of(found) } else { 0 }
}

spec type Direction = up | down

spec fn Direction.distance(self, gain: Int) -> Int {
  if self is :up { gain } else { -gain }
}

// Whether the list has each project whose award went in this direction, once and with its real
// awards. It has nothing else, and the largest change is first.
spec fn lists_all(
  listed: [Change],
  direction: Direction,
  before: Outcome,
  after: Outcome,
  origins: [Id?],
) -> Bool {
  are_real = every change in listed { change.is_real(before, after, origins) }
  has_present_once = every id, unit in after.plan.units {
    listed.count(change => change.is_present_as(id)) == Int(
      unit.role is :project(_) and direction.distance(real_gain(id, before, after, origins)) > 0
    )
  }

  has_withdrawn_once = every id, unit in before.plan.units {
    listed.count(change => change.is_withdrawn_as(id)) == Int(
      unit.role is :project(_)
        and not is_origin(id, origins)
        and direction.distance(-before.award_of(id)) > 0
    )
  }

  are_real and has_present_once and has_withdrawn_once and has_largest_first(listed, direction)
}

spec fn Change.is_real(self, before: Outcome, after: Outcome, origins: [Id?]) -> Bool {
  is_its_own = match @now {
    some(id) =>
      origins.get(id) is some(origin) and @was == origin and after.plan.units.get(id)?.name == @name
    none =>
      @was is some(id) and not is_origin(id, origins) and before.plan.units.get(id)?.name == @name
  }

  is_its_own
    and @before == award_or_nothing(before, @was)
    and @after == award_or_nothing(after, @now)
}

spec fn has_largest_first(listed: [Change], direction: Direction) -> Bool {
  every i in 1..listed.size {
    direction.distance(listed[i - 1].gain()) >= direction.distance(listed[i].gain())
  }
}
