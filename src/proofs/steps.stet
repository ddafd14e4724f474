// Why an undo can lead to only one plan.
part of steps

proof fn leads_to_one_plan(action: Action, before: Plan, one: Plan, other: Plan) {
  require action.leads(before, one)

  claim if action.leads(before, other) { identical(one, other) }

  if action.leads(before, other) {
    if action is :add(gap, _) { has_one_way_in(before, gap, one, other) }
  }
}
