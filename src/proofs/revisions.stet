// Why undoing a withdrawal can lead to only one plan.
part of plan

pub proof fn has_one_way_in(smaller: Plan, gap: Int, one: Plan, other: Plan) {
  require one.has_one_more(smaller, gap), other.has_one_more(smaller, gap)
  require one.units[gap] == other.units[gap]

  claim identical(one, other)

  prove every id in 0..one.units.size { one.units[id] == other.units[id] } by {
    if id != gap {
      was = id - Int(id > gap)
      prove is_shifted(one.units[shifted(gap, was)], smaller.units[was], gap)
    }
  }
}
