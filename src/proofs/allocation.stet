// How the steps of allocation.stet keep the claims of an Account.
part of allocation

spec fn is_same_share(a: Account, b: Account) -> Bool {
  identical(a.node, b.node) and a.by_weight == b.by_weight and a.share == b.share
}

// Whether all of the rise from one account to the other is put down to `source`.
spec fn is_raised_by(after: Account, before: Account, source: Level) -> Bool {
  rise = after.award - before.award
  after.received.lab == before.received.lab + (if source is :lab { rise } else { 0 })
    and after.received.faculty
      == before.received.faculty + (if source is :faculty { rise } else { 0 })
    and after.received.university
      == before.received.university + (if source is :university { rise } else { 0 })
}

// Whether it's inside a branch at this level, which has yet to make its offer, as have those above.
spec fn Account.is_open_to(self, source: Level) -> Bool {
  depth(:branch(source)) < depth(@node.role) and @received.awaits(source)
}

// Siblings that have received nothing leave unused whatever of their shares they weren't awarded.
proof fn unused_is_what_was_not_awarded(siblings: [Account]) {
  require every each in siblings { each.received == Received {} }

  claim siblings.sum(each => each.unused())
    == siblings.sum(each => each.share) - siblings.sum(each => each.award)
  claim siblings.sum(each => each.received.lab) == 0
  claim siblings.sum(each => each.received.faculty) == 0
  claim siblings.sum(each => each.received.university) == 0
}

// When siblings are topped up, their totals change as each one's figures do.
proof fn rises_add_up(after: [Account], before: [Account], source: Level) {
  require after.size == before.size
  require every i, each in before {
    is_same_share(after[i], each) and is_raised_by(after[i], each, source)
  }

  spec rise = after.sum(each => each.award) - before.sum(each => each.award)
  claim after.sum(each => each.unused()) == before.sum(each => each.unused())
  claim after.sum(each => each.received.lab)
    == before.sum(each => each.received.lab) + (if source is :lab { rise } else { 0 })
  claim after.sum(each => each.received.faculty)
    == before.sum(each => each.received.faculty) + (if source is :faculty { rise } else { 0 })
  claim after.sum(each => each.received.university)
    == before.sum(each => each.received.university) + (if source is :university { rise } else { 0 })

  if not before.is_empty() {
    rises_add_up(after[..after.size - 1], before[..before.size - 1], source)
  }
}
