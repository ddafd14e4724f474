// Works out every award, and keeps an account of how each came about.
//
// Shares go down the tree, by weight and with guarantees met. Then what's unused comes back up, and
// each branch offers it to everything inside before passing the rest to its parent.
part proofs/allocation

import ./division { Bid, Credits, divide, divide_by_weight, is_not_ahead, is_rounded }
import ./tree { Level, Node, depth }

// Credit that relatives didn't use, by the level of the branch that offered it.
pub data Received { lab: Credits = 0, faculty: Credits = 0, university: Credits = 0 }

pub fn Received.within(self, level: Level) -> edit Credits {
  match level {
    :lab => @lab
    :faculty => @faculty
    :university => @university
  }
}

pub type Account {
  pub readonly node: Frozen<Node>,
  // What the weights alone would give it.
  pub readonly by_weight: Credits,
  // What it has once guarantees are met, before anything unused is passed on.
  pub readonly share: Credits,
  pub readonly received: Received,
  pub readonly award: Credits,
  pub readonly children: List<Account>,
}
  // The accounts have the same shape as the tree.
  claim @children.size == @node.children.size
  claim every i, child in @children { identical(child.node, @node.children[i]) }

  // **Nothing is made up or lost.**
  claim if @node.role is :branch(_) { @award == @children.sum(child => child.award) }
  claim if not @children.is_empty() {
    @share == @children.sum(child => child.share)
      and @by_weight == @children.sum(child => child.by_weight)
  }

  // **Guarantees, requests and ceilings hold.**
  claim @node.guaranteed <= @award <= @node.capacity
  claim if @node.role is :project(needs) {
    @award <= needs.request
      and (@award >= needs.minimum or @award == needs.request)
      and if needs.ceiling is some(ceiling) { @award <= ceiling }
  }

  // **Credit leaves only what's full.**
  claim @award >= @share or @award == @node.capacity

  // **The account adds up.**
  claim @award
    == min(@share, @node.capacity) + @received.lab + @received.faculty + @received.university

  // Only its own guarantee lifts a share above what the weights give.
  claim @node.guaranteed <= @share <= max(@by_weight, @node.guaranteed)

  // **Siblings share by weight.**
  claim are_in_proportion(@children, @node.children, @by_weight)
  claim are_fair(@children)

  // **Credit comes from the relatives that it's said to.** Only a branch above can have offered it.
  claim if @node.role is :branch(level) { @received.has_none_within(level) }
  claim if @node.role is :branch(level) and not @children.is_empty() {
    is_handed_down(@children, level, @received, max(@share - @node.capacity, 0))
  }
  claim are_offers_fair(@children)

// Whether nothing came from a branch at this level, or at a lower one.
spec fn Received.has_none_within(self, level: Level) -> Bool {
  @lab == 0 and (level is :lab or @faculty == 0) and (level is not :university or @university == 0)
}

// Whether nothing came from a branch at this level, or at a higher one.
spec fn Received.awaits(self, level: Level) -> Bool {
  @university == 0 and (level is :university or @faculty == 0) and (level is not :lab or @lab == 0)
}

// A branch offers its children just what they left unused, less what it passes on. What it received
// from above reaches them under the same name.
spec fn is_handed_down(
  children: [Account],
  level: Level,
  received: Received,
  passed_on: Int,
) -> Bool {
  offered = children.sum(child => child.unused()) - passed_on
  lab = children.sum(child => child.received.lab)
  faculty = children.sum(child => child.received.faculty)
  university = children.sum(child => child.received.university)
  match level {
    :lab => lab == offered and faculty == received.faculty and university == received.university
    :faculty => faculty == offered and university == received.university
    :university => university == offered
  }
}

spec fn are_in_proportion(accounts: [Account], nodes: [Frozen<Node>], total: Int) -> Bool {
  every account in accounts {
    is_rounded(account.by_weight, total * account.node.weight, nodes.sum(node => node.weight))
  }
}

spec fn are_fair(siblings: [Account]) -> Bool {
  every one in siblings {
    every other in siblings { is_fair_to(one, other) }
  }
}

// Whether `one` is no further ahead of its sibling than the weights and rounding allow.
spec fn is_fair_to(one: Account, other: Account) -> Bool {
  // If `other` paid toward a guarantee, then `one` paid in proportion or is down to its own.
  is_share_fair = other.share >= other.by_weight
    or one.share == one.node.guaranteed
    or is_not_ahead(one.share, one.node.weight, other.share, other.node.weight)

  // If `one` got unused credit, then `other` is full or has kept up.
  is_award_fair = one.award <= one.share
    or other.award == other.node.capacity
    or is_not_ahead(one.award, one.node.weight, other.award, other.node.weight)

  is_share_fair and is_award_fair
}

spec fn are_offers_fair(siblings: [Account]) -> Bool {
  every one in siblings {
    every other in siblings {
      is_offer_fair(one, other, :lab)
        and is_offer_fair(one, other, :faculty)
        and is_offer_fair(one, other, :university)
    }
  }
}

// If `one` got some of an offer, then after that offer `other` was full or had kept up.
spec fn is_offer_fair(one: Account, other: Account, source: Level) -> Bool {
  (held, other_held) = (one.held_after(source), other.held_after(source))
  one.received.within(source) == 0
    or other_held == other.node.capacity
    or is_not_ahead(held, one.node.weight, other_held, other.node.weight)
}

// The nearest relatives make their offer first.
spec fn Account.held_after(self, source: Level) -> Int {
  match source {
    :lab => @award - @received.university - @received.faculty
    :faculty => @award - @received.university
    :university => @award
  }
}

// A branch that gets less than its share has no project, at any depth, that could accept more.
pub proof fn credit_leaves_only_full_projects(account: Account) {
  require account.award < account.share or account.award == account.node.capacity

  claim has_only_full_projects(account)

  prove every child in account.children { has_only_full_projects(child) } by {
    credit_leaves_only_full_projects(child)
  }
}

spec fn has_only_full_projects(account: Account) -> Bool {
  match account.node.role {
    :project(needs) => account.award == needs.request or needs.ceiling == account.award
    :branch(_) => every child in account.children { has_only_full_projects(child) }
  }
}

// The part of its share that it can't accept, and passes on.
pub fn Account.unused(self) -> Credits { max(@share - @node.capacity, 0) }

pub fn allocate(university: Frozen<Node>, credits: Credits) -> Account {
  proved require university.guaranteed <= credits

  claim identical(result.node, university)
  claim result.by_weight == credits and result.share == credits
  claim result.award == min(credits, university.capacity)

  settle(university, credits, credits)
}

// Awards as much of a share as the node can accept, as if the node were alone.
fn settle(node: Frozen<Node>, by_weight: Credits, share: Credits) -> Account {
  proved require node.guaranteed <= share <= max(by_weight, node.guaranteed)

  claim identical(result.node, node)
  claim result.by_weight == by_weight and result.share == share
  claim result.award == min(share, node.capacity) and result.received == Received {}

  award = min(share, node.capacity)
  var children = List<Account>()
  if node.role is :branch(level) and not node.children.is_empty() {
    settled = settle_all(node.children, by_weight, share)
    children = top_up_all(settled, award, level)
    proof unused_is_what_was_not_awarded(settled)
    proof rises_add_up(children, settled, level)
  }

  Account { node, by_weight, share, received: Received {}, award, children }
}

// Divides a branch's share among its children, and settles each by itself.
fn settle_all(nodes: [Frozen<Node>], by_weight: Credits, share: Credits) -> List<Account> {
  proved require not nodes.is_empty()
  proved require nodes.sum(node => node.guaranteed) <= share
  proved require share <= max(by_weight, nodes.sum(node => node.guaranteed))

  claim result.size == nodes.size
  claim every i, account in result { identical(account.node, nodes[i]) }
  claim every account in result { account.award == min(account.share, account.node.capacity) }
  claim every account in result { account.received == Received {} }
  claim result.sum(account => account.by_weight) == by_weight
  claim result.sum(account => account.share) == share
  claim are_in_proportion(result, nodes, by_weight)
  claim are_fair(result)

  weighted = divide_by_weight(by_weight, nodes.map(node => node.weight))
  bids = List.filled_by(nodes.size, i => Bid {
    weight: nodes[i].weight,
    least: nodes[i].guaranteed,
    most: max(weighted[i], nodes[i].guaranteed),
  })

  shares = divide(share, bids)
  accounts = List.filled_by(nodes.size, i => settle(nodes[i], weighted[i], shares[i]))

  // These keep the proofs of the two sums short.
  prove accounts.map(account => account.by_weight) == weighted
  prove accounts.map(account => account.share) == shares

  accounts
}

// Raises an award with unused credit that a branch at the level `source` is offering.
fn top_up(take account: Account, award: Credits, source: Level) -> Account {
  proved require account.award <= award <= account.node.capacity
  proved require account.is_open_to(source)

  claim result.award == award and is_same_share(result, account)
  claim is_raised_by(result, account, source)

  if award == account.award { return account }

  var received = account.received
  received.within(source) += award - account.award
  children = if account.node.role is :branch(_) {
    top_up_all(account.children, award, source)
  } else {
    []
  }

  proof rises_add_up(children, account.children, source)

  Account {
    node: account.node,
    by_weight: account.by_weight,
    share: account.share,
    received,
    award,
    children,
  }
}

// Raises siblings' awards to a new total. Nobody gives anything back.
fn top_up_all(accounts: [Account], total: Credits, source: Level) -> List<Account> {
  proved require accounts.sum(account => account.award) <= total
  proved require total <= accounts.sum(account => account.node.capacity)
  proved require are_fair(accounts), are_offers_fair(accounts)
  proved require every account in accounts { account.is_open_to(source) }

  claim result.size == accounts.size
  claim every i, account in accounts { is_same_share(result[i], account) }
  claim every i, account in accounts { is_raised_by(result[i], account, source) }
  claim result.sum(account => account.award) == total
  claim are_fair(result)
  claim are_offers_fair(result)

  bids = accounts.map(account => Bid {
    weight: account.node.weight,
    least: account.award,
    most: account.node.capacity,
  })

  // These keep the proofs about sums short.
  prove bids.map(bid => bid.least) == accounts.map(account => account.award)
  prove bids.map(bid => bid.most) == accounts.map(account => account.node.capacity)

  awards = divide(total, bids)
  raised = List.filled_by(accounts.size, i => top_up(accounts[i], awards[i], source))

  // So does this.
  prove raised.map(account => account.award) == awards

  raised
}
