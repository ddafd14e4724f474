// Works out every award, and keeps an account of how each came about.
//
// Shares go down the tree, by weight and with guarantees met. Then what's unused comes back up, and
// each branch offers it to everything inside before passing the rest to its parent.
import ./division { Bid, Credits, divide, divide_by_weight, is_not_ahead, is_rounded }
import ./tree { Level, Node }

// Credit that relatives didn't use, by the level of the branch that offered it.
pub data Received { lab: Credits = 0, faculty: Credits = 0, university: Credits = 0 }

pub fn Received.within(self, level: Level) -> edit Credits {
  match level {
    :lab => @lab
    :faculty => @faculty
    :university => @university
  }
}

pub type Account {
  pub readonly node: Frozen<Node>,
  // What the weights alone would give it.
  pub readonly by_weight: Credits,
  // What it has once guarantees are met, before anything unused is passed on.
  pub readonly share: Credits,
  pub readonly received: Received,
  pub readonly award: Credits,
  pub readonly children: List<Account>,
}
  // The accounts have the same shape as the tree.
  claim @children.size == @node.children.size
  claim every i, child in @children { identical(child.node, @node.children[i]) }

  // **Nothing is made up or lost.**
  claim if @node.role is :branch(_) { @award == @children.sum(child => child.award) }
  claim if not @children.is_empty() {
    @share == @children.sum(child => child.share)
      and @by_weight == @children.sum(child => child.by_weight)
  }

  // **Guarantees, requests and ceilings hold.**
  claim @node.guaranteed <= @award <= @node.capacity
  claim if @node.role is :project(needs) {
    @award <= needs.request
      and (@award >= needs.minimum or @award == needs.request)
      and if needs.ceiling is some(ceiling) { @award <= ceiling }
  }

  // **Credit leaves only what's full.**
  claim @award >= @share or @award == @node.capacity

  // **The account adds up.**
  claim @award
    == min(@share, @node.capacity) + @received.lab + @received.faculty + @received.university

  // Only its own guarantee lifts a share above what the weights give.
  claim @node.guaranteed <= @share <= max(@by_weight, @node.guaranteed)

  // **Siblings share by weight.**
  claim are_in_proportion(@children, @node.children, @by_weight)
  claim are_fair(@children)

spec fn are_in_proportion(accounts: [Account], nodes: [Frozen<Node>], total: Int) -> Bool {
  every account in accounts {
    is_rounded(account.by_weight, total * account.node.weight, nodes.sum(node => node.weight))
  }
}

spec fn are_fair(siblings: [Account]) -> Bool {
  every one in siblings {
    every other in siblings { is_fair_to(one, other) }
  }
}

// Whether `one` is no further ahead of its sibling than the weights and rounding allow.
spec fn is_fair_to(one: Account, other: Account) -> Bool {
  // If `other` paid toward a guarantee, then `one` paid in proportion or is down to its own.
  is_share_fair = other.share >= other.by_weight
    or one.share == one.node.guaranteed
    or is_not_ahead(one.share, one.node.weight, other.share, other.node.weight)

  // If `one` got unused credit, then `other` is full or has kept up.
  is_award_fair = one.award <= one.share
    or other.award == other.node.capacity
    or is_not_ahead(one.award, one.node.weight, other.award, other.node.weight)

  is_share_fair and is_award_fair
}

// A branch that gets less than its share has no project, at any depth, that could accept more.
pub proof fn credit_leaves_only_full_projects(account: Account) {
  require account.award < account.share or account.award == account.node.capacity

  claim has_only_full_projects(account)

  prove every child in account.children { has_only_full_projects(child) } by {
    credit_leaves_only_full_projects(child)
  }
}

spec fn has_only_full_projects(account: Account) -> Bool {
  match account.node.role {
    :project(needs) => account.award == needs.request or needs.ceiling == account.award
    :branch(_) => every child in account.children { has_only_full_projects(child) }
  }
}

// The part of its share that it can't accept, and passes on.
pub fn Account.unused(self) -> Credits { max(@share - @node.capacity, 0) }

pub fn allocate(university: Frozen<Node>, credits: Credits) -> Account {
  require university.guaranteed <= credits

  claim identical(result.node, university)
  claim result.by_weight == credits and result.share == credits
  claim result.award == min(credits, university.capacity)

  settle(university, credits, credits)
}

// Awards as much of a share as the node can accept, as if the node were alone.
fn settle(node: Frozen<Node>, by_weight: Credits, share: Credits) -> Account {
  proved require node.guaranteed <= share <= max(by_weight, node.guaranteed)

  claim identical(result.node, node)
  claim result.by_weight == by_weight and result.share == share
  claim result.award == min(share, node.capacity)

  award = min(share, node.capacity)
  var children = List<Account>()
  if node.role is :branch(level) and not node.children.is_empty() {
    children = top_up_all(settle_all(node.children, by_weight, share), award, level)
  }

  Account { node, by_weight, share, received: Received {}, award, children }
}

// Divides a branch's share among its children, and settles each by itself.
fn settle_all(nodes: [Frozen<Node>], by_weight: Credits, share: Credits) -> List<Account> {
  proved require not nodes.is_empty()
  proved require nodes.sum(node => node.guaranteed) <= share
  proved require share <= max(by_weight, nodes.sum(node => node.guaranteed))

  claim result.size == nodes.size
  claim every i, account in result { identical(account.node, nodes[i]) }
  claim every account in result { account.award == min(account.share, account.node.capacity) }
  claim result.sum(account => account.by_weight) == by_weight
  claim result.sum(account => account.share) == share
  claim are_in_proportion(result, nodes, by_weight)
  claim are_fair(result)

  weighted = divide_by_weight(by_weight, nodes.map(node => node.weight))
  bids = List.filled_by(nodes.size, i => Bid {
    weight: nodes[i].weight,
    least: nodes[i].guaranteed,
    most: max(weighted[i], nodes[i].guaranteed),
  })

  shares = divide(share, bids)
  accounts = List.filled_by(nodes.size, i => settle(nodes[i], weighted[i], shares[i]))

  // These keep the proofs of the two sums short.
  prove accounts.map(account => account.by_weight) == weighted
  prove accounts.map(account => account.share) == shares

  accounts
}

// Raises an award with unused credit that a branch at the level `source` is offering.
fn top_up(take account: Account, award: Credits, source: Level) -> Account {
  proved require account.award <= award <= account.node.capacity

  claim result.award == award and is_same_share(result, account)

  if award == account.award { return account }

  var received = account.received
  received.within(source) += award - account.award
  children = if account.node.role is :branch(_) {
    top_up_all(account.children, award, source)
  } else {
    []
  }

  Account {
    node: account.node,
    by_weight: account.by_weight,
    share: account.share,
    received,
    award,
    children,
  }
}

// Raises siblings' awards to a new total. Nobody gives anything back.
fn top_up_all(accounts: [Account], total: Credits, source: Level) -> List<Account> {
  proved require accounts.sum(account => account.award) <= total
  proved require total <= accounts.sum(account => account.node.capacity)
  proved require are_fair(accounts)

  claim result.size == accounts.size
  claim every i, account in accounts { is_same_share(result[i], account) }
  claim result.sum(account => account.award) == total
  claim are_fair(result)

  bids = accounts.map(account => Bid {
    weight: account.node.weight,
    least: account.award,
    most: account.node.capacity,
  })

  awards = divide(total, bids)
  List.filled_by(accounts.size, i => top_up(accounts[i], awards[i], source))
}

spec fn is_same_share(a: Account, b: Account) -> Bool {
  identical(a.node, b.node) and a.by_weight == b.by_weight and a.share == b.share
}
