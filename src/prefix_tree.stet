// The prefix tree of frequent members, pairs and triples.
//
// Each node stands for the combination on the path down to it. A node is grown from just the
// baskets that have its parent's combination, so it can't outnumber its parent, and nothing below a
// rare combination is ever looked at. A path goes through families in rising order. That gives each
// combination one place in the tree, and leaves no place for two members of one family.
import ./basket { Basket, Group, MemberId, having, holding }
import ./tally { Tally }

pub const largest_combination = 3

// The root stands for the empty combination, so its tally has every basket.
pub type Tree {
  tally: Tally,
  branches: Map<MemberId, Tree>,
  pub readonly bounds: ProofOnly<Bounds>,
}
  claim @bounds.min_count >= 1
  // A node has a branch for each frequent member that may follow it, and for no other.
  claim every member: MemberId {
    @branches.has(member)
      == (@bounds.depth > 0
        and member.family > @bounds.last_family
        and is_frequent(having(@tally.baskets, member), @bounds.min_count))
  }
  claim every member, child in @branches {
    child.tally.baskets == having(@tally.baskets, member)
      and child.bounds.min_count == @bounds.min_count
      and child.bounds.depth == @bounds.depth - 1
      and child.bounds.last_family == member.family
  }

// What a node was grown with.
pub data Bounds { min_count: Int, depth: Int, last_family: Int }

pub spec fn Tree.baskets(self) -> [Basket] { @tally.baskets }

pub spec fn has_rising_families(path: [MemberId], last_family: Int) -> Bool {
  (path.size == 0 or last_family < path[0].family) and every i in 0..path.size {
    every j in 0..i { path[j].family < path[i].family }
  }
}

// Groups are judged separately, so one of them has to have enough of the baskets by itself.
pub spec fn is_frequent(holders: [Basket], min_count: Int) -> Bool {
  any group: Group { holders.count(basket => basket.group == group) >= min_count }
}

// The combinations that a tree is meant to have.
pub spec fn Tree.should_have(self, path: [MemberId]) -> Bool {
  path.size == 0
    or (path.size <= @bounds.depth
      and has_rising_families(path, @bounds.last_family)
      and is_frequent(holding(@baskets(), path), @bounds.min_count))
}

// The tree would have needed more than `max_nodes`.
pub data TooManyCombinations {}

// Keeps each combination of up to `depth` members that's in `min_count` of one group's baskets.
pub fn Tree.of(baskets: [Basket], min_count: Int, depth: Int, max_nodes: Int) -> Tree {
  require min_count >= 1

  claim if succeeds {
    result.baskets() == baskets and result.bounds == Bounds { min_count, depth, last_family: -1 }
  }

  var all = List<read Basket>(), room = max_nodes
  for basket in baskets { all.push(basket) }
  grow(all, -1, min_count, depth, edit room)
}

fn grow(
  baskets: [read Basket],
  last_family: Int,
  min_count: Int,
  depth: Int,
  edit room: Int,
) -> Tree {
  require min_count >= 1

  claim if succeeds {
    result.baskets() == baskets and result.bounds == Bounds { min_count, depth, last_family }
  }

  claim terminates
  decreases depth

  var branches = Map<MemberId, Tree>()
  if depth > 0 {
    candidates = holders_by_member(baskets, last_family)
    for member, holders in candidates {
      invariant every other: MemberId {
        branches.has(other)
          == (not _rest.has(other)
            and other.family > last_family
            and is_frequent(having(baskets, other), min_count))
      }

      invariant every other, child in branches {
        child.baskets() == having(baskets, other)
          and child.bounds == Bounds { min_count, depth: depth - 1, last_family: other.family }
      }

      if not has_enough(holders, min_count) { continue }
      if room <= 0 { fail TooManyCombinations {} }
      room -= 1

      // allow(deep-input): it goes one level down for each member of a combination.
      branches[member] = grow(holders, member.family, min_count, depth - 1, edit room)
    }
  }

  Tree {
    // A spread takes much memory, and only a part of a larger combination needs one.
    tally: Tally.of(baskets, keeps_spread: depth > 0),
    branches,
    bounds: proof_only(Bounds { min_count, depth, last_family }),
  }
}

fn has_enough(holders: [read Basket], min_count: Int) -> Bool {
  require min_count >= 1

  claim result == is_frequent(holders, min_count)

  if holders.size < min_count { return false }
  var by_group = Map<Group, Int>()
  for at, basket in holders {
    invariant every group: Group {
      (by_group.get(group) else 0) == holders[..at].count(earlier => earlier.group == group)
    }

    by_group.increment(basket.group)
  }

  by_group.any((_, count) => count >= min_count)
}

// The baskets that have each member whose family comes after `last_family`.
fn holders_by_member(baskets: [read Basket], last_family: Int) -> Map<MemberId, List<read Basket>> {
  claim every member: MemberId {
    if result.get(member) is some(holders) {
      member.family > last_family and holders == having(baskets, member)
    } else {
      member.family <= last_family or having(baskets, member).size == 0
    }
  }

  var holders = Map<MemberId, List<read Basket>>()
  for basket in baskets {
    for member in basket.members {
      if member.family > last_family { holders.get_or_insert(member, []).push(basket) }
    }
  }

  holders
}

// Returns none if the tree doesn't have this combination.
pub fn Tree.find(self, path: [MemberId]) -> read Tally? {
  from self

  claim (result is not none) == @should_have(path)
  claim if result is some(tally) { tally.baskets == holding(@baskets(), path) }

  if path.is_empty() { return @tally }
  proof holding_in_two_steps(@baskets(), path)
  child = try @branches.get(path[0])
  child.find(path[1..])
}

// Every combination in the tree, including the single members and the root's empty one.
pub fn Tree.paths(self) -> List<List<MemberId>> {
  claim every path: List<MemberId> { result.has(path) == @should_have(path) }
  claim result.all_distinct(path => path)
  claim terminates

  prove every path: List<MemberId> {
    if path.size > 0 and @should_have(path) { @branches.has(path[0]) }
  } by {
    if path.size > 0 { goes_by_first_member(self, path) }
  }

  var found: List<List<MemberId>> = [[]]
  for member, child in @branches {
    invariant every path: List<MemberId> {
      found.has(path) == (path.size == 0 or (@should_have(path) and not _rest.has(path[0])))
    }

    invariant found.all_distinct(path => path)

    // allow(deep-input): it goes one level down for each member of a combination.
    below = child.paths()
    longer: List<List<MemberId>> = below.map(rest => [member] + rest)
    prove every path: List<MemberId> {
      longer.has(path) == (path.size > 0 and path[0] == member and @should_have(path))
    } by {
      if path.size > 0 {
        goes_by_first_member(self, path)
        prove path == [path[0]] + path[1..]
        prove below.has(path[1..]) == child.should_have(path[1..])
      }
    }

    found.append(longer)
  }

  found
}

// A tree should have a combination just if the branch for its first member should have the rest.
proof fn goes_by_first_member(tree: Tree, path: [MemberId]) {
  require path.size > 0

  claim tree.should_have(path)
    == (tree.branches.get(path[0]) is some(child) and child.should_have(path[1..]))

  holding_in_two_steps(tree.baskets(), path)
}

proof fn holding_in_two_steps(baskets: [Basket], path: [MemberId]) {
  require path.size > 0

  claim holding(baskets, path) == holding(having(baskets, path[0]), path[1..])
  claim if path.size == 1 { holding(baskets, path) == having(baskets, path[0]) }
  claim every group: Group {
    holding(baskets, path).count(basket => basket.group == group)
      <= having(baskets, path[0]).count(basket => basket.group == group)
  }
}
