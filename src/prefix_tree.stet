// The prefix tree of frequent products, pairs and triples.
//
// Each node stands for the combination on the path down to it. A node is grown from just the
// baskets that have its parent's combination, so it can't outnumber its parent, and nothing below a
// rare combination is ever looked at. A path goes through families in rising order. That gives each
// combination one place in the tree, and leaves no place for two products of one family.
import ./basket { Basket, Product }
import ./tally { Tally }

pub const largest_combination = 3

// The root stands for the empty combination, so its tally has every basket.
pub type Tree { tally: Tally, branches: Map<Product, Tree> }

// The tree would have needed more than `max_nodes`.
pub data TooManyCombinations {}

// Keeps each combination of up to `depth` products that's in at least `min_count` baskets.
pub fn Tree.of(baskets: [Basket], min_count: Int, depth: Int, max_nodes: Int) -> Tree {
  var all = List<read Basket>(), room = max_nodes
  for basket in baskets { all.push(basket) }
  grow(all, -1, min_count, depth, edit room)
}

fn grow(
  baskets: [read Basket],
  last_family: Int,
  min_count: Int,
  depth: Int,
  edit room: Int,
) -> Tree {
  claim terminates
  decreases depth

  var branches = Map<Product, Tree>()
  if depth > 0 {
    for product, holders in holders_by_product(baskets, last_family) {
      if holders.size < min_count { continue }
      if room <= 0 { fail TooManyCombinations {} }
      room -= 1

      // allow(deep-input): it goes one level down for each product of a combination.
      branches[product] = grow(holders, product.family, min_count, depth - 1, edit room)
    }
  }

  Tree { tally: Tally.of(baskets), branches }
}

// The baskets that have each product whose family comes after `last_family`.
fn holders_by_product(baskets: [read Basket], last_family: Int) -> Map<Product, List<read Basket>> {
  var holders = Map<Product, List<read Basket>>()
  for basket in baskets {
    for product in basket.products {
      if product.family > last_family { holders.get_or_insert(product, []).push(basket) }
    }
  }

  holders
}

// Returns none if the tree doesn't have this combination.
pub fn Tree.find(self, path: [Product]) -> read Tally? {
  from self

  if path.is_empty() { return @tally }
  (try @branches.get(path[0])).find(path[1..])
}

// Every pair and triple in the tree.
pub fn Tree.combinations(self) -> List<List<Product>> {
  var found = List<List<Product>>()
  for first, single in @branches {
    for second, pair in single.branches {
      found.push([first, second])
      for third, _ in pair.branches { found.push([first, second, third]) }
    }
  }

  found
}
