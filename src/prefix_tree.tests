import ./calendar { Period }

const kibble = MemberId { family: 0, number: 0 }
const large_kibble = MemberId { family: 0, number: 1 }
const bowl = MemberId { family: 1, number: 2 }
const lead = MemberId { family: 2, number: 3 }
const collar = MemberId { family: 3, number: 4 }
const stock = [kibble, large_kibble, bowl, lead, collar]

fn tree_of(lists: [List<MemberId>], min_count: Int, max_nodes: Int = 100) -> Tree {
  Tree.of(lists.map(members => Basket(0, 0, 0, members)), min_count, largest_combination, max_nodes)
}

fn Tree.combinations(self) -> List<List<MemberId>> { @paths().filter(path => path.size >= 2) }

test "a basket counts once, and a rare combination is left out" {
  tree = tree_of([[bowl, kibble, kibble, lead], [kibble, bowl]], 2)
  expect tree.combinations() == [[kibble, bowl]]
  expect tree.find([kibble, bowl])?.count(0, Set()) == 2
}

test "two members of one family are in no pair and no triple" {
  expect tree_of([[kibble, large_kibble, bowl]], 1).combinations()
    == [[kibble, bowl], [large_kibble, bowl]]
}

test "a tree that outgrows its room fails, and is never cut short" {
  expect tree_of([[kibble, bowl, lead]], 1, 7).combinations().size == 4
  expect tree_of([[kibble, bowl, lead]], 1, 6) fails TooManyCombinations {}
}

type Few = Int where 0 <= it <= 2
type InStock = Int where 0 <= it < 5
data Sale { group: Few, period: Few, members: List<InStock> }

test "the tree agrees with counting every combination directly" (
  sales: List<Sale>,
  spare: Few,
  removed: List<Few>,
) {
  min_count = spare + 1
  baskets =
    sales.map(sale => Basket(sale.group, Period(sale.period), 0, sale.members.map(at => stock[at])))
  tree = Tree.of(baskets, min_count, largest_combination, 100)
  var frequent = 0
  for subset in 0..32 {
    chosen = [0, 1, 2, 3, 4].filter(at => (subset >> at) % 2 == 1)
    if not (2 <= chosen.size <= 3) { continue }
    path = chosen.map(at => stock[at])
    holders = sales.filter(sale => chosen.all(at => sale.members.has(at)))
    is_rare = [0, 1, 2].all(group => holders.count(sale => sale.group == group) < min_count)
    if is_rare or (path.has(kibble) and path.has(large_kibble)) {
      expect tree.find(path) is none
      continue
    }

    frequent += 1
    expect tree.combinations().has(path)
    expect tree.find(path)?.count(1, Set.of(removed.map(period => Period(period))))
      == holders.count(sale => sale.group == 1 and not removed.has(sale.period))
  }

  expect tree.combinations().size == frequent
}
