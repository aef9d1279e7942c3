// The cheapest ways to a set of goals, in a graph whose nodes are numbered. This knows nothing of
// railways.

pub type Price = Int where 1 <= it <= 1000

pub data Edge { from: Size, to: Size, price: Price }

// `cost` is the price of the whole way, and `first` is the index of its first edge. A goal has
// none.
pub data Way { cost: Int, first: Size? = none }

// Whether each edge joins two of the nodes.
pub spec fn fits(edges: [Edge], node_count: Int) -> Bool {
  every edge in edges { edge.from < node_count and edge.to < node_count }
}

// A way is real if it's already at a goal, or if its cost covers its first edge and the way on from
// there.
spec fn is_real(node: Int, ways: [Way?], edges: [Edge], is_goal: [Bool]) -> Bool {
  way = ways[node] else return not is_goal[node]
  first = way.first else return is_goal[node] and way.cost == 0
  not is_goal[node]
    and way.cost > 0
    and first < edges.size
    and edges[first].from == node
    and ways[edges[first].to] is some(rest)
    and way.cost >= edges[first].price + rest.cost
}

// Whether setting out along this edge would beat the way that's known, or be the first way found.
fn is_shortcut(edge: Edge, ways: [Way?]) -> Bool {
  rest = ways[edge.to] else return false
  known = ways[edge.from] else return true
  edge.price + rest.cost < known.cost
}

// The lemmas below show that this makes each way the cheapest that there is.
pub spec fn is_solved(ways: [Way?], edges: [Edge], is_goal: [Bool]) -> Bool {
  ways.size == is_goal.size
    and fits(edges, ways.size)
    and (every node in 0..ways.size { is_real(node, ways, edges, is_goal) })
    and every edge in edges { not is_shortcut(edge, ways) }
}

// This is Bellman and Ford's search, which takes shortcuts until there are none left. It gives none
// for a node that has no way to a goal.
pub fn search(edges: [Edge], is_goal: [Bool]) -> List<Way?> {
  require edges.all(edge => edge.from < is_goal.size and edge.to < is_goal.size)
  claim is_solved(result, edges, is_goal)
  claim terminates

  var ways: List<Way?> = is_goal.map(is_there => if is_there { Way { cost: 0 } } else { none })
  loop {
    invariant ways.size == is_goal.size
    invariant every node in 0..ways.size { is_real(node, ways, edges, is_goal) }
    decreases (unreached(ways), total_cost(ways))

    if not take_shortcuts(edit ways, edges, is_goal) { return ways }
  }
}

spec fn unreached(ways: [Way?]) -> Int { ways.count(way => way is none) }

spec fn total_cost(ways: [Way?]) -> Int { ways.sum(way => max(way?.cost else 0, 0)) }

// More nodes have a way, or else the ways cost less. That can't go on for ever.
spec fn is_better(ways: [Way?], before: [Way?]) -> Bool {
  unreached(ways) < unreached(before)
    or (unreached(ways) == unreached(before) and total_cost(ways) < total_cost(before))
}

// Goes over the edges once, and returns whether any was a shortcut.
fn take_shortcuts(edit ways: [Way?], edges: [Edge], is_goal: [Bool]) -> Bool {
  proved require ways.size == is_goal.size and fits(edges, ways.size)
  proved require every node in 0..ways.size { is_real(node, ways, edges, is_goal) }
  claim every node in 0..ways.size { is_real(node, ways, edges, is_goal) }
  claim result or every edge in edges { not is_shortcut(edge, ways) }
  claim if result { is_better(ways, old ways) }

  var has_improved = false
  for index, edge in edges {
    // A pass that finds no shortcut changes nothing, so by its end every edge has been ruled out.
    invariant has_improved or every done in edges[..index] { not is_shortcut(done, ways) }
    invariant if has_improved { is_better(ways, old ways) } else { ways == old ways }

    if is_shortcut(edge, ways) and ways[edge.to] is some(rest) {
      ways[edge.from] = Way { cost: edge.price + rest.cost, first: index }
      has_improved = true
    }
  }

  has_improved
}

// ## Why those ways are the cheapest

// Whether these edges lead, one after another, from a node to a goal.
spec fn leads_to_goal(walk: [Edge], from: Int, is_goal: [Bool]) -> Bool {
  edge = walk.first() else return is_goal.get(from) == some(true)
  edge.from == from and leads_to_goal(walk[1..], edge.to, is_goal)
}

// If any walk leads to a goal, the search finds a way, and that costs no more than the walk.
pub proof fn no_walk_is_cheaper(
  ways: [Way?],
  edges: [Edge],
  is_goal: [Bool],
  from: Size,
  walk: [Edge],
) {
  require is_solved(ways, edges, is_goal) and from < ways.size
  require leads_to_goal(walk, from, is_goal) and every edge in walk { edges.has(edge) }
  claim ways[from] is some(way) and way.cost <= walk.sum(edge => edge.price)

  if walk.size > 0 {
    no_walk_is_cheaper(ways, edges, is_goal, walk[0].to, walk[1..])
  }
}

// The walk of someone who takes each node's first edge in turn, for up to `limit` edges.
spec fn followed(ways: [Way?], edges: [Edge], from: Int, limit: Int) -> [Edge] {
  if limit <= 0 { return [] }
  some(some(Way { first: some(first), .. })) = ways.get(from) else return []
  edge = edges.get(first) else return []
  [edge] + followed(ways, edges, edge.to, limit - 1)
}

// Taking each node's first edge in turn does lead to a goal, for exactly the cost that was given.
pub proof fn following_costs_what_it_says(
  ways: [Way?],
  edges: [Edge],
  is_goal: [Bool],
  from: Size,
  limit: Int,
) {
  require is_solved(ways, edges, is_goal) and from < ways.size
  require ways[from] is some(way) and way.cost <= limit

  spec walk = followed(ways, edges, from, limit)
  claim leads_to_goal(walk, from, is_goal)
  claim ways[from]?.cost == some(walk.sum(edge => edge.price))

  if limit > 0 and ways[from]?.first is some(first) {
    following_costs_what_it_says(ways, edges, is_goal, edges[first].to, limit - 1)
  }
}

test "a long way round can be cheaper, and an island has no way" {
  edges = [
    Edge { from: 0, to: 2, price: 9 },
    Edge { from: 0, to: 1, price: 3 },
    Edge { from: 1, to: 2, price: 4 },
  ]
  ways = search(edges, [false, false, true, false])
  expect ways == [Way { cost: 7, first: 1 }, Way { cost: 4, first: 2 }, Way { cost: 0 }, none]
}
