// Dijkstra's method, for one row of a sparse max-plus table. A vector product has to be repeated
// for each repeat that a chain crosses, but this visits a node just once, however the chains wind.
import ./maxplus { Weight, no_chain }

// Products are given up for searches once they've done the work of this many passes over the table.
// Most settle far sooner, and are then much the faster way.
pub const max_passes = 64

pub data Chain { to: u32, weight: Weight }

// The caller offers the first steps, and then the steps on from each chain that it takes.
pub type Search {
  heaviest: List<Weight>,  // that's been offered for each node
  reached: List<u32> = [],
  waiting: Heap<Chain> = Heap(),
}

pub fn Search.new(nodes: Size) -> Search { Search { heaviest: List.filled(nodes, no_chain) } }

pub inline fn Search.offer(edit self, to: u32, weight: Weight) {
  if weight <= @heaviest[to] { return }
  if @heaviest[to] == no_chain { @reached.push(to) }
  @heaviest[to] = weight
  @waiting.push(Chain { to, weight }, (a, b) => a.weight > b.weight)
}

// The heaviest chain to a node that hasn't been taken, if it's heavier than `floor`. No step is
// positive, so no later offer can beat it.
pub inline fn Search.take_next_above(edit self, floor: Weight) -> Chain? {
  while @waiting.peek() is some(next) and next.weight > floor {
    chain = next
    @waiting.pop((a, b) => a.weight > b.weight)
    if chain.weight == @heaviest[chain.to] { return chain }
  }

  none
}

pub fn Search.weight_to(self, node: Size) -> Weight { @heaviest[node] }

pub fn Search.clear(edit self) {
  for node in @reached { @heaviest[node] = no_chain }
  @reached.clear()
  @waiting.clear()
}

test "each node is taken once, heaviest first, and none at or below the floor" {
  var found = Search(4)
  for (to, weight) in [(0, -9), (1, -5), (0, -2), (0, -2), (1, -7), (2, -8), (3, no_chain)] {
    found.offer(u32(to), i32(weight))
  }

  expect found.take_next_above(-8) == Chain { to: 0, weight: -2 }
  expect found.take_next_above(-8) == Chain { to: 1, weight: -5 }
  expect found.take_next_above(-8) is none
  expect found.take_next_above(no_chain) == Chain { to: 2, weight: -8 }
  expect found.take_next_above(no_chain) is none
}
