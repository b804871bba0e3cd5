import random

table Thrift  | entries: Size {
  no_table    | 0
  small_table | 20
  whole_table | 1_000_000
}

// Light arcs make some chains too light to count.
test "the loops equal the diagonal of the whole closure" (
  nodes: u8,
  arcs: u8,
  thrift: Thrift,
  is_light: Bool,
  seed: u64,
) {
  size = 1 + Int(nodes) % 50
  var rng = random.new(seed), network = Network(size), whole = Table.new(size, size)
  for _ in 0..arcs {
    (from, to) = (rng.below(size), rng.below(size))
    weight = -rng.below(if is_light { 1 << 29 } else { 100 })
    network.connect(u32(from), u32(to), i32(weight))
    whole.raise(from, to, weight)
  }

  whole.close()
  expect network.heaviest_loops(thrift.entries)
    == List.filled_by(size, node => whole.get(node, node))
}

expect Network(0).heaviest_loops().is_empty()
