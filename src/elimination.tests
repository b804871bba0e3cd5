import random
import ./model

// Light arcs make some chains too light for a short lane, or to count at all.
test "the loops equal the diagonal of the whole closure" (
  nodes: u8,
  arcs: u8,
  limits: List<u8>,
  scale: u8,
  seed: u64,
) {
  size = 1 + Int(nodes) % 50
  var rng = random.new(seed), steps = List<(Int, Int, Int)>(), rows = List.filled(size, List<Arc>())
  for _ in 0..arcs {
    (from, to) = (rng.below(size), rng.below(size))
    weight = -rng.below([100, 8000, 1 << 29][Int(scale) % 3])
    rows[from].push(Arc { node: u32(to), weight: i32(weight) })
    steps.push((from, to, weight))
  }

  var network = Network(size)
  for from, row in rows { network.connect(u32(from), row) }
  whole = model.closure(size, steps)
  diagonal = List.filled_by(size, node => i32(whole[node][node]))
  expect network.heaviest_loops() == diagonal
  expect network.heaviest_loops([]) == diagonal
  expect network.heaviest_loops(limits.map(limit => Int(limit))) == diagonal
}

test "a ring is followed all the way round, however it crosses the bands" {
  size = each(2, 64, 65, 137, 300)
  stride = each(1, 67)
  var ring = Network(size)
  for i in 0..size {
    ring.connect(u32(i), [Arc { node: u32((i + stride) % size), weight: -1 }])
  }

  expect ring.heaviest_loops().all(weight => weight == -size)
  expect ring.heaviest_loops([]).all(weight => weight == -size)
}

expect Network(0).heaviest_loops().is_empty()
