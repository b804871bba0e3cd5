import random
import ./model

// With few passes, some bands or all of them are left to searches.
test "the ways back equal those in the whole closure, however they're found" (
  nodes: u8,
  most_arcs: u8,
  scale: u8,
  seed: u64,
) {
  size = 1 + Int(nodes) % 70
  var rng = random.new(seed), steps = List<(Int, Int, Int)>(), rows = Rows { starts: [0], arcs: [] }
  for from in 0..size {
    for _ in 0..rng.below(2 + Int(most_arcs) % 5) {
      (to, weight) = (rng.below(size), -rng.below([2, 100, 8000, 1 << 30][Int(scale) % 4]))
      rows.arcs.push(Arc { node: u32(to), weight: i32(weight) })
      steps.push((from, to, weight))
    }

    rows.starts.push(rows.arcs.size)
  }

  whole = model.closure(size, steps)
  expected = steps.map(((from, to, _)) => i32(if from == to { 0 } else { whole[to][from] }))
  for max_passes in [0, 3, search.max_passes] { expect rows.ways_back(max_passes) == expected }
}
