// Finds the heaviest chains of any length in a sparse max-plus table. A band of columns, one in
// each vector lane, is multiplied by the table until nothing changes, or else left to a search.
import parallel
import ./maxplus { Weight, joined, no_chain }
import ./search { Search }

// `node` is the one at the arc's other end.
pub data Arc { node: u32, weight: Weight }

// The arcs that leave node n are `arcs[starts[n]..starts[n + 1]]`.
pub data Rows { starts: List<Size>, arcs: List<Arc> }

const band_width = 64

// The products wait on the cache, so they're twice as fast in lanes of half the size. Those lose
// any chain that's this light, which is four and a half hours of slack.
const too_light = -(1 << 14)

type ShortWeight = i16 where too_light <= it <= 0

// For each arc, the heaviest chain from its end to its start. `max_passes` never changes the
// answer.
pub fn Rows.ways_back(self, max_passes: Size = search.max_passes) -> List<Weight> {
  reversed = @reversed()
  parts = parallel.filled_by(@size().ceil_div(band_width), band => {
    first = band * band_width
    @multiply_ways_back(first, max_passes) else @search_ways_back(first, reversed)
  })

  parts.flatten()
}

fn Rows.size(self) -> Size { @starts.size - 1 }

inline fn Rows.leaving(self, node: Size) -> [Arc] { @arcs[@starts[node]..@starts[node + 1]] }

fn Rows.reversed(self) -> Rows {
  var starts: List<Size> = List.filled(@starts.size, 0), arcs = copy @arcs
  for arc in @arcs { starts[arc.node] += 1 }
  for node in 1..starts.size { starts[node] += starts[node - 1] }

  // Each row is filled from its end, which leaves `starts` at its start.
  for node in 0..@size() {
    for arc in @leaving(node) {
      starts[arc.node] -= 1
      arcs[starts[arc.node]] = Arc { ..arc, node: u32(node) }
    }
  }

  Rows { starts, arcs }
}

// The ways back for the band of nodes from `first` on, or none if they take too many passes.
fn Rows.multiply_ways_back(self, first: Size, max_passes: Size) -> List<Weight>? {
  found = @pick_ways_back(first, try @short_chains_to(first, max_passes), weight => i32(weight))
  if not found.has(too_light) { return found }
  @pick_ways_back(first, try @chains_to(first, max_passes), weight => weight)
}

// The same by searching back from each node, as far as the ends of its own arcs.
fn Rows.search_ways_back(self, first: Size, reversed: Rows) -> List<Weight> {
  var found = List<Weight>(), back = Search(@size())
  for node in first..min(first + band_width, @size()) {
    back.clear()
    back.offer(u32(node), 0)
    for arc in @leaving(node) {
      while back.take_next_above(back.weight_to(arc.node)) is some(chain) {
        for before in reversed.leaving(chain.to) {
          back.offer(before.node, joined(before.weight, chain.weight))
        }
      }

      found.push(back.weight_to(arc.node))
    }
  }

  found
}

fn Rows.pick_ways_back<T: Plain>(
  self,
  first: Size,
  band: [[T; band_width]],
  widen: fn(T) -> Weight,
) -> List<Weight> {
  var found = List<Weight>()
  for lane in 0..min(band_width, band.size - first) {
    for arc in @leaving(first + lane) { found.push(widen(band[arc.node][lane])) }
  }

  found
}

// The heaviest chains from each node to those from `first` on.
simd fn Rows.chains_to(self, first: Size, max_passes: Size) -> List<[Weight; band_width]>? {
  var band: List<[Weight; band_width]> = List.filled(@size(), [no_chain; band_width])
  for lane in 0..min(band_width, band.size - first) { band[first + lane][lane] = 0 }
  for _ in 0..max_passes {
    var changes = [i32(0); band_width]
    for node in reverse 0..band.size {
      var best = band[node]
      for arc in @leaving(node) {
        onward = band[arc.node]
        for k in 0..band_width { best[k] = max(best[k], arc.weight + onward[k]) }
      }

      for k in 0..band_width { changes[k] |= best[k] ^ band[node][k] }
      band[node] = best
    }

    if changes.all(change => change == 0) { return band }
  }

  none
}

// The same in short lanes. One generic function would have to check each sum for overflow.
simd fn Rows.short_chains_to(
  self,
  first: Size,
  max_passes: Size,
) -> List<[ShortWeight; band_width]>? {
  var band: List<[ShortWeight; band_width]> = List.filled(@size(), [too_light; band_width])
  for lane in 0..min(band_width, band.size - first) { band[first + lane][lane] = 0 }
  for _ in 0..max_passes {
    var changes = [i16(0); band_width]
    for node in reverse 0..band.size {
      var best = band[node]
      for arc in @leaving(node) {
        weight = i16(max(arc.weight, too_light))
        onward = band[arc.node]
        for k in 0..band_width { best[k] = max(best[k], weight + onward[k]) }
      }

      for k in 0..band_width { changes[k] |= best[k] ^ band[node][k] }
      band[node] = best
    }

    if changes.all(change => change == 0) { return band }
  }

  none
}

test "a way back is exact on each side of a short lane's limit" {
  weight = i32(each(too_light + 1, too_light, too_light - 1, no_chain + 1, no_chain))
  arcs: List<Arc> = [Arc { node: 1, weight }, Arc { node: 0, weight: -1 }]
  expect Rows { starts: [0, 1, 2], arcs }.ways_back() == [-1, weight]
}
