// Finds the heaviest chains of any length in a sparse max-plus table. A band of columns, one in
// each vector lane, is multiplied by the table until nothing changes.
import parallel
import ./maxplus { Weight, no_chain }

// `node` is the one at the arc's other end.
pub data Arc { node: u32, weight: Weight }

// The arcs that leave node n are `arcs[starts[n]..starts[n + 1]]`.
pub data Rows { starts: List<Size>, arcs: List<Arc> }

const band_width = 64

// The products wait on the cache, so they're twice as fast in lanes of half the size. Those lose
// any chain that's this light, which is four and a half hours of slack.
const too_light = -(1 << 14)

type ShortWeight = i16 where too_light <= it <= 0

// For each arc, the heaviest chain from its end to its start.
pub fn Rows.ways_back(self) -> List<Weight> {
  parts = parallel.filled_by(@size().ceil_div(band_width), band => {
    first = band * band_width
    found = @pick_ways_back(first, @short_chains_to(first), weight => i32(weight))
    if not found.has(too_light) { return found }
    @pick_ways_back(first, @chains_to(first), weight => weight)
  })

  parts.flatten()
}

fn Rows.size(self) -> Size { @starts.size - 1 }

inline fn Rows.leaving(self, node: Size) -> [Arc] { @arcs[@starts[node]..@starts[node + 1]] }

fn Rows.pick_ways_back<T: Plain>(
  self,
  first: Size,
  band: [[T; band_width]],
  widen: fn(T) -> Weight,
) -> List<Weight> {
  var found = List<Weight>()
  for lane in 0..min(band_width, band.size - first) {
    for arc in @leaving(first + lane) { found.push(widen(band[arc.node][lane])) }
  }

  found
}

// The heaviest chains from each node to those from `first` on.
simd fn Rows.chains_to(self, first: Size) -> List<[Weight; band_width]> {
  var band: List<[Weight; band_width]> = List.filled(@size(), [no_chain; band_width])
  for lane in 0..min(band_width, band.size - first) { band[first + lane][lane] = 0 }
  loop {
    var changes = [i32(0); band_width]
    for node in reverse 0..band.size {
      var best = band[node]
      for arc in @leaving(node) {
        onward = band[arc.node]
        for k in 0..band_width { best[k] = max(best[k], arc.weight + onward[k]) }
      }

      for k in 0..band_width { changes[k] |= best[k] ^ band[node][k] }
      band[node] = best
    }

    if changes.all(change => change == 0) { return band }
  }
}

// The same in short lanes. One generic function would have to check each sum for overflow.
simd fn Rows.short_chains_to(self, first: Size) -> List<[ShortWeight; band_width]> {
  var band: List<[ShortWeight; band_width]> = List.filled(@size(), [too_light; band_width])
  for lane in 0..min(band_width, band.size - first) { band[first + lane][lane] = 0 }
  loop {
    var changes = [i16(0); band_width]
    for node in reverse 0..band.size {
      var best = band[node]
      for arc in @leaving(node) {
        weight = i16(max(arc.weight, too_light))
        onward = band[arc.node]
        for k in 0..band_width { best[k] = max(best[k], weight + onward[k]) }
      }

      for k in 0..band_width { changes[k] |= best[k] ^ band[node][k] }
      band[node] = best
    }

    if changes.all(change => change == 0) { return band }
  }
}

test "a way back is exact on each side of a short lane's limit" {
  weight = i32(each(too_light + 1, too_light, too_light - 1, no_chain + 1, no_chain))
  arcs: List<Arc> = [Arc { node: 1, weight }, Arc { node: 0, weight: -1 }]
  expect Rows { starts: [0, 1, 2], arcs }.ways_back() == [-1, weight]
}
