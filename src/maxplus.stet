// Tables of whole numbers, multiplied with addition in place of multiplication and maximum in place
// of addition. If a table holds the weights of single steps, its square holds the heaviest chains
// of two steps.
import masks

// The entry for "there's no chain". It's half of i32's range, so that two entries can be added in a
// 32-bit lane with no check. A chain that's this light or lighter is lost, so callers have to keep
// their chains above it.
pub const no_chain = -(1 << 30)

pub type Weight = i32 where no_chain <= it <= 0

// The weight of one chain followed by another.
pub inline fn joined(first: Weight, second: Weight) -> Weight { max(first + second, no_chain) }

// This many rows of a table are worked on side by side, one in each vector lane.
pub const lanes = 16

// One column of those rows.
pub type Lanes = [Weight; lanes]

pub const no_chains: Lanes = [no_chain; lanes]

// One term of a product: in each lane, the heavier of `best`, and `from` followed by `step`.
pub inline fn raised(best: Lanes, from: Lanes, step: Weight) -> Lanes {
  var out = no_chains
  for k in 0..lanes { out[k] = max(best[k], from[k] + step) }
  out
}

pub inline fn is_any_heavier(these: Lanes, those: Lanes) -> Bool {
  masks.bitmask_x16(k => these[k] > those[k]) != 0
}

// Tables are stored as square tiles of 16 KB, so that a product's inner loops stay in the L1 cache.
const side = 64

// The block of a tile that's kept in registers: eight AVX2 vectors.
const block_rows = 4
const block_columns = 16

type Tile = [[Weight; side]; side]

const empty_tile: Tile = [[no_chain; side]; side]

// Entries in a tile that are past the last row or column are always `no_chain`.
pub type Table { pub readonly rows: Size, pub readonly columns: Size, tiles: List<Tile> }

fn tiles_for(entries: Size) -> Size { entries.ceil_div(side) }

// Returns a table with no chains in it.
pub fn Table.new(rows: Size, columns: Size) -> Table {
  Table { rows, columns, tiles: List.filled(tiles_for(rows) * tiles_for(columns), empty_tile) }
}

fn Table.tile_index(self, row: Size, column: Size) -> Size {
  row / side * tiles_for(@columns) + column / side
}

pub fn Table.get(self, row: Size, column: Size) -> Weight {
  require row < @rows and column < @columns

  @tiles[@tile_index(row, column)][row % side][column % side]
}

// Raises an entry to `weight`, unless it's already as high.
pub fn Table.raise(edit self, row: Size, column: Size, weight: Int) {
  require row < @rows and column < @columns and weight <= 0

  at = @tile_index(row, column)
  edit entry = @tiles[at][row % side][column % side]
  if weight > entry { entry = i32(weight) }
}

// Turns a table of single steps into one of the heaviest chains of one step or more. The diagonal
// then holds the heaviest loops.
//
// This is Floyd and Warshall's method on tiles. Each round lets chains pass through 64 more nodes,
// so the whole takes the work of just one product.
pub fn Table.close(edit self) {
  require @rows == @columns

  size = @rows
  across = tiles_for(size)
  var onward = List.filled(across, empty_tile)
  for k in 0..across {
    // Find the chains that leave this round's nodes, after any number of steps among them.
    first = k * across
    height = min(side, size - k * side)
    among = closed_tile(@tiles[first + k], height)
    onward.copy_from(@tiles[first..first + across])
    is_used = onward.map(tile => has_chain(tile))
    raise_band(edit onward, among, @tiles[first..first + across], is_used, height)

    // Join them to the chains that lead to those nodes.
    @tiles.parallel_chunks(across, (start, edit band) => {
      inward = copy band[k]
      raise_band(edit band, inward, onward, is_used, min(side, size - start / across * side))
    })
  }
}

// No weight is positive, so a heaviest chain needs no more steps than there are nodes. Each
// squaring doubles the steps that are covered.
fn closed_tile(steps: Tile, nodes: Size) -> Tile {
  var chains = steps, covered = 1
  while covered < nodes {
    half = copy chains
    raise_tile(edit chains, half, half, nodes)
    covered *= 2
  }

  chains
}

// Raises a row of tiles by `left` times another row of tiles. Most events only lead to later ones,
// so many tiles are empty, and those are skipped.
fn raise_band(edit band: [Tile], left: Tile, right: [Tile], is_used: [Bool], height: Size) {
  require right.size == band.size, is_used.size == band.size, height <= side

  if not has_chain(left) { return }
  for j in 0..band.size {
    if is_used[j] { raise_tile(edit band[j], left, right[j], height) }
  }
}

simd fn has_chain(tile: Tile) -> Bool {
  for row in tile {
    var heaviest: i32 = no_chain
    for weight in row { heaviest = max(heaviest, weight) }
    if heaviest > no_chain { return true }
  }

  false
}

// The hot loop. Raises `out` by `left` times `right`, in at least the first `height` rows. `right`
// is a slice so that the loop over it isn't unrolled, which would push `best` out of the registers.
simd fn raise_tile(edit out: Tile, left: Tile, right: [[Weight; side]], height: Size) {
  require right.size <= side and height <= side

  for top in 0..height by block_rows {
    for start in 0..side by block_columns {
      var best: [[Weight; block_columns]; block_rows] = [[0; block_columns]; block_rows]
      for i in 0..block_rows {
        for j in 0..block_columns { best[i][j] = out[top + i][start + j] }
      }

      for k in 0..right.size {
        for i in 0..block_rows {
          first_leg = left[top + i][k]
          for j in 0..block_columns {
            best[i][j] = max(best[i][j], first_leg + right[k][start + j])
          }
        }
      }

      // A loop over the columns here would be compiled to scalar stores.
      for i in 0..block_rows {
        out[top + i][start..start + block_columns].copy_from(best[i])
      }
    }
  }
}
