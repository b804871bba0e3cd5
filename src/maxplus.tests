import random

// The plain versions work on lists of rows, with none for "no chain".
type Grid = List<List<Int?>>

// Sizes on each side of a block's edge and a tile's.
table Extent | size: Size {
  one        | 1
  few        | 5
  many       | 17
  one_tile   | 64
  two_tiles  | 67
}

// About one entry in `spacing` has a chain.
fn any_grid(edit rng: random.Rng, rows: Size, columns: Size, spacing: Int) -> Grid {
  var grid = Grid()
  for _ in 0..rows {
    var row = List<Int?>()
    for _ in 0..columns {
      row.push(if rng.below(spacing) == 0 { -rng.below(1000) } else { none })
    }

    grid.push(row)
  }

  grid
}

fn table_of(grid: Grid) -> Table {
  var out = Table.new(grid.size, grid[0].size)
  for i, row in grid {
    for j, entry in row {
      if entry is some(weight) { out.raise(i, j, weight) }
    }
  }

  out
}

fn heavier(best: Int?, first: Int?, second: Int?) -> Int? {
  (some(a), some(b)) = (first, second) else return best
  if best is some(weight) and weight >= a + b { best } else { a + b }
}

// Runs the code that `close` multiplies with, on tables of any shape.
fn product(left: Table, right: Table) -> Table {
  require left.columns == right.rows

  var out = Table.new(left.rows, right.columns)
  if out.tiles.is_empty() { return out }
  across = tiles_for(right.columns)
  inner = tiles_for(left.columns)
  is_used = right.tiles.map(tile => has_chain(tile))
  out.tiles.parallel_chunks(across, (start, edit band) => {
    band_index = start / across
    height = min(side, left.rows - band_index * side)
    for k in 0..inner {
      first = k * across
      raise_band(
        edit band,
        left.tiles[band_index * inner + k],
        right.tiles[first..first + across],
        is_used[first..first + across],
        height,
      )
    }
  })

  out
}

fn plain_product(left: Grid, right: Grid) -> Grid {
  left.map(row => List.filled_by(right[0].size, j => {
    var best: Int? = none
    for k, entry in row { best = heavier(best, entry, right[k][j]) }
    best
  }))
}

// Comparing whole tables also shows that the padding stays empty.
test "a product equals the plain one" (
  rows: Extent,
  inner: Extent,
  columns: Extent,
  spacing: u8,
  seed: u64,
) {
  var rng = random.new(seed)
  left = any_grid(edit rng, rows.size, inner.size, 1 + Int(spacing))
  right = any_grid(edit rng, inner.size, columns.size, 1 + Int(spacing) % 8)
  expect product(table_of(left), table_of(right)) == table_of(plain_product(left, right))
}

test "the lightest chain that fits is kept" {
  left = table_of([[-(1 << 29)]])
  expect product(left, table_of([[1 - (1 << 29)]])).get(0, 0) == no_chain + 1
  expect product(left, table_of([[none]])).get(0, 0) == no_chain
}

expect product(Table.new(0, 0), Table.new(0, 0)).rows == 0

fn plain_closure(steps: Grid) -> Grid {
  var chains = steps
  for via in 0..chains.size {
    for i in 0..chains.size {
      for j in 0..chains.size {
        chains[i][j] = heavier(chains[i][j], chains[i][via], chains[via][j])
      }
    }
  }

  chains
}

test "a closure equals the plain one" (size: Extent, spacing: u8, seed: u64) {
  var rng = random.new(seed)
  steps = any_grid(edit rng, size.size, size.size, 1 + Int(spacing) % 80)
  var chains = table_of(steps)
  chains.close()
  expect chains == table_of(plain_closure(steps))
}

test "a ring is followed all the way round, however it crosses the tiles" {
  size = each(2, 64, 65, 137)
  stride = each(1, 67)
  var ring = Table.new(size, size)
  for i in 0..size { ring.raise(i, (i + stride) % size, -1) }
  ring.close()
  for i in 0..size {
    for steps in 1..=size { expect ring.get(i, (i + steps * stride) % size) == -steps }
  }
}
