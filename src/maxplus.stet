// The arithmetic of max-plus products, which have addition in place of multiplication and maximum
// in place of addition. Multiplying the weights of some chains by a table of single steps gives the
// heaviest chains that are one step longer. The modules that hold such tables make their products
// from the terms here.
import masks

// The entry for "there's no chain". It's half of i32's range, so that two entries can be added in a
// 32-bit lane with no check. A chain that's this light or lighter is lost, so callers have to keep
// their chains above it.
pub const no_chain = -(1 << 30)

pub type Weight = i32 where no_chain <= it <= 0

// The weight of one chain followed by another.
pub inline fn joined(first: Weight, second: Weight) -> Weight { max(first + second, no_chain) }

// This many rows of a table are worked on side by side, one in each vector lane.
pub const lanes = 16

// One column of those rows.
pub type Lanes = [Weight; lanes]

pub const no_chains: Lanes = [no_chain; lanes]

// One term of a product: in each lane, the heavier of `best`, and `from` followed by `step`.
pub inline fn raised(best: Lanes, from: Lanes, step: Weight) -> Lanes {
  claim every k in 0..lanes { result[k] == max(best[k], from[k] + step) }

  var out = no_chains
  for k in 0..lanes { out[k] = max(best[k], from[k] + step) }
  out
}

pub inline fn is_any_heavier(these: Lanes, those: Lanes) -> Bool {
  claim result == any k in 0..lanes { these[k] > those[k] }

  masks.bitmask_x16(k => these[k] > those[k]) != 0
}
