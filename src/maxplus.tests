test "each lane is raised as a plain number would be" (best: Lanes, from: Lanes, step: Weight) {
  found = raised(best, from, step)
  for k in 0..lanes {
    expect found[k] == max(Int(best[k]), Int(from[k]) + Int(step))
  }

  expect is_any_heavier(found, best) == (found != best)
}

test "the lightest chain that fits is kept" {
  expect joined(-(1 << 29), 1 - (1 << 29)) == no_chain + 1
  expect joined(-(1 << 29), no_chain) == no_chain
  expect joined(no_chain, no_chain) == no_chain
}
