// Finds the heaviest loop through each node of a sparse max-plus table, which is the diagonal of
// its closure, without working out the rest.
//
// This is Gaussian elimination. Taking a node out joins each arc that enters it to each that leaves
// it, so the chains between the other nodes keep their weights. Among the few that are left, vector
// products find each arc's heaviest way back, from its end to its start. Then the others are put
// back, last first, and their arcs learn the same.
import ./closure { Arc, Rows }
import ./maxplus { Weight, no_chain }

// The nodes with the fewest pairs of arcs are taken out first, since they add the fewest new ones.
// Beyond the last of these limits, the new arcs would slow the products more than the node does.
const pair_limits = [1, 2, 4, 6, 9, 12, 16, 20]

data Node {
  // These lead to different nodes, which are all still in for as long as this one is.
  leaving: List<Arc> = [],
  // While this node is in, these have no weights, and may come from nodes that have been taken out.
  entering: List<Arc> = [],
  entering_count: u32 = 0,
  is_out: Bool = false,
}

pub type Network {
  nodes: List<Node>,
  loops: List<Weight>,  // the heaviest that's been found through each node
  row: List<Weight>,    // scratch space, which is all `no_chain` until nodes are put back
}

pub fn Network.new(size: Size) -> Network {
  Network {
    nodes: List.filled(size, Node {}),
    loops: List.filled(size, no_chain),
    row: List.filled(size, no_chain),
  }
}

pub fn Network.connect(edit self, from: u32, arcs: [Arc]) { @raise(from, 0, arcs) }

// Raises the arcs that leave `from` by a chain of weight `first`, followed by each of `onward`.
fn Network.raise(edit self, from: u32, first: Weight, onward: [Arc]) {
  for arc in onward { @row[arc.node] = max(@row[arc.node], first + arc.weight) }
  @loops[from] = max(@loops[from], replace(edit @row[from], no_chain))
  for edit arc in @nodes[from].leaving {
    arc.weight = max(arc.weight, replace(edit @row[arc.node], no_chain))
  }

  for arc in onward {
    weight = replace(edit @row[arc.node], no_chain)
    if weight == no_chain { continue }
    @nodes[from].leaving.push(Arc { node: arc.node, weight })
    @nodes[arc.node].entering.push(Arc { node: from, weight: no_chain })
    @nodes[arc.node].entering_count += 1
  }
}

// `limits` only decides how much is left to the products, and never changes the answer.
pub fn Network.heaviest_loops(take self, limits: [Int] = pair_limits) -> List<Weight> {
  var core = List.filled_by(@nodes.size, node => u32(node)), taken_out = List<u32>()
  for max_pairs in limits {
    for node in core {
      if @nodes[node].entering_count * @nodes[node].leaving.size > max_pairs { continue }
      @take_out(node)
      taken_out.push(node)
    }

    core.retain(node => not @nodes[node].is_out)
  }

  @close(core)
  for node in reverse taken_out { @put_back(node) }
  @loops
}

fn Network.take_out(edit self, node: u32) {
  leaving = @nodes[node].leaving.take()
  var entering = @nodes[node].entering.take()
  entering.retain(arc => not @nodes[arc.node].is_out)
  for arc in leaving { @nodes[arc.node].entering_count -= 1 }
  for edit arc in entering {
    edit beside = @nodes[arc.node].leaving
    at = beside.find_last_where(other => other.node == node) else panic("an arc has two ends")
    arc.weight = beside.swap_remove(at).weight
    @raise(arc.node, arc.weight, leaving)
  }

  @nodes[node] = Node { leaving, entering, is_out: true }
}

// From here on, an arc that leaves a node that's in has the weight of the way back.
fn Network.close(edit self, core: [u32]) {
  var place = List.filled(@nodes.size, u32(0))
  for at, node in core { place[node] = u32(at) }
  var rows = Rows { starts: [0], arcs: [] }
  for node in core {
    for arc in @nodes[node].leaving { rows.arcs.push(Arc { ..arc, node: place[arc.node] }) }
    rows.starts.push(rows.arcs.size)
  }

  ways_back = rows.ways_back()
  for at, node in core {
    for offset, edit arc in @nodes[node].leaving {
      way_back = ways_back[rows.starts[at] + offset]
      @loops[node] = max(@loops[node], arc.weight + way_back)
      arc.weight = way_back
    }
  }
}

fn Network.put_back(edit self, node: u32) {
  onward = @nodes[node].leaving.take()
  var ways_back = onward.map(arc => Arc { node: arc.node, weight: no_chain })
  for before in @nodes[node].entering.take() {
    edit beside = @nodes[before.node].leaving
    for arc in onward { @row[arc.node] = no_chain }
    for arc in beside { @row[arc.node] = arc.weight }
    @row[before.node] = 0

    var back_to_before: Weight = no_chain
    for at, after in onward {
      between = @row[after.node]
      back_to_before = max(back_to_before, after.weight + between)
      ways_back[at].weight = max(ways_back[at].weight, between + before.weight)
    }

    beside.push(Arc { node, weight: back_to_before })
    @loops[node] = max(@loops[node], back_to_before + before.weight)
  }

  @nodes[node].leaving = ways_back
}
