// Finds the heaviest loop through each node of a sparse max-plus table, which is the diagonal of
// its closure, without working out the rest.
//
// This is Gaussian elimination. Taking a node out joins each arc that enters it to each that leaves
// it, so the chains between the other nodes keep their weights. The few nodes that are left are
// closed as a dense table. Then the others are put back, last first, and each of their arcs learns
// the heaviest way back from its end to its start.
import ./maxplus { Table, Weight, joined, no_chain }

// Joining one pair of arcs takes about as long as one node adds for this many entries of the table.
const entries_per_pair = 600

// `node` is the one at the arc's other end.
data Arc { node: u32, weight: Weight }

data Node {
  // These lead to different nodes, which are all still in for as long as this one is.
  leaving: List<Arc> = [],
  // While this node is in, these have no weights, and may come from nodes that have been taken out.
  entering: List<Arc> = [],
  entering_count: u32 = 0,
  is_out: Bool = false,
}

pub type Network {
  nodes: List<Node>,
  loops: List<Weight>,  // the heaviest that's been found through each node
  row: List<Weight>,    // scratch space, which is all `no_chain` until nodes are put back
}

pub fn Network.new(size: Size) -> Network {
  Network {
    nodes: List.filled(size, Node {}),
    loops: List.filled(size, no_chain),
    row: List.filled(size, no_chain),
  }
}

pub fn Network.connect(edit self, from: u32, to: u32, weight: Weight) {
  @raise(from, 0, [Arc { node: to, weight }])
}

// Raises the arcs that leave `from` by a chain of weight `first`, followed by each of `onward`.
fn Network.raise(edit self, from: u32, first: Weight, onward: [Arc]) {
  for arc in onward { @row[arc.node] = joined(first, arc.weight) }
  @loops[from] = max(@loops[from], replace(edit @row[from], no_chain))
  for edit arc in @nodes[from].leaving {
    arc.weight = max(arc.weight, replace(edit @row[arc.node], no_chain))
  }

  for arc in onward {
    weight = replace(edit @row[arc.node], no_chain)
    if weight == no_chain { continue }
    @nodes[from].leaving.push(Arc { node: arc.node, weight })
    @nodes[arc.node].entering.push(Arc { node: from, weight: no_chain })
    @nodes[arc.node].entering_count += 1
  }
}

// `thrift` only decides how much is left to the dense table, and never changes the answer.
pub fn Network.heaviest_loops(take self, thrift: Size = entries_per_pair) -> List<Weight> {
  var core = List.filled_by(@nodes.size, node => u32(node)), taken_out = List<u32>()

  // The nodes with the fewest pairs of arcs go first, since they add the fewest new ones.
  var max_pairs = 1
  while not core.is_empty() and max_pairs * thrift <= core.size * core.size {
    for node in core {
      if @nodes[node].entering_count * @nodes[node].leaving.size > max_pairs { continue }
      @take_out(node)
      taken_out.push(node)
    }

    core.retain(node => not @nodes[node].is_out)
    max_pairs += 1 + max_pairs / 4
  }

  @close(core)
  for node in reverse taken_out { @put_back(node) }
  @loops
}

fn Network.take_out(edit self, node: u32) {
  leaving = @nodes[node].leaving.take()
  var entering = @nodes[node].entering.take()
  entering.retain(arc => not @nodes[arc.node].is_out)
  for arc in leaving { @nodes[arc.node].entering_count -= 1 }
  for edit arc in entering {
    edit beside = @nodes[arc.node].leaving
    at = beside.find_last_where(other => other.node == node) else panic("an arc has two ends")
    arc.weight = beside.swap_remove(at).weight
    @raise(arc.node, arc.weight, leaving)
  }

  @nodes[node] = Node { leaving, entering, is_out: true }
}

// From here on, an arc that leaves a node that's in has the weight of the way back.
fn Network.close(edit self, core: [u32]) {
  var place = List.filled(@nodes.size, u32(0)), chains = Table.new(core.size, core.size)
  for at, node in core { place[node] = u32(at) }
  for at, node in core {
    for arc in @nodes[node].leaving { chains.raise(at, place[arc.node], arc.weight) }
    @nodes[node].entering = []
  }

  chains.close()
  for at, node in core {
    @loops[node] = max(@loops[node], chains.get(at, at))
    for edit arc in @nodes[node].leaving { arc.weight = chains.get(place[arc.node], at) }
  }
}

fn Network.put_back(edit self, node: u32) {
  onward = @nodes[node].leaving.take()
  var ways_back = onward.map(arc => Arc { node: arc.node, weight: no_chain })
  for before in @nodes[node].entering.take() {
    edit beside = @nodes[before.node].leaving
    for arc in onward { @row[arc.node] = no_chain }
    for arc in beside { @row[arc.node] = arc.weight }
    @row[before.node] = 0

    var back_to_before: Weight = no_chain
    for at, after in onward {
      between = @row[after.node]
      back_to_before = max(back_to_before, after.weight + between)
      ways_back[at].weight = max(ways_back[at].weight, between + before.weight)
    }

    beside.push(Arc { node, weight: back_to_before })
    @loops[node] = max(@loops[node], back_to_before + before.weight)
  }

  @nodes[node].leaving = ways_back
}
