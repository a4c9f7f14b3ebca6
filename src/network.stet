// Solves the linear equations of a network in which each node is linked only to nodes near it.
//
// At each node, the load equals the sum over its links of the link's weight times the node's value
// less the other end's. A link may also go to the ground, whose value is 0.
//
// This is banded Gaussian elimination. But it stores weights and not a matrix, and so it never
// subtracts one from another. That keeps it accurate when a stuck joint's weight and a slipping
// one's are twenty orders of magnitude apart.

pub type Network {
  reach: Size,
  grounds: List<F64>,

  // The link from a node to the one that's `distance` later is at node * reach + distance - 1.
  links: List<F64>,
}

// No link may join nodes that are more than `reach` apart.
pub fn Network.new(nodes: Size, reach: Size) -> Network {
  Network { reach, grounds: List.filled(nodes, 0.0), links: List.filled(nodes * reach, 0.0) }
}

pub fn Network.link(edit self, node: Size, later: Size, weight: F64) {
  require node < later <= node + @reach, later < @grounds.size

  @links[node * @reach + later - node - 1] += weight
}

pub fn Network.ground(edit self, node: Size, weight: F64) { @grounds[node] += weight }

// Returns each node's value. Every node needs a path to the ground.
pub simd fn solve(take network: Network, take loads: List<F64>) -> List<F64> {
  require loads.size == network.grounds.size

  reach = network.reach
  var pivots = List<F64>(), row = List.filled(reach, 0.0)
  for node in 0..loads.size {
    row.copy_from(network.links[node * reach..(node + 1) * reach])
    pivot = network.grounds[node] + row.sum()
    pivots.push(pivot)

    // Taking a node out links its neighbors to each other, and shares its load among them.
    for at in 0..min(reach, loads.size - node - 1) {
      share = row[at] / pivot
      network.grounds[node + at + 1] += share * network.grounds[node]
      loads[node + at + 1] += share * loads[node]
      start = (node + at + 1) * reach
      add_scaled(edit network.links[start..start + reach - at - 1], row[at + 1..], share)
    }
  }

  var values = loads
  for node in reverse 0..values.size {
    var total = values[node]
    for at in 0..min(reach, values.size - node - 1) {
      total += network.links[node * reach + at] * values[node + at + 1]
    }

    values[node] = total / pivots[node]
  }

  values
}

inline fn add_scaled(edit target: [F64], source: [F64], factor: F64) {
  require target.size == source.size

  for at in 0..target.size { target[at] += factor * source[at] }
}
