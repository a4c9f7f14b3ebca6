test "the values balance the load at every node" (weights: [[u8; 3]; 7], loads: [i8; 7]) {
  var network = Network(7, 3), links = List<(Size, Size, F64)>()
  for node in 0..7 {
    network.ground(node, 0.5)
    for later in node + 1..min(node + 4, 7) {
      weight = F64(weights[node][later - node - 1])
      network.link(node, later, weight)
      links.push((node, later, weight))
    }
  }

  values = solve(network, loads.map(load => F64(load)))
  var flows = values.map(value => 0.5 * value)
  for (node, later, weight) in links {
    flows[node] += weight * (values[node] - values[later])
    flows[later] += weight * (values[later] - values[node])
  }

  for node, flow in flows { expect (flow - F64(loads[node])).abs() < 1e-9 }
}

test "a weak path to the ground isn't lost beside a strong link" {
  var network = Network(2, 1)
  network.link(0, 1, 1e15)
  network.ground(0, 1e-9)
  expect solve(network, [0.0, 2e-9]).all(value => (value - 2.0).abs() < 1e-12)
}
