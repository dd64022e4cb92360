// Finds the pressure at each node, as one finds the voltages in a network of resistors.
//
// Nodes are removed one at a time, and their neighbors are joined by the channels that would behave
// the same (the star-mesh transform). That never subtracts, so it stays accurate even where one
// channel resists a million times more than the next.
import ./network { Network, Node }

// Conductances are in nL/s per mbar.
data Arm { node: Size, conductance: F64 }

// What a node is joined to.
type Star {
  to_later_nodes: List<Arm> = [],  // sorted by node
  to_wells: F64 = 0.0,
  drive: F64 = 0.0,  // the sum of each well's pressure times the conductance to it
}

fn Star.total(self) -> F64 { @to_wells + @to_later_nodes.sum(arm => arm.conductance) }

// Adds a share of each of these arms, which have to be sorted. Most of a fold's time can go here.
fn Star.add_arms(edit self, arms: [Arm], share: F64) {
  edit own = @to_later_nodes
  var at = 0
  for arm in arms {
    while at < own.size and own[at].node < arm.node { at += 1 }
    if at == own.size or own[at].node != arm.node {
      own.insert(at, Arm { ..arm, conductance: 0.0 })
    }

    own[at].conductance += share * arm.conductance
    at += 1
  }
}

fn fixed_pressure(node: Node) -> F64? {
  match try node.well {
    :inlet(inlet) => F64(inlet.pressure.units) / 10.0
    :outlet(_) => 0.0
  }
}

// A well's own star is left empty, since its pressure is known.
fn stars_of(network: Network) -> List<Star> {
  var stars = List.filled(network.nodes.size, Star {})
  for channel in network.channels {
    conductance = 1.0 / channel.resistance
    for (near, far) in [(channel.from, channel.to), (channel.to, channel.from)] {
      if network.nodes[near].well is not none { continue }
      edit star = stars[near]
      if fixed_pressure(network.nodes[far]) is some(pressure) {
        star.to_wells += conductance
        star.drive += conductance * pressure
      } else if far > near {
        star.add_arms([Arm { node: far, conductance }], 1.0)
      }
    }
  }

  stars
}

fn join_neighbors(edit stars: [Star], removed: Star) {
  total = removed.total()
  arms = removed.to_later_nodes
  for at, arm in arms {
    share = arm.conductance / total
    edit star = stars[arm.node]
    star.to_wells += share * removed.to_wells
    star.drive += share * removed.drive
    star.add_arms(arms[at + 1..], share)
  }
}

// Each inlet has the pressure that it was given, and each outlet has none.
pub spec fn match_wells(nodes: [Node], pressures: [F64]) -> Bool {
  pressures.size == nodes.size
    and every index, node in nodes { matches_well(node, pressures[index]) }
}

spec fn matches_well(node: Node, pressure: F64) -> Bool {
  match node.well {
    some(:inlet(inlet)) => pressure == F64(inlet.pressure.units) / 10.0
    some(:outlet(_)) => pressure == 0.0
    none => true
  }
}

// Returns each node's pressure in mbar. It's 0 in channels that reach no well.
pub fn solve(network: Network) -> List<F64> {
  claim match_wells(network.nodes, result)

  var stars = stars_of(network)

  // Going from left to right, a star never has many more arms than the slide has rows.
  for index in 0..stars.size { join_neighbors(edit stars, stars[index]) }

  var pressures = List.filled(stars.size, 0.0)
  for index, star in reverse stars {
    if fixed_pressure(network.nodes[index]) is some(pressure) {
      pressures[index] = pressure
    } else if star.total() > 0.0 {
      var drive = star.drive
      for arm in star.to_later_nodes { drive += arm.conductance * pressures[arm.node] }
      pressures[index] = drive / star.total()
    }
  }

  pressures
}

// Estimates how many pairs of arms `solve` joins. A star has no more arms than there are channels
// that cross from its node, or an earlier one, to a later one.
pub fn work(network: Network) -> Int {
  var pairs = 0
  for index, node in network.nodes {
    if node.well is not none { continue }
    arms = network.channels.count(channel => (channel.from <= index) != (channel.to <= index))
    pairs += arms * arms / 2
  }

  pairs
}
