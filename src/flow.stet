// Everything that's worked out about a slide. The screen takes all of its figures from here.
import ./dead_ends
import ./grid { Cell }
import ./mixing { Liquid, is_within_inlets }
import ./network { Network }
import ./pressure { match_wells }
import ./rates { Stream, Traffic, follow_pressures, is_balanced, is_traffic_of }

// `streams` has an item for each channel, and the other lists have one for each node.
pub type Flow {
  pub readonly network: Network,
  pub readonly streams: List<Stream>,
  pub readonly pressures: List<F64>,
  pub readonly traffic: List<Traffic>,
  liquids: List<Liquid?>,
}
  claim match_wells(@network.nodes, @pressures)
  claim follow_pressures(@network, @pressures, @streams)
  claim is_balanced(@network.nodes, @streams)
  claim dead_ends.are_still(@network, @streams)
  claim @traffic.size == @network.nodes.size and is_traffic_of(@streams, @traffic)
  claim every index, node in @network.nodes {
    node.well is not none or @traffic[index].inflow == @traffic[index].outflow
  }
  claim every mixed in @liquids {
    if mixed is some(liquid) { is_within_inlets(@network.nodes, liquid.strength) }
  }

pub fn Flow.new(take network: Network) -> Flow {
  pressures = pressure.solve(network)
  streams = rates.from_pressures(network, pressures)
  liquids = mixing.mix(network, pressures, streams)
  traffic = rates.traffic_of(network.nodes.size, streams)
  Flow { network, streams, pressures, traffic, liquids }
}

// A flow that's too small to show has no direction, blend or travel time.
fn is_visible(rate: Int) -> Bool { rates.shown(rate) > 0 }

// Returns the liquid after a node, or none if nothing flows there.
pub fn Flow.liquid_at(self, node: Size) -> Liquid? {
  claim if result is some(liquid) { is_within_inlets(@network.nodes, liquid.strength) }

  if is_visible(max(@traffic[node].inflow, @traffic[node].outflow)) { @liquids[node] } else { none }
}

// Returns the liquid that enters a channel, or none if the channel is still.
pub fn Flow.liquid_in(self, channel: Size) -> Liquid? {
  claim if result is some(liquid) { is_within_inlets(@network.nodes, liquid.strength) }

  if is_visible(@streams[channel].rate) { @liquid_at(@streams[channel].source()) } else { none }
}

// Returns a channel's cells in the order that the liquid passes them.
pub fn Flow.downstream_path(self, channel: Size) -> List<Cell> {
  path = @network.channels[channel].path
  if @streams[channel].rate < 0 { path.reversed() } else { path }
}

pub fn Flow.travel_seconds(self, channel: Size) -> F64? {
  rate = @streams[channel].rate
  if not is_visible(rate) { return none }
  mixing.travel_seconds(@network.channels[channel].volume, rate)
}

// Returns what leaves the slide at a node, in fL/s. It's negative where liquid is fed in.
pub fn Flow.drained_at(self, node: Size) -> Int { @traffic[node].inflow - @traffic[node].outflow }

// Whether this node is an inlet that a higher pressure pushes liquid out of.
pub fn Flow.has_backflow(self, node: Size) -> Bool {
  drained = @drained_at(node)
  @network.nodes[node].well is some(:inlet(_)) and drained > 0 and is_visible(drained)
}
