// Everything that's worked out about a slide. The screen takes all of its figures from here.
import ./dead_ends
import ./grid { Cell }
import ./mixing { Liquid, Strength, is_within_inlets }
import ./network { Network }
import ./pressure { match_wells }
import ./rates { Stream, Traffic, follow_pressures, is_balanced, is_traffic_of }
import ./slide { Percent, Sample, Slide }
import ./spread

// `streams` has an item for each channel, and the other lists have one for each node.
pub type Flow {
  pub readonly network: Network,
  pub readonly streams: List<Stream>,
  pub readonly pressures: List<F64>,
  pub readonly traffic: List<Traffic>,
  liquids: List<Liquid?>,
  pub readonly sample: Sample,
  spreads: List<Strength>,  // empty if the sample has no diffusivity
}
  claim match_wells(@network.nodes, @pressures)
  claim follow_pressures(@network, @pressures, @streams)
  claim is_balanced(@network.nodes, @streams)
  claim dead_ends.are_still(@network, @streams)
  claim @traffic.size == @network.nodes.size and is_traffic_of(@streams, @traffic)
  claim every index, node in @network.nodes {
    node.well is not none or @traffic[index].inflow == @traffic[index].outflow
  }
  claim every mixed in @liquids {
    if mixed is some(liquid) { is_within_inlets(@network.nodes, liquid.strength) }
  }

pub fn Flow.new(take network: Network, sample: Sample) -> Flow {
  pressures = pressure.solve(network)
  streams = rates.from_pressures(network, pressures)
  traffic = rates.traffic_of(network.nodes.size, streams)
  liquids = mixing.mix(network, pressures, streams, traffic)
  spreads: List<Strength> = match sample.diffusivity {
    some(diffusivity) => spread.at_nodes(network, pressures, streams, traffic, liquids, diffusivity)
    none => []
  }

  Flow { network, streams, pressures, traffic, liquids, sample, spreads }
}

pub fn Flow.of(design: Slide) -> Flow {
  claim identical(result, Flow(Network(design), design.sample))

  Flow(Network(design), design.sample)
}

// This is quicker, and has the same flows, times and blends.
pub fn Flow.without_spreads(take network: Network) -> Flow { Flow(network, Sample {}) }

pub proof fn sample_changes_no_flow(network: Network, sample: Sample, other: Sample) {
  claim if Flow(network, sample) returns one and Flow(network, other) returns two {
    identical(one.pressures, two.pressures)
      and one.streams == two.streams
      and one.traffic == two.traffic
      and identical(one.liquids, two.liquids)
  }
}

// Estimates the work of finding a network's flow and blends, in units of a few nanoseconds.
pub fn work_to_solve(network: Network) -> Int {
  800 + 25 * (network.nodes.size + network.channels.size) + pressure.work(network)
}

// A flow that's too small to show has no direction, blend or travel time.
pub fn is_visible(rate: Int) -> Bool { rates.shown(rate) > 0 }

// Returns the liquid after a node, or none if nothing flows there.
pub fn Flow.liquid_at(self, node: Size) -> Liquid? {
  claim if result is some(liquid) { is_within_inlets(@network.nodes, liquid.strength) }

  if is_visible(max(@traffic[node].inflow, @traffic[node].outflow)) { @liquids[node] } else { none }
}

// Returns the liquid that enters a channel, or none if the channel is still.
pub fn Flow.liquid_in(self, channel: Size) -> Liquid? {
  claim if result is some(liquid) { is_within_inlets(@network.nodes, liquid.strength) }

  if is_visible(@streams[channel].rate) { @liquid_at(@streams[channel].source()) } else { none }
}

// Returns the spread after a node, as it's shown.
pub fn Flow.spread_at(self, node: Size) -> Percent? {
  claim (result is none) == (@sample.diffusivity is none or @liquid_at(node) is none)

  if @sample.diffusivity is none or @liquid_at(node) is none { return none }
  mixing.shown(@spreads[node])
}

// Returns the spread at a channel's far end, as it's shown.
pub fn Flow.spread_after(self, channel: Size) -> Percent? {
  claim (result is none) == (@sample.diffusivity is none or @liquid_in(channel) is none)
  claim if result is some(leaving) {
    @spread_at(@streams[channel].source()) is some(entering) and leaving <= entering
  }

  diffusivity = try @sample.diffusivity
  if @liquid_in(channel) is none { return none }
  stream = @streams[channel]
  mixing.shown(
    spread.after(@spreads[stream.source()], @network.channels[channel], stream.rate, diffusivity)
  )
}

// Returns a channel's cells in the order that the liquid passes them.
pub fn Flow.downstream_path(self, channel: Size) -> List<Cell> {
  path = @network.channels[channel].path
  if @streams[channel].rate < 0 { path.reversed() } else { path }
}

pub fn Flow.travel_seconds(self, channel: Size) -> F64? {
  rate = @streams[channel].rate
  if not is_visible(rate) { return none }
  mixing.travel_seconds(@network.channels[channel].volume, rate)
}

// Returns what leaves the slide at a node, in fL/s. It's negative where liquid is fed in.
pub fn Flow.drained_at(self, node: Size) -> Int { @traffic[node].inflow - @traffic[node].outflow }

// Whether this node is an inlet that a higher pressure pushes liquid out of.
pub fn Flow.has_backflow(self, node: Size) -> Bool {
  drained = @drained_at(node)
  @network.nodes[node].well is some(:inlet(_)) and drained > 0 and is_visible(drained)
}
