// How fast liquid flows in each channel. Rates are whole numbers of fL/s, so that they can balance
// exactly. The screen shows pL/s, which are a thousand times larger.
import ./dead_ends
import ./network { Channel, Network, Node }

pub const femtoliters_per_nanoliter = 1e6

// The flow in one channel, between two nodes. It's negative if it runs from `to` to `from`.
pub data Stream { from: Size, to: Size, rate: Int }

pub fn Stream.source(self) -> Size {
  if @rate < 0 { @to } else { @from }
}

pub fn Stream.destination(self) -> Size {
  if @rate < 0 { @from } else { @to }
}

spec fn gain(stream: Stream, node: Int) -> Int {
  (if stream.to == node { stream.rate } else { 0 })
    - (if stream.from == node { stream.rate } else { 0 })
}

// What flows into a node, less what flows out.
spec fn surplus(streams: [Stream], node: Int) -> Int { streams.sum(stream => gain(stream, node)) }

// Liquid appears and disappears only at wells.
pub spec fn is_balanced(nodes: [Node], streams: [Stream]) -> Bool {
  every index, node in nodes { node.well is not none or surplus(streams, index) == 0 }
}

// Returns what flows into each node, less what flows out.
fn surpluses(node_count: Size, streams: [Stream]) -> List<Int> {
  claim result.size == node_count
  claim every node in 0..node_count { result[node] == surplus(streams, node) }

  var totals = List.filled(node_count, 0)
  for stream in streams {
    totals[stream.to] += stream.rate
    totals[stream.from] -= stream.rate
  }

  totals
}

// What a node's channels bring to it and take from it, in fL/s.
pub data Traffic { inflow: Int = 0, outflow: Int = 0 }

// What enters the slide at the node. That's nothing at an inlet that liquid is pushed back into.
pub fn Traffic.fed_in(self) -> Int { max(@outflow - @inflow, 0) }

spec fn brought(stream: Stream, node: Int) -> Int {
  (if stream.to == node { max(stream.rate, 0) } else { 0 })
    + (if stream.from == node { max(-stream.rate, 0) } else { 0 })
}

spec fn taken(stream: Stream, node: Int) -> Int {
  (if stream.from == node { max(stream.rate, 0) } else { 0 })
    + (if stream.to == node { max(-stream.rate, 0) } else { 0 })
}

pub spec fn is_traffic_of(streams: [Stream], traffic: [Traffic]) -> Bool {
  every node, totals in traffic {
    totals.inflow == streams.sum(stream => brought(stream, node))
      and totals.outflow == streams.sum(stream => taken(stream, node))
  }
}

pub fn traffic_of(node_count: Size, streams: [Stream]) -> List<Traffic> {
  claim result.size == node_count and is_traffic_of(streams, result)
  claim every node, totals in result { totals.inflow - totals.outflow == surplus(streams, node) }

  var traffic = List.filled(node_count, Traffic {})
  for stream in streams {
    traffic[stream.source()].outflow += stream.rate.abs()
    traffic[stream.destination()].inflow += stream.rate.abs()
  }

  traffic
}

// Whether a stream comes from a junction that nothing enters, or goes to one that nothing leaves.
fn is_stranded(stream: Stream, nodes: [Node], traffic: [Traffic]) -> Bool {
  (source, destination) = (stream.source(), stream.destination())
  stream.rate != 0
    and ((nodes[source].well is none and traffic[source].inflow == 0)
      or (nodes[destination].well is none and traffic[destination].outflow == 0))
}

// Each stream that flows starts at a well or where another ends, and likewise goes on.
pub spec fn pass_through(nodes: [Node], streams: [Stream]) -> Bool {
  every stream in streams {
    if stream.rate != 0 {
      is_fed(nodes, streams, stream.source()) and is_drained(nodes, streams, stream.destination())
    }
  }
}

spec fn is_fed(nodes: [Node], streams: [Stream], node: Size) -> Bool {
  nodes.get(node)?.well is not none
    or any stream in streams { stream.rate != 0 and stream.destination() == node }
}

spec fn is_drained(nodes: [Node], streams: [Stream], node: Size) -> Bool {
  nodes.get(node)?.well is not none
    or any stream in streams { stream.rate != 0 and stream.source() == node }
}

// Rounding can strand a fL/s or two, where all the other flows at a junction round to nothing.
fn stop_stranded(nodes: [Node], edit streams: [Stream]) {
  claim have_same_ends(streams, old streams) and pass_through(nodes, streams)
  claim every at, stream in streams { stream.rate == 0 or stream.rate == (old streams)[at].rate }

  loop {
    traffic = traffic_of(nodes.size, streams)
    if not streams.any(stream => is_stranded(stream, nodes, traffic)) { return }
    for edit stream in streams {
      if is_stranded(stream, nodes, traffic) { stream.rate = 0 }
    }
  }
}

// For each node, returns the stream that takes the most from it, if any takes anything.
fn main_exits(node_count: Size, streams: [Stream]) -> List<Size?> {
  claim every each in result {
    if each is some(exit) { exit < streams.size and streams[exit].rate != 0 }
  }

  var exits = List<Size?>.filled(node_count, none)
  for at, stream in streams {
    most = if exits[stream.source()] is some(exit) { streams[exit].rate.abs() } else { 0 }
    if stream.rate.abs() > most { exits[stream.source()] = at }
  }

  exits
}

spec fn have_same_ends(streams: [Stream], others: [Stream]) -> Bool {
  streams.size == others.size and every at, stream in streams {
    stream.from == others[at].from and stream.to == others[at].to
  }
}

// Sends `amount` more along a stream, away from `node`, and returns the node that receives it.
fn pass_on(edit streams: [Stream], along: Size, node: Size, amount: Int) -> Size {
  require along < streams.size and (streams[along].from == node or streams[along].to == node)
  claim have_same_ends(streams, old streams)
  claim every at, stream in old streams { at == along or streams[at].rate == stream.rate }
  claim every other: Int {
    surplus(streams, other)
      == surplus(old streams, other) + gain(Stream { from: node, to: result, rate: amount }, other)
  }

  stream = streams[along]
  streams[along].rate += if stream.from == node { amount } else { -amount }
  if stream.from == node { stream.to } else { stream.from }
}

// Rounding leaves a junction with a fL/s or two too many or too few. This carries that downstream
// to a well. It never uses a still channel, whose whole volume would then count in the arrival
// times.
fn balance(nodes: [Node], edit streams: [Stream]) {
  claim is_balanced(nodes, streams) and have_same_ends(streams, old streams)
  claim every at, stream in old streams { stream.rate != 0 or streams[at].rate == 0 }

  exits = main_exits(nodes.size, streams)
  leftovers = surpluses(nodes.size, streams)
  for start, leftover in leftovers {
    var here: Size = start
    while leftover != 0 and nodes[here].well is none {
      invariant every index, node in nodes {
        node.well is not none
          or surplus(streams, index)
            == (if index <= start { 0 } else { leftovers[index] })
              + (if index == here { leftover } else { 0 })
      }

      exit = exits[here] else panic("no stream is stranded")
      here = pass_on(edit streams, exit, here, leftover)
    }
  }
}

// The pressure that's lost along a channel, over its resistance, to the nearest fL/s.
fn driven_rate(channel: Channel, pressures: [F64]) -> Int {
  claim result <= 0 or pressures[channel.from] > pressures[channel.to]
  claim result >= 0 or pressures[channel.from] < pressures[channel.to]

  (from, to) = (pressures[channel.from], pressures[channel.to])
  nanoliters = (from - to).abs() / channel.resistance
  rate = (nanoliters * femtoliters_per_nanoliter).round().to_int(0, Int.max_value())
    else panic("pressures and widths are bounded")
  if from > to { rate } else if from < to { -rate } else { 0 }
}

// In fL/s. Rounding leaves a junction with 2 at most, and the pressures' own rounding adds far less
// than 1.
const slack_per_node = 3

// Each channel has a stream, between its own ends.
pub spec fn join_ends(network: Network, streams: [Stream]) -> Bool {
  streams.size == network.channels.size and every at, channel in network.channels {
    streams[at].from == channel.from and streams[at].to == channel.to
  }
}

// Each channel's stream has about the rate that the pressures drive.
pub spec fn follow_pressures(network: Network, pressures: [F64], streams: [Stream]) -> Bool {
  join_ends(network, streams) and every at, channel in network.channels {
    (streams[at].rate - driven_rate(channel, pressures)).abs() <= 3 * network.nodes.size
  }
}

pub spec fn are_downhill(pressures: [F64], streams: [Stream]) -> Bool {
  every stream in streams {
    stream.from < pressures.size
      and stream.to < pressures.size
      and (stream.rate == 0 or pressures[stream.source()] > pressures[stream.destination()])
  }
}

// Returns a stream for each channel.
pub fn from_pressures(network: Network, pressures: [F64]) -> List<Stream> {
  claim is_balanced(network.nodes, result)
  claim follow_pressures(network, pressures, result)
  claim dead_ends.are_still(network, result)

  driven = network.channels.map(channel => {
    Stream { from: channel.from, to: channel.to, rate: driven_rate(channel, pressures) }
  })

  var streams = copy driven
  stop_stranded(network.nodes, edit streams)
  proof dead_ends.stay_still(network, pressures, streams)
  balance(network.nodes, edit streams)

  // Any rates can be made to balance, so without this a wrong pressure would go unnoticed.
  for at, stream in streams {
    if (stream.rate - driven[at].rate).abs() > slack_per_node * network.nodes.size {
      panic("the pressures balance the junctions, but for rounding")
    }
  }

  streams
}

// In nL/s.
pub type ShownRate = Decimal(3)

// Returns the figure that the screen gives for a rate in either direction.
pub fn shown(rate: Int) -> ShownRate {
  claim -500 <= rate.abs() - 1000 * result.units < 500

  ShownRate.units((rate.abs() + 500) / 1000)
}

spec fn signed(rate: Int, figure: ShownRate) -> Int {
  if rate < 0 { -figure.units } else { figure.units }
}

// Where up to four flows balance, their figures add up to within one in the last digit.
pub proof fn figures_add_up(a: Int, b: Int, c: Int, d: Int) {
  require a + b + c + d == 0
  claim -1
    <= signed(a, shown(a)) + signed(b, shown(b)) + signed(c, shown(c)) + signed(d, shown(d))
    <= 1
}
