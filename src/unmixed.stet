// Finds where liquid is split or collected before it has mixed. Only flows that show count.
import ./flow { Flow, is_visible }
import ./mixing
import ./rates { Stream }

// A rate of 500 fL/s is the least that shows.
spec fn shows(stream: Stream) -> Bool { stream.rate >= 500 or stream.rate <= -500 }

spec fn exits_from(streams: [Stream], node: Int) -> Int {
  streams.count(stream => stream.source() == node and shows(stream))
}

spec fn is_unmixed(flow: Flow, node: Size) -> Bool {
  flow.spread_at(node) is some(spread)
    and spread > flow.sample.max_spread
    and (flow.network.nodes[node].well is some(:outlet(_)) or exits_from(flow.streams, node) >= 2)
}

// Returns whether each node is unmixed.
pub fn places(flow: Flow) -> List<Bool> {
  claim result.size == flow.network.nodes.size
  claim every node, found in result { found == is_unmixed(flow, node) }

  nodes = flow.network.nodes
  var exits = List.filled(nodes.size, 0)
  for at, stream in flow.streams {
    invariant every node, count in exits { count == exits_from(flow.streams[..at], node) }

    if is_visible(stream.rate) { exits[stream.source()] += 1 }
  }

  List.filled_by(nodes.size, node => {
    (exits[node] >= 2 or nodes[node].well is some(:outlet(_)))
      and flow.spread_at(node) is some(spread)
      and spread > flow.sample.max_spread
  })
}

// No flow that shows leads from a node that's reached to one that isn't.
spec fn goes_no_further(streams: [Stream], reached: [Bool]) -> Bool {
  every stream in streams {
    if shows(stream) and reached.get(stream.source()) == true {
      reached.get(stream.destination()) == true
    }
  }
}

// Returns whether each node is unmixed, or gets any liquid that has passed one that is.
fn downstream(flow: Flow) -> List<Bool> {
  claim result.size == flow.network.nodes.size
  claim every node, is_reached in result { is_reached or not is_unmixed(flow, node) }
  claim goes_no_further(flow.streams, result)

  // There are no false alarms.
  claim every node, is_reached in result {
    if is_reached and not is_unmixed(flow, node) {
      any stream in flow.streams {
        shows(stream) and stream.destination() == node and result[stream.source()]
      }
    }
  }

  var reached = places(flow)
  while flow.streams.any(stream => leads_further(stream, reached)) {
    // In this order, one pass is enough unless rounding has sent a stream uphill.
    for index in mixing.downhill(flow.pressures, flow.streams) {
      stream = flow.streams[index]
      if leads_further(stream, reached) { reached[stream.destination()] = true }
    }
  }

  reached
}

fn leads_further(stream: Stream, reached: [Bool]) -> Bool {
  reached[stream.source()] and not reached[stream.destination()] and is_visible(stream.rate)
}

// Returns whether each node is an outlet that has to say UNMIXED.
pub fn says_unmixed(flow: Flow) -> List<Bool> {
  claim every node, is_reached in downstream(flow) {
    result[node] == (is_reached and flow.network.nodes[node].well is some(:outlet(_)))
  }

  reached = downstream(flow)
  nodes = flow.network.nodes
  List.filled_by(nodes.size, node => reached[node] and nodes[node].well is some(:outlet(_)))
}

// Liquid passes these channels, one after the other, on its way from one node to another.
spec fn is_route(streams: [Stream], route: [Size], from: Size, to: Size) -> Bool {
  last = route.last() else return from == to
  streams.get(last) is some(stream)
    and shows(stream)
    and stream.destination() == to
    and is_route(streams, route[..route.size - 1], from, stream.source())
}

proof fn routes_are_followed(
  streams: [Stream],
  reached: [Bool],
  route: [Size],
  from: Size,
  to: Size,
) {
  require is_route(streams, route, from, to) and reached.get(from) == true
  require goes_no_further(streams, reached)
  claim reached.get(to) == true

  if route.last() is some(last) {
    routes_are_followed(streams, reached, route[..route.size - 1], from, streams[last].source())
  }
}

// However long the way is, liquid from an unmixed place never reaches an outlet unflagged.
pub proof fn no_outlet_is_missed(flow: Flow, route: [Size], place: Size, outlet: Size) {
  require place < flow.network.nodes.size and is_unmixed(flow, place)
  require flow.network.nodes.get(outlet)?.well is some(:outlet(_))
  require is_route(flow.streams, route, place, outlet)
  claim if says_unmixed(flow) returns flags { flags[outlet] }

  if downstream(flow) returns reached {
    routes_are_followed(flow.streams, reached, route, place, outlet)
  }
}
