// Finds where liquid is split or collected before it has mixed. Only flows that show count.
import ./flow { Flow, is_visible }
import ./mixing
import ./rates { Stream }

spec fn is_unmixed(flow: Flow, node: Size) -> Bool {
  flow.spread_at(node) is some(spread)
    and spread > flow.sample.max_spread
    and (flow.network.nodes[node].well is some(:outlet(_))
      or flow.streams.count(stream => stream.source() == node and is_visible(stream.rate)) >= 2)
}

// Returns whether each node is unmixed.
pub fn places(flow: Flow) -> List<Bool> {
  claim result.size == flow.network.nodes.size
  claim every node, found in result { found == is_unmixed(flow, node) }

  nodes = flow.network.nodes
  var exits = List.filled(nodes.size, 0)
  for stream in flow.streams {
    if is_visible(stream.rate) { exits[stream.source()] += 1 }
  }

  List.filled_by(nodes.size, node => {
    (exits[node] >= 2 or nodes[node].well is some(:outlet(_)))
      and flow.spread_at(node) is some(spread)
      and spread > flow.sample.max_spread
  })
}

// Returns whether each node is unmixed, or gets any liquid that has passed one that is.
fn downstream(flow: Flow) -> List<Bool> {
  claim result.size == flow.network.nodes.size
  claim every node, is_reached in result { is_reached or not is_unmixed(flow, node) }
  claim every stream in flow.streams {
    if is_visible(stream.rate) and result[stream.source()] { result[stream.destination()] }
  }

  // There are no false alarms.
  claim every node, is_reached in result {
    if is_reached and not is_unmixed(flow, node) {
      any stream in flow.streams {
        is_visible(stream.rate) and stream.destination() == node and result[stream.source()]
      }
    }
  }

  var reached = places(flow)
  while flow.streams.any(stream => leads_further(stream, reached)) {
    // In this order, one pass is enough unless rounding has sent a stream uphill.
    for index in mixing.downhill(flow.pressures, flow.streams) {
      stream = flow.streams[index]
      if leads_further(stream, reached) { reached[stream.destination()] = true }
    }
  }

  reached
}

fn leads_further(stream: Stream, reached: [Bool]) -> Bool {
  reached[stream.source()] and not reached[stream.destination()] and is_visible(stream.rate)
}

// Returns whether each node is an outlet that has to say UNMIXED.
pub fn tainted_outlets(flow: Flow) -> List<Bool> {
  claim every node, is_reached in downstream(flow) {
    result[node] == (is_reached and flow.network.nodes[node].well is some(:outlet(_)))
  }

  reached = downstream(flow)
  nodes = flow.network.nodes
  List.filled_by(nodes.size, node => reached[node] and nodes[node].well is some(:outlet(_)))
}
