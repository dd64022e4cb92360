// What a dead end is, and why nothing flows in one. None of this module runs.
//
// Liquid runs downhill, and it can't start or stop at a junction. So liquid in a dead end would
// have come down from the entrance, and would go on down to the entrance again, which can't be.
import ./network { Network }
import ./rates { Stream, are_downhill, join_ends, pass_through }

// These channels meet the rest of the slide, and any well, at no node but the entrance. They may
// branch and form loops.
pub spec fn is_dead_end(network: Network, inside: Set<Size>, entrance: Size) -> Bool {
  every at, channel in network.channels {
    if inside.has(at) {
      (channel.from == entrance or is_enclosed(network, inside, channel.from))
        and (channel.to == entrance or is_enclosed(network, inside, channel.to))
    }
  }
}

spec fn is_enclosed(network: Network, inside: Set<Size>, node: Size) -> Bool {
  network.nodes.get(node)?.well is none and every at, channel in network.channels {
    inside.has(at) or (channel.from != node and channel.to != node)
  }
}

// The definition isn't too narrow. Here a stem leaves the main channel at node 1, and has a loop
// between nodes 3 and 4, a loop at node 4 alone, and a tip at node 5.
pub proof fn loops_and_tips_count(network: Network, inside: Set<Size>) {
  require network.nodes.size == 6, every node in 3..6 { network.nodes[node].well is none }
  require network.channels.map(channel => (channel.from, channel.to))
    == [(0, 1), (1, 2), (1, 3), (3, 4), (3, 4), (4, 4), (3, 5)]
  require every at in 0..7 { inside.has(at) == (at >= 2) }
  claim is_dead_end(network, inside, 1)
}

pub spec fn are_still(network: Network, streams: [Stream]) -> Bool {
  every inside: Set<Size> {
    every entrance: Size {
      if is_dead_end(network, inside, entrance) {
        every at, stream in streams { not inside.has(at) or stream.rate == 0 }
      }
    }
  }
}

pub proof fn stay_still(network: Network, pressures: [F64], streams: [Stream]) {
  require join_ends(network, streams), are_downhill(pressures, streams)
  require pass_through(network.nodes, streams)
  claim are_still(network, streams)

  prove every inside: Set<Size> {
    every entrance: Size {
      every at, stream in streams {
        if is_dead_end(network, inside, entrance) and inside.has(at) { stream.rate == 0 }
      }
    }
  } by {
    if stream.rate != 0 {
      comes_down(network, pressures, streams, inside, entrance, at)
      goes_down(network, pressures, streams, inside, entrance, at)
    }
  }
}

// Going upstream leads to the entrance, since fewer and fewer pressures are higher.
proof fn comes_down(
  network: Network,
  pressures: [F64],
  streams: [Stream],
  inside: Set<Size>,
  entrance: Size,
  at: Size,
) {
  require join_ends(network, streams), are_downhill(pressures, streams)
  require pass_through(network.nodes, streams), is_dead_end(network, inside, entrance)
  require at < streams.size, inside.has(at), streams[at].rate != 0
  claim entrance < pressures.size and pressures[entrance] >= pressures[streams[at].source()]
  decreases count_above(pressures, pressures[streams[at].source()])

  here = streams[at].source()
  if here != entrance
      and streams.find_where(other => other.rate != 0 and other.destination() == here)
        is some(feeder) {
    comes_down(network, pressures, streams, inside, entrance, feeder)
  }
}

// So does going downstream, since more and more are.
proof fn goes_down(
  network: Network,
  pressures: [F64],
  streams: [Stream],
  inside: Set<Size>,
  entrance: Size,
  at: Size,
) {
  require join_ends(network, streams), are_downhill(pressures, streams)
  require pass_through(network.nodes, streams), is_dead_end(network, inside, entrance)
  require at < streams.size, inside.has(at), streams[at].rate != 0
  claim entrance < pressures.size and pressures[entrance] <= pressures[streams[at].destination()]
  decreases pressures.size - count_above(pressures, pressures[streams[at].destination()])

  here = streams[at].destination()
  if here != entrance
      and streams.find_where(other => other.rate != 0 and other.source() == here) is some(drain) {
    goes_down(network, pressures, streams, inside, entrance, drain)
  }
}

spec fn count_above(pressures: [F64], level: F64) -> Int {
  pressures.count(pressure => pressure > level)
}
