// Follows the liquid downstream. A blend is the mean of the streams that have met, however uneven.
import ./network { Network, Node }
import ./rates { Stream, Traffic, femtoliters_per_nanoliter }
import ./slide { Percent, Tenths }

// A share of sample, in millionths of the 0.1% that the screen shows.
pub type Strength = Int where 0 <= it <= 1_000_000_000

pub fn strength_of(percent: Percent) -> Strength { percent.units * 1_000_000 }

pub fn shown(strength: Strength) -> Percent {
  claim -500_000 <= strength - strength_of(result) < 500_000

  // Rounding never takes a blend past a concentration that an inlet could have.
  claim every limit: Percent { strength > strength_of(limit) or result <= limit }
  claim every limit: Percent { strength < strength_of(limit) or result >= limit }

  Tenths.units((strength + 500_000) / 1_000_000)
}

// `age` is the mean time since the liquid left its inlets, in seconds.
pub data Liquid { strength: Strength, age: F64 }

data Inflow { liquid: Liquid, rate: Int } where rate > 0

spec fn sample_in(inflow: Inflow) -> Int { inflow.liquid.strength * inflow.rate }

fn merge(so_far: Inflow?, added: Inflow) -> Inflow {
  claim if so_far is some(earlier) {
    min(earlier.liquid.strength, added.liquid.strength) <= result.liquid.strength
      and result.liquid.strength <= max(earlier.liquid.strength, added.liquid.strength)
  } else {
    result.liquid.strength == added.liquid.strength
  }

  // No sample is made or lost, beyond rounding the strength by less than one.
  claim if so_far is some(earlier) {
    result.rate == earlier.rate + added.rate
      and (sample_in(result) - sample_in(earlier) - sample_in(added)).abs() < result.rate
  }

  first = so_far else return added
  rate = first.rate + added.rate
  difference = added.liquid.strength - first.liquid.strength
  strength = first.liquid.strength + Int(i128(difference) * added.rate / rate)
  age = (first.liquid.age * F64(first.rate) + added.liquid.age * F64(added.rate)) / F64(rate)
  Inflow { liquid: Liquid { strength, age }, rate }
}

// The mean time that liquid takes to pass through a volume in nL. The rate can't be 0.
pub fn travel_seconds(volume: F64, rate: Int) -> F64 {
  volume * femtoliters_per_nanoliter / F64(rate.abs())
}

// Some inlet is at least this strong, and some inlet is at least this weak.
pub spec fn is_within_inlets(nodes: [Node], strength: Int) -> Bool {
  (any node in nodes {
    node.well is some(:inlet(inlet)) and strength <= strength_of(inlet.concentration)
  })
    and (any node in nodes {
      node.well is some(:inlet(inlet)) and strength >= strength_of(inlet.concentration)
    })
}

// Returns the streams' indexes. Liquid only runs to a lower pressure, so in this order a node is
// filled before it's drawn from.
pub fn downhill(pressures: [F64], streams: [Stream]) -> List<Size> {
  List<Size>
    .filled_by(streams.size, index => index)
    .sorted_by(index => -pressures[streams[index].source()])
}

// Returns what leaves each node, or none if nothing flows there.
pub fn mix(
  network: Network,
  pressures: [F64],
  streams: [Stream],
  traffic: [Traffic],
) -> List<Liquid?> {
  claim every mixed in result {
    if mixed is some(liquid) { is_within_inlets(network.nodes, liquid.strength) }
  }

  var arrived = supplies(network.nodes, traffic)
  for index in downhill(pressures, streams) {
    invariant are_within_inlets(network.nodes, arrived)

    stream = streams[index]
    if stream.rate == 0 { continue }
    source = arrived[stream.source()] else continue  // It's only a rounding error of a few fL/s.
    age = source.liquid.age + travel_seconds(network.channels[index].volume, stream.rate)
    carried = Inflow { liquid: Liquid { ..source.liquid, age }, rate: stream.rate.abs() }
    arrived[stream.destination()] = merge(arrived[stream.destination()], carried)
  }

  arrived.map(inflow => inflow?.liquid)
}

spec fn are_within_inlets(nodes: [Node], inflows: [Inflow?]) -> Bool {
  every each in inflows {
    if each is some(inflow) { is_within_inlets(nodes, inflow.liquid.strength) }
  }
}

// Returns what each inlet feeds in.
fn supplies(nodes: [Node], traffic: [Traffic]) -> List<Inflow?> {
  claim are_within_inlets(nodes, result)

  var fed = List<Inflow?>()
  for index, node in nodes {
    rate = traffic[index].fed_in()
    if node.well is some(:inlet(inlet)) and rate > 0 {
      fresh = Liquid { strength: strength_of(inlet.concentration), age: 0.0 }
      fed.push(Inflow { liquid: fresh, rate })
    } else {
      fed.push(none)
    }
  }

  fed
}
