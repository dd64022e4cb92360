// How uneven the liquid is. Streams that meet run side by side, until diffusion evens them out.
// A spread is a standard deviation of the strength, so it has the same unit.
import math { pi }
import ./mixing { Liquid, Strength, strength_of }
import ./network { Channel, Network }
import ./rates { Stream, Traffic }
import ./slide { Diffusivity }

// Returns what's left of a spread at a channel's far end. The rate can't be 0.
pub fn after(
  entering: Strength,
  channel: Channel,
  rate: Int,
  diffusivity: Diffusivity,
) -> Strength {
  claim result <= entering

  // A fL is a µm³, so this is π²Dt/w², summed over the channel's links.
  decay = pi * pi * F64(diffusivity) * channel.mixing_length / F64(rate.abs())
  (F64(entering) * (-decay).exp()).round().to_int(0, entering) else panic("a decay isn't negative")
}

// The streams that have reached a node: their rate, and the sum of each one's rate times its mean
// squared distance from the node's blend.
type Meeting { rate: Int = 0, squares: F64 = 0.0 }

fn Meeting.add(edit self, rate: Int, spread: Strength, off_blend: Int) {
  @rate += rate
  @squares += F64(rate) * (F64(spread).powi(2) + F64(off_blend).powi(2))
}

fn Meeting.spread(self) -> Strength {
  if @rate == 0 { return 0 }
  (@squares / F64(@rate)).sqrt().round().to_int(0, strength_of(100))
    else panic("a spread is at most half of the strengths' range")
}

// Returns the spread of what leaves each node, which is 0 if nothing does.
pub fn at_nodes(
  network: Network,
  pressures: [F64],
  streams: [Stream],
  traffic: [Traffic],
  liquids: [Liquid?],
  diffusivity: Diffusivity,
) -> List<Strength> {
  var meetings = List.filled(network.nodes.size, Meeting {})
  for index, node in network.nodes {
    if node.well is some(:inlet(inlet)) and liquids[index] is some(merged) {
      fed = traffic[index].fed_in()
      meetings[index].add(fed, 0, strength_of(inlet.concentration) - merged.strength)
    }
  }

  for index in mixing.downhill(pressures, streams) {
    stream = streams[index]
    if stream.rate == 0 { continue }
    (some(carried), some(merged)) = (liquids[stream.source()], liquids[stream.destination()])
      else continue  // It's only a rounding error of a few fL/s.
    entering = meetings[stream.source()].spread()
    left = after(entering, network.channels[index], stream.rate, diffusivity)
    meetings[stream.destination()].add(stream.rate.abs(), left, carried.strength - merged.strength)
  }

  meetings.map(meeting => meeting.spread())
}
