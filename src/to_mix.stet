// Chooses the zigzag that lets one channel's streams mix.
//
// A longer channel moves every other flow too, so its spread needn't fall steadily as it grows.
// That's why every length is tried.
import cores
import ./changes {
  Change, Lever, Unfolding, check_area, has_same_wells_and_gap, is_same_outside, levers_to_add,
  tried_on, zigzags_inside,
}
import ./flow { Flow, is_visible }
import ./grid { Area }
import ./network { Traced }
import ./slide { Percent, Slide, Width }
import ./zigzag { Shape }

pub table NoMix | message: Str {
  still         | "Nothing flows in this channel."
  within_limit  | "This channel's spread is already within the limit."
  no_room       | "This channel can't be improved: the marked area has no room to lengthen it."
  no_gain       | "This channel can't be improved by a zigzag in the marked area."
}

// A rate of 500 fL/s is the least that shows.
spec fn goes_on(rate: Int, later: Int) -> Bool {
  (rate < 500 or later >= 500) and (rate > -500 or later <= -500)
}

// Each flow that shows, in a channel or through a well's hole, still shows and goes the same way.
spec fn flows_go_on(before: Flow, after: Flow) -> Bool {
  (every at, stream in before.streams {
    after.streams.get(at) is some(later) and goes_on(stream.rate, later.rate)
  })
    and every node, totals in before.traffic {
      after.traffic.get(node) is some(later)
        and goes_on(totals.inflow - totals.outflow, later.inflow - later.outflow)
    }
}

// Folding a channel that flows leaves each node's and each channel's index as it was.
fn keeps_flows(before: Flow, after: Flow) -> Bool {
  claim result == flows_go_on(before, after)

  for at, stream in before.streams {
    if is_stopped_or_reversed(stream.rate, after.streams[at].rate) { return false }
  }

  for node in 0..before.traffic.size {
    if is_stopped_or_reversed(before.drained_at(node), after.drained_at(node)) { return false }
  }

  true
}

fn is_stopped_or_reversed(rate: Int, later: Int) -> Bool {
  is_visible(rate) and (not is_visible(later) or later.sign() != rate.sign())
}

// Returns a channel's spread after a change, if that has lowered it and kept every flow.
fn lowered_spread(before: Flow, after: Flow, channel: Size) -> Percent? {
  spread = try after.spread_after(channel)
  if spread < try before.spread_after(channel) and keeps_flows(before, after) {
    spread
  } else {
    none
  }
}

// Each zigzag that's folded by the result is marked as being for mixing.
fn for_mixing(lever: Lever) -> Lever {
  Lever { ..lever, largest: Shape { ..lever.largest, is_for_mixing: true } }
}

// Returns the levers for new zigzags on a channel, and then those of the zigzags that it has.
fn levers_on(traced: Traced, area: Area, channel: Size) -> List<Lever> {
  design = traced.design
  cells = Set.of(traced.network.channels[channel].path)
  own = zigzags_inside(design, area).filter(index => cells.has(design.zigzags[index].shape.start))
  fresh = levers_to_add(traced, area).filter(lever => lever.channel == channel)
  refolded = cores.map(own, index => Unfolding(design, index).levers_to_refold(area, traced))
  (fresh + refolded.flat_map(levers => levers)).map(for_mixing)
}

// Only the width and the length that a change adds bear on the flow. So of the changes that are
// alike in those, this returns the first.
fn lengthenings(levers: [Lever]) -> List<Change> {
  var changes = List<Change>(), seen = Set<(Width, Int)>()
  for lever in levers {
    for change in lever.changes() {
      added = change.added_steps()
      if added > 0 and seen.add((lever.width, added)) { changes.push(change) }
    }
  }

  changes
}

// Returns the slide with a channel lengthened by one change in the area. That's the least that
// brings its spread within the limit, or else the least that shows the lowest spread.
pub fn mix_channel(design: Slide, area: Area, channel: Size) -> Slide {
  require design.sample.diffusivity is not none
  claim if succeeds { is_same_outside(result, design, area) }
  claim if succeeds {
    has_same_wells_and_gap(result, design) and result.sample == design.sample
  }

  claim if succeeds {
    (before, after) = (Flow.of(design), Flow.of(result))
    flows_go_on(before, after)
      and before.spread_after(channel) is some(was)
      and after.spread_after(channel) is some(now)
      and now < was
  }

  traced = Traced(design)
  (network, sample) = (traced.network, design.sample)
  before = Flow(network, sample)
  spread_now = before.spread_after(channel) else fail NoMix.still
  if spread_now <= sample.max_spread { fail NoMix.within_limit }

  changes = lengthenings(levers_on(traced, area, channel))
  if changes.is_empty() { fail NoMix.no_room }
  spreads = cores.map(changes, change => {
    lowered_spread(before, Flow(tried_on(network, [change]), sample), channel)
  })

  var helpful = List<(Percent, Int, Percent, Size)>()
  for index, change in changes {
    spread = spreads[index] else continue
    helpful.push((max(spread, sample.max_spread), change.added_steps(), spread, index))
  }

  // A trial may round a flow differently from the drawing, so the drawing has the last word.
  for (_, _, _, index) in helpful.sorted() {
    mixed = changes[index].drawn_on(copy design) else panic("a site has room for its zigzags")
    if lowered_spread(before, Flow.of(mixed), channel) is none { continue }
    check_area(mixed, design, area)
    return mixed
  }

  fail NoMix.no_gain
}
