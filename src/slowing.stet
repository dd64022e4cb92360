// Lowers the inlets' pressures together, until nothing is unmixed.
//
// In exact proportion, a lower pressure would move no blend and always mix better. But pressures
// are rounded, so one step may move a blend too far where the next doesn't.
import ./flow { Flow, work_to_solve }
import ./mixing
import ./slide { Millibars, Slide, Tenths }
import ./unmixed

// `stays_unmixed` has the node with the largest spread of those that are unmixed.
pub type NoSlowing = all_mixed | stays_unmixed(Size)

// The work that each part of the search may do. It's estimated and not timed, so that the same
// slide always gives the same result.
const work_limit = 400_000_000

// Even a slide that's covered in channels gets this many.
const fewest_tries = 50

fn has_unmixed(flow: Flow) -> Bool { unmixed.places(flow).has(true) }

spec fn is_outlet_kept(before: Flow, after: Flow, node: Size) -> Bool {
  if before.network.nodes[node].well is some(:outlet(_)) and before.liquid_at(node) is some(was) {
    after.liquid_at(node) is some(now)
      and -1 <= mixing.shown(now.strength).units - mixing.shown(was.strength).units <= 1
  }
}

// Whether no outlet is newly dry, or shows a blend that has moved by more than 0.1.
fn keeps_blends(before: Flow, after: Flow) -> Bool {
  claim result == every node in 0..before.network.nodes.size { is_outlet_kept(before, after, node) }

  for index, node in before.network.nodes {
    if node.well is not some(:outlet(_)) { continue }
    was = before.liquid_at(index) else continue
    now = after.liquid_at(index) else return false
    if (mixing.shown(now.strength) - mixing.shown(was.strength)).abs() > 0.1 { return false }
  }

  true
}

fn is_mended(before: Flow, after: Flow) -> Bool {
  keeps_blends(before, after) and not has_unmixed(after)
}

// A step is the highest inlet's new pressure, in tenths of a mbar.
fn flow_at(before: Flow, highest: Millibars, step: Int) -> Flow {
  var network = before.network
  for edit node in network.nodes {
    node.well = node.well.map(well => well.slowed(highest, Tenths.units(step)))
  }

  Flow(network, before.sample)
}

// Returns the steps to try, from the highest down. If there are more than `tries`, it takes that
// many at even intervals, and as many again around a step where the last unmixed place goes.
fn steps_to_try(before: Flow, highest: Millibars, tries: Int) -> List<Int> {
  var mixed = 0, too_fast = highest.units
  while mixed + 1 < too_fast {
    middle = (mixed + too_fast) / 2
    if has_unmixed(flow_at(before, highest, middle)) { too_fast = middle } else { mixed = middle }
  }

  stride = highest.units.ceil_div(tries)
  var steps = List<Int>()
  for step in reverse 1..highest.units {
    if step % stride == 0 or (step - mixed).abs() <= tries / 2 { steps.push(step) }
  }

  steps
}

fn worst_unmixed(flow: Flow) -> Size? {
  is_unmixed = unmixed.places(flow)
  List<Size>
    .filled_by(is_unmixed.size, node => node)
    .filter(node => is_unmixed[node])
    .max_by(node => flow.spread_at(node) else panic("an unmixed place has a spread"))
}

// Returns the slide at the highest step that it finds to leave nothing unmixed, and keep the
// blends.
pub fn slow_to_mix(design: Slide) -> Slide {
  claim if succeeds {
    (before, after) = (Flow.of(design), Flow.of(result))
    keeps_blends(before, after) and every is_unmixed in unmixed.places(after) { not is_unmixed }
  }

  claim if succeeds {
    identical(result.links, design.links)
      and result.zigzags == design.zigzags
      and result.gap == design.gap
      and result.well_diameter == design.well_diameter
      and result.sample == design.sample
  }

  before = Flow.of(design)
  worst = worst_unmixed(before) else fail NoSlowing.all_mixed
  highest = design.highest_pressure() else panic("an inlet feeds what's unmixed")

  // Each try also copies the channels' paths, and works out the spreads.
  work = 2 * work_to_solve(before.network) + design.links.size
  steps = steps_to_try(before, highest, max(work_limit / work, fewest_tries))
  step = steps.first_where(step => is_mended(before, flow_at(before, highest, step)))
    else fail NoSlowing.stays_unmixed(worst)

  var slowed = design
  slowed.slow(highest, Tenths.units(step))
  if not is_mended(before, Flow.of(slowed)) { panic("a slide flows as it did when it was tried") }

  slowed
}
