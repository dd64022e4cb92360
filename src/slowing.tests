import ./fixtures {
  Feed, Stroke, at, head_on, draw, fed_scribble, gradient_tree, inlet, long_tee, outlet,
}
import ./slide { Percent, Sample }

fn pressures(design: Slide) -> List<Millibars> {
  design.wells.filter_map((_, well) => if well is :inlet(source) { source.pressure } else { none })
}

// Returns each outlet's blend and spread.
fn outlets(design: Slide) -> List<(Percent?, Percent?)> {
  flow = Flow.of(design)
  var found = List<(Percent?, Percent?)>()
  for index, node in flow.network.nodes {
    if node.well is not some(:outlet(_)) { continue }
    blend = flow.liquid_at(index).map(liquid => mixing.shown(liquid.strength))
    found.push((blend, flow.spread_at(index)))
  }

  found
}

test "it takes the highest pressure that mixes" {
  slowed = slow_to_mix(long_tee())
  expect pressures(slowed) == [3.5, 3.5] and outlets(slowed) == [(50, 1)]
  expect slow_to_mix(slowed) fails :all_mixed
}

test "it passes over the steps whose rounding moves a blend" {
  slowed = slow_to_mix(long_tee(water: 18))
  expect pressures(slowed) == [3, 2.7] and outlets(slowed) == [(54.9, 0.4)]
}

test "a gradient tree keeps its blends" {
  slowed = slow_to_mix(gradient_tree())
  expect pressures(slowed) == [13.7, 13.7] and not has_unmixed(Flow.of(slowed))
  expect outlets(slowed).map(shown => shown.0) == [100, 66.5, 33.5, 0]
}

test "a half rounds up, and an inlet with no pressure keeps none" {
  // These two inlets reach nothing. The first would have 0.35 mbar.
  var design = long_tee()
  design.set_well(at(0, 0), inlet(2, 0))
  design.set_well(at(5, 0), inlet(0, 0))
  expect pressures(slow_to_mix(design)) == [3.5, 3.5, 0.4, 0]
}

test "no pressure mixes streams that part where they meet" {
  flow = Flow.of(head_on())
  expect slow_to_mix(head_on()) fails :stays_unmixed(2)
  expect flow.network.nodes[2].cell == at(30, 20)
}

test "it won't dry an outlet, but one that's dry already doesn't stop it" {
  var design = long_tee()
  design.set_well(at(149, 0), outlet())
  expect pressures(slow_to_mix(design)) == [3.5, 3.5]

  // This branch gets about 0.002 nL/s.
  draw(edit design, [at(89, 25), at(89, 49), at(149, 49), at(149, 30)], 10)
  design.set_well(at(149, 30), outlet())
  expect outlets(design).map(shown => shown.0) == [50, none, 50]
  expect slow_to_mix(design) fails :stays_unmixed(_)
}

test "it doesn't stop every flow, even where there's no outlet to dry" {
  var design = head_on()
  for y in [10, 30] { design.set_well(at(30, y), inlet(0, 0)) }
  expect slow_to_mix(design) fails :stays_unmixed(_)
}

test "with few tries, it still finds the best step near where the streams mix" {
  var design = long_tee(water: 9000)
  design.set_well(at(2, 12), inlet(10_000, 100))
  before = Flow.of(design)
  steps = steps_to_try(before, 10_000, 50)
  expect steps.size <= 101
  expect steps.first_where(step => is_mended(before, flow_at(before, 10_000, step))) == 30
}

// This draws the slide at every step, and works out the pressures for itself.
fn best_of_every_step(design: Slide) -> Slide? {
  highest = (try pressures(design).max()).units
  for step in reverse 1..highest {
    var slowed = copy design
    for cell, well in design.wells {
      :inlet(source) = well else continue
      units = (2 * source.pressure.units * step + highest) / (2 * highest)
      slowed.set_well(cell, inlet(Tenths.units(units), source.concentration))
    }

    (was, now) = (outlets(design), outlets(slowed))
    var is_kept = true
    for index, (blend, _) in was {
      earlier = blend else continue
      if not (now[index].0 is some(later) and (later - earlier).abs() <= 0.1) { is_kept = false }
    }

    if is_kept and not has_unmixed(Flow.of(slowed)) { return slowed }
  }

  none
}

test "on a small slide, it finds what drawing every step finds" (
  strokes: List<Stroke>,
  feed: Feed,
  sample: Sample,
) {
  set_time_limit(120s)
  var design = fed_scribble(strokes.first_items(5), feed, scale: 2)
  design.sample = sample

  // A scribble's inlets have up to 100,000 steps, which would take too long to draw.
  for cell, well in copy design.wells {
    :inlet(source) = well else continue
    design.set_well(cell, inlet(Tenths.units(source.pressure.units % 150), source.concentration))
  }

  if has_unmixed(Flow.of(design)) {
    expect (slow_to_mix(design) catch :stays_unmixed(_) { none }) == best_of_every_step(design)
  } else {
    expect slow_to_mix(design) fails :all_mixed
  }
}
