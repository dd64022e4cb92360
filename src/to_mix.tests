import random
import ./fixtures { at, draw, inlet, long_tee, outlet }
import ./fold_fixtures {
  has_backflow, is_on_its_channel, outlet_arm, spare_area, with_bare_channels, with_outlet_mixed,
}
import ./fold_model { one_change_away }
import ./grid { Cell, links_along, path_through }
import ./network { Network }
import ./slide { Sample, Tenths }

// The direction of each flow that shows, by the cells at its start. A well's has one cell twice.
fn directions(flow: Flow) -> Set<(Cell, Cell, Int)> {
  var found = Set<(Cell, Cell, Int)>()
  for index, channel in flow.network.channels {
    rate = flow.streams[index].rate
    if rate.abs() >= 500 { found.add((channel.path[0], channel.path[1], rate.sign())) }
  }

  for index, node in flow.network.nodes {
    rate = flow.drained_at(index)
    if rate.abs() >= 500 { found.add((node.cell, node.cell, rate.sign())) }
  }

  found
}

// This draws every change that there's room for. It returns the links that the best one adds, and
// the spread that it leaves.
fn best_drawn_to_mix(design: Slide, area: Area, channel: Size) -> (Int, Percent)? {
  before = Flow.of(design)
  now = try before.spread_after(channel)
  if now <= design.sample.max_spread { return none }
  var options = List<(Int, Percent)>()
  for other in one_change_away(design, area) {
    after = Flow.of(other)
    added = after.network.channels[channel].path.size - before.network.channels[channel].path.size
    spread = after.spread_after(channel) else continue
    if added > 0 and spread < now and directions(after).has_all(directions(before)) {
      options.push((added, spread))
    }
  }

  options.filter(option => option.1 <= design.sample.max_spread).min()
    else options.sorted_by(option => (option.1, option.0)).first()
}

test "to mix, a zigzag is made longer if there's no room for another, but only if it's inside" {
  tooth = Shape { start: at(70, 25), axis: :horizontal, pitch: 2, swings: [-5] }
  design = long_tee().folded(tooth)
  mixed = with_outlet_mixed(design, Area { from: at(70, 0), to: at(74, 49) })
  expect mixed.zigzags.size == 1 and mixed.links.size == long_tee().links.size + 60
  expect with_outlet_mixed(design, Area { from: at(70, 21), to: at(74, 49) }) fails :no_room
  expect with_outlet_mixed(design, outlet_arm).zigzags.has(design.zigzags[0])
}

test "to mix, the narrower stretch is folded, since it takes less length" {
  var design = long_tee()
  design.set_width(links_along(path_through([at(75, 25), at(90, 25)])), 50)
  mixed = with_outlet_mixed(design, outlet_arm)
  expect mixed.zigzags[0].bends.all(link => mixed.links[link] == 50)
}

test "to mix, an inlet that's partway along a channel isn't pushed back" {
  // That would leave no spread, and turn no channel around. It takes 12 more links.
  var design = Slide()
  design.sample.diffusivity = 1
  draw(edit design, [at(49, 25), at(90, 25)])
  design.set_well(at(49, 25), inlet(247, 100))
  design.set_well(at(59, 25), inlet(200, 0))
  design.set_well(at(90, 25), outlet())
  mixed = with_outlet_mixed(design, outlet_arm)
  expect mixed.links.size == design.links.size + 10 and not has_backflow(mixed)
}

test "to mix, a flow that barely shows isn't stopped" {
  // Just over 0.0005 nL/s leaves by a narrow branch. With no branch, it would add 60 links.
  var design = long_tee(water: 2)
  design.sample.diffusivity = 40
  design.set_well(at(2, 12), inlet(2, 100))
  draw(edit design, [at(89, 25), at(89, 45), at(109, 45)], 10)
  design.set_well(at(109, 45), outlet())
  mixed = with_outlet_mixed(design, outlet_arm)
  expect mixed.links.size < design.links.size + 20
  expect Flow.of(mixed).streams.all(stream => stream.rate.abs() >= 500)
  expect with_outlet_mixed(mixed, outlet_arm) fails :no_gain
}

test "f adds what drawing every change finds best, and only inside the area" (seed: u64) {
  set_time_limit(120s)
  var rng = random.new(seed)
  var design = long_tee(Tenths.units(120 + rng.below(160))).with_gap(rng.below(3))
  design.sample = Sample {
    diffusivity: 20 + rng.below(600),
    max_spread: Tenths.units(1 + rng.below(200)),
  }

  for x in [60, 70, 80] {
    draw(edit design, [at(x, 25), at(x + 10, 25)], 40 + 30 * rng.below(4))
  }

  // A bypass, or a second outlet, takes more of the flow as the channel grows.
  draw(edit design, [at(60, 20), at(90, 20 + 5 * rng.below(2))], 10 + rng.below(90))
  draw(edit design, [at(60, 25), at(55, 25)], 10 + rng.below(30))
  design.set_well(at(55, 25), inlet(Tenths.units(rng.below(150)), 30))
  design.set_well(at(90, 20), outlet())
  channel = Network(design).channel_at(at(61, 25)) else panic("it has one")

  // The area mostly grows, so that there's a zigzag inside to make longer.
  left = 58 + rng.below(22)
  for round in 0..3 {
    from = at(left + rng.below(2), 25 - rng.below(3 + 2 * round))
    area = Area { from, to: at(left + 2 + rng.below(12), 25 + 3 * round + rng.below(4)) }
    expected = best_drawn_to_mix(design, area, channel)
    mixed = mix_channel(design, area, channel) catch _ {
      expect expected is none
      continue
    }

    spread = Flow.of(mixed).spread_after(channel) else panic("it flows")
    expect expected == (mixed.links.size - design.links.size, spread)
    added = mixed.zigzags.filter(zigzag => not design.zigzags.has(zigzag))
    removed = design.zigzags.filter(zigzag => not mixed.zigzags.has(zigzag))
    expect added.size == 1 and added[0].shape.is_for_mixing and removed.size <= 1
    expect (added + removed).all(zigzag => area.has_all(zigzag.path))
    expect mixed.unfolded() == design.unfolded()
    design = mixed
  }
}

test "f tries a change on the channel that it would be drawn on, even a bare loop" (seed: u64) {
  var rng = random.new(seed)
  traced = Traced(with_bare_channels(long_tee(), edit rng))
  for channel in 0..traced.network.channels.size {
    expect levers_on(traced, spare_area, channel).all(lever => is_on_its_channel(lever, traced))
  }
}
