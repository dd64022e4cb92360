import random
import ./example
import ./fixtures { Stroke, at, draw, inlet, long_tee, outlet, scribble, tee }
import ./fold_fixtures { outlet_arm, spare_area, with_bare_channels, with_outlet_mixed }
import ./fold_model { shortened, with_one_added }
import ./grid { links_along, path_through }
import ./slide { Percent, Tenths }
import ./slowing
import ./to_mix
import ./zigzag { Shape }

const sample_arm = Area { from: at(0, 0), to: at(29, 15) }
const everywhere = Area { from: at(0, 0), to: at(149, 49) }

// This holds the middle of the example's ring.
const ring = Area { from: at(8, 0), to: at(30, 13) }

// Returns the blend that shows at each outlet that has a target, from left to right.
fn outlet_blends(design: Slide) -> List<Percent?> {
  shown_goals(design).map(goal => goal.blend.map(mixing.shown))
}

// This is worked out from the blends as they're shown, and doesn't use `miss`.
fn squared_errors(design: Slide, targets: [Percent]) -> Int {
  var total = 0
  for index, blend in outlet_blends(design) {
    total += ((blend else panic("it flows")) - targets[index]).units.pow(2)
  }

  total
}

fn least_miss_with_one_more(design: Slide, area: Area) -> i128 {
  ([design] + with_one_added(design, area)).map(other => miss(shown_goals(other))).min()
    else panic("the slide itself is one of them")
}

// Moves each outlet's target to within 10 points of its blend. They all have to have one.
fn set_targets(edit design: Slide, edit rng: random.Rng) {
  outlets = design.wells.keys().filter(cell => design.wells[cell] is :outlet(_)).sorted()
  for index, blend in outlet_blends(design) {
    target = (blend else panic("it flows")).units + rng.below(201) - 100
    design.set_well(outlets[index], outlet(Tenths.units(target.clamp(0, 1000))))
  }
}

// Returns the example with other widths, pressures and targets. Its inlets are moved off the ring,
// so that a zigzag changes both blends.
fn random_mixer(edit rng: random.Rng) -> Slide {
  var design = example.two_blends()
  for (from, to, concentration) in [(at(19, 2), at(19, 0), 100), (at(19, 10), at(19, 12), 0)] {
    design.remove_well(from)
    draw(edit design, [from, to], 10 + rng.below(40))
    design.set_well(to, inlet(20, Tenths.units(10 * concentration)))
  }

  for x in [7, 31] { draw(edit design, [at(x, 5), at(x, 6)], 20 + rng.below(80)) }
  set_targets(edit design, edit rng)
  design
}

test "a quarter of sample needs an arm three times as long" {
  design = improve(tee(25), each(sample_arm, everywhere))
  expect outlet_blends(design) == [25] and design.links.size == tee().links.size + 72
  expect improve(design, everywhere) fails :on_target
}

test "so it does at any width" {
  var plain = tee(25)
  plain.set_width(plain.links.keys(), each(10, 50, 250, 400))
  design = improve(plain, sample_arm)
  expect outlet_blends(design) == [25] and design.links.size == plain.links.size + 72
  expect design.links.all((_, width) => width == plain.links.values()[0])
}

test "a zigzag is tried at the width of its own stretch, and does what the trial said" {
  // The sample's arm changes its width halfway along.
  var design = tee(25)
  design.set_width(links_along(path_through([at(0, 10), at(15, 10)])), each(30, 300))
  traced = Traced(design)
  levers = levers_to_add(traced, everywhere)
  expect levers.count(lever => lever.largest.start.y == 10 and lever.largest.axis is :horizontal)
    == 2
  for lever in levers {
    for steps in [1, lever.largest.steps()] {
      tried = goals_after([lever.changes()[steps]], traced.network)[0].blend else panic("it flows")
      drawn =
        goals(Flow.of(design.folded(lever.largest.cut_to(steps))))[0].blend else panic("it flows")
      expect (tried - drawn).abs() < 1000  // That's a thousandth of the last digit.
    }
  }
}

test "if targets pull different ways, it takes the least sum of squared errors" {
  // A longer arm lowers the blend at all three outlets. Errors that weren't squared would settle
  // on the two that agree.
  var design = tee(20)
  draw(edit design, [at(35, 12), at(35, 20)])
  design.set_well(at(35, 12), outlet(20))
  design.set_well(at(35, 20), outlet(44))
  expect outlet_blends(improve(design, sample_arm))
    .all(blend => blend is some(shown) and (shown - 28).abs() <= 0.2)
}

test "with two outlets, no other zigzag in the area would come closer" {
  targets: List<Percent> = [each(30, 50, 62), each(35, 68)]
  var design = example.two_blends()
  design.set_well(at(3, 6), outlet(targets[0]))
  design.set_well(at(35, 6), outlet(targets[1]))
  errors = ([design] + with_one_added(design, ring)).map(other => squared_errors(other, targets))
  expect squared_errors(improve(design, ring), targets) == errors.min()
}

test "whatever the targets, no other zigzag would come closer" (seed: u64) {
  var rng = random.new(seed)
  design = random_mixer(edit rng)
  improved = improve(design, ring) catch _ { design }
  (reached, least) = (miss(shown_goals(improved)), least_miss_with_one_more(design, ring))
  if least < miss(shown_goals(design)) {
    expect reached == least and improved.zigzags.size == 1
  } else {
    expect improved == design or (reached < least and improved.zigzags.size == 2)
  }
}

test "whatever the gap has become, letting a zigzag out wouldn't come closer" (seed: u64) {
  var rng = random.new(seed)
  pitch = 1 + rng.below(4)
  var shape = Shape { start: at(11, 2), axis: :horizontal, pitch, swings: [1 + rng.below(4)] }
  if pitch <= 2 { shape.swings.push(-1 - rng.below(2)) }
  var design = random_mixer(edit rng).with_gap(pitch - 1).folded(shape).with_gap(rng.below(4))
  set_targets(edit design, edit rng)

  // The area is no larger than the zigzag.
  path = design.zigzags[0].path
  (xs, ys) = (path.map(cell => cell.x).sorted(), path.map(cell => cell.y).sorted())
  area = Area { from: at(xs[0], ys[0]), to: at(xs[xs.size - 1], ys[ys.size - 1]) }
  reached = miss(shown_goals(improve(design, area) catch _ { design }))

  straight = design.unfolded()
  expect reached <= miss(shown_goals(straight))
  var next: Shape? = shape
  while next is some(shorter) {
    expect reached <= miss(shown_goals(straight.folded(shorter)))
    next = shortened(shorter)
  }
}

test "it meets every target, though the next length is closer before rounding" {
  var design = Slide(gap: 2)
  draw(edit design, [at(2, 4), at(50, 44), at(2, 4)], 400)
  draw(edit design, [at(4, 34), at(34, 34)], 400)
  draw(edit design, [at(34, 4), at(34, 44), at(50, 44)], 100)
  draw(edit design, [at(18, 4), at(20, 6)], 50)
  draw(edit design, [at(2, 34), at(4, 36)], 50)
  draw(edit design, [at(2, 44), at(4, 46)], 20)
  design.set_well(at(18, 44), inlet(25.7, 100))
  design.set_well(at(2, 44), inlet(25.8, 0))
  design.set_well(at(4, 36), outlet(12.8))
  design.set_well(at(4, 46), outlet(95.3))
  design.set_well(at(20, 6), outlet(46.2))
  expect outlet_blends(improve(design, Area { from: at(0, 0), to: at(60, 49) }))
    == [12.8, 95.3, 46.2]
}

test "it finds a good length that lies between bad ones" {
  var design = Slide(gap: 2)
  draw(edit design, [at(2, 4), at(50, 44), at(2, 4)], 400)
  draw(edit design, [at(2, 24), at(50, 24)], 400)
  draw(edit design, [at(2, 24), at(2, 14), at(4, 16)], 20)
  draw(edit design, [at(2, 34), at(4, 36)], 20)
  draw(edit design, [at(2, 44), at(50, 44)], 20)
  draw(edit design, [at(18, 24), at(20, 26)], 50)
  draw(edit design, [at(34, 34), at(18, 44)], 50)
  design.set_well(at(50, 34), inlet(18.6, 100))
  design.set_well(at(2, 14), inlet(17.7, 0))
  targets: List<Percent> = [97.9, 10.9, 96.4]
  for index, cell in [at(4, 16), at(4, 36), at(20, 26)] {
    design.set_well(cell, outlet(targets[index]))
  }

  improved = improve(design, Area { from: at(0, 0), to: at(60, 49) })

  // The least that any one zigzag leaves, which was found by trying them all.
  expect squared_errors(improved, targets) == 964_659
}

test "an outlet that's dry doesn't stop the others from being helped" {
  var design = tee(25)
  design.set_well(at(60, 0), outlet(70))
  improved = improve(design, sample_arm)
  expect outlet_blends(improved) == [25, none] and not is_on_target(Flow.of(improved))
}

test "a new target shortens a zigzag, or takes it away" {
  var design = improve(tee(25), sample_arm)
  design.set_well(at(40, 16), outlet(40))
  design = improve(design, everywhere)
  expect design.zigzags.map(zigzag => zigzag.shape.added_links()) == [18]
  design.set_well(at(40, 16), outlet(50))
  expect improve(design, everywhere) == tee(50)
}

test "so it does after the gap has grown, where no new zigzag would fit" {
  (tenths, added) = each((500, 0), (450, 8))
  tooth = Shape { start: at(10, 10), axis: :horizontal, pitch: 2, swings: [-8] }
  design = tee(Tenths.units(tenths)).folded(tooth).with_gap(3)
  improved = improve(design, Area { from: at(10, 2), to: at(12, 10) })
  expect improved.links.size == tee().links.size + added and is_on_target(Flow.of(improved))
}

test "a tooth isn't let out onto a well that's inside it" {
  // A depth of 3 would meet the target. Two narrow teeth beside the well come next closest.
  var design =
    tee(46.2).folded(Shape { start: at(10, 10), axis: :horizontal, pitch: 6, swings: [-8] })
  design.set_well(at(13, 7), outlet())
  expect outlet_blends(improve(design, Area { from: at(10, 2), to: at(16, 10) })) == [47.4]
}

test "a shape that was written by hand isn't taken for longer than it is" {
  // These three teeth make one. The target needs a depth of 7, and the area allows 5.
  shape = Shape { start: at(10, 10), axis: :horizontal, pitch: 1, swings: [-4, -4, -4] }
  expect outlet_blends(improve(tee(41.9).folded(shape), Area { from: at(10, 5), to: at(13, 10) }))
    == [43.9]
}

test "a zigzag that's partly outside the area is left alone" {
  var design = improve(tee(25), sample_arm)
  design.set_well(at(40, 16), outlet(50))
  balanced = improve(design, Area { from: at(0, 5), to: at(29, 40) })
  expect outlet_blends(balanced) == [50] and balanced.zigzags[0].shape == design.zigzags[0].shape
}

test "it says why it can't help" {
  expect improve(tee(), sample_arm) fails :no_target
  expect improve(tee(75), sample_arm) fails :no_gain
  expect improve(tee(25), Area { from: at(0, 0), to: at(9, 9) }) fails :no_room
  var dry = tee()
  dry.set_well(at(60, 0), outlet(25))
  expect improve(dry, everywhere) fails :no_flow
}

test "it finds what trying every length finds, even past an inlet that's pushed back" {
  var design = tee(Tenths.units(each(0, 20, 130, 333, 480, 700, 950, 985)))
  design.set_well(at(0, 22), inlet(each(20, 4, 1.5), 0))

  // With this many scraps of channel, the lengths are sampled.
  for scrap in 0..each(0, max_channels_to_try_every_length) {
    (x, y) = (50 + 2 * (scrap % 50), scrap / 50)
    draw(edit design, [at(x, y), at(x + 1, y)])
  }

  improved = improve(design, sample_arm) catch :no_gain { design }
  expect miss(shown_goals(improved)) == least_miss_with_one_more(design, sample_arm)
}

test "folding changes nothing outside the area" (strokes: List<Stroke>, target: Percent) {
  set_time_limit(120s)
  var design = scribble(strokes.first_items(4), scale: 8)
  draw(edit design, [at(0, 0), at(24, 40), at(0, 40)])
  design.set_well(at(0, 0), inlet(20, 100))
  design.set_well(at(0, 40), inlet(20, 0))
  design.set_well(at(24, 24), outlet(target))
  for area in [Area { from: at(3, 0), to: at(30, 45) }, Area { from: at(9, 0), to: at(26, 42) }] {
    improved = improve(design, area) catch _ { continue }
    for link in design.links.keys() + improved.links.keys() {
      is_inside = area.has(link.first) and area.has(link.second)
      expect is_inside or improved.links.get(link) == design.links.get(link)
    }

    expect improved.wells == design.wells
    design = improved
  }
}

test "z leaves alone a zigzag that f made longer, even after the gap has changed" {
  tooth = Shape { start: at(70, 25), axis: :horizontal, pitch: 2, swings: [-5] }
  design = long_tee(water: 18, target: 54.9).folded(tooth)
  area = Area { from: at(70, 0), to: at(74, 49) }
  expect outlet_blends(improve(design, area)) == [54.9]
  mixed = with_outlet_mixed(design, area).with_gap(each(0, 1))
  expect mixed.zigzags.size == 1 and mixed.links.size > design.links.size
  expect improve(mixed, outlet_arm) fails :no_gain
}

test "channels that have no well never stop z, f or s, or change what they do" (seed: u64) {
  set_time_limit(120s)
  var rng = random.new(seed)
  plain = long_tee(target: 45)
  design = with_bare_channels(plain, edit rng)
  expect improve(design, spare_area) fails :no_gain | :no_room

  area = Area { from: at(50, 9), to: spare_area.to }
  expect outlet_blends(improve(design, area)) == outlet_blends(improve(plain, area))
  added = with_outlet_mixed(design, area).links.size - design.links.size
  expect added == with_outlet_mixed(plain, area).links.size - plain.links.size
  for index, channel in Network(design).channels {
    if spare_area.has(channel.path[0]) {
      expect to_mix.mix_channel(design, spare_area, index) fails :still
    }
  }

  expect slowing.slow_to_mix(design).wells == slowing.slow_to_mix(plain).wells
}
