import random
import ./example
import ./fixtures { Stroke, at, draw, inlet, long_tee, outlet, pushed_back, scribble, tee }
import ./fold_fixtures {
  has_backflow, is_on_its_channel, outlet_arm, spare_area, with_bare_channels, with_outlet_mixed,
}
import ./fold_model { one_change_away, shortened, with_one_added }
import ./grid { links_along, path_through }
import ./slide_file
import ./slide { Percent, Tenths }
import ./slowing
import ./to_mix
import ./zigzag { Shape }

const sample_arm = Area { from: at(0, 0), to: at(29, 15) }
const everywhere = Area { from: at(0, 0), to: at(149, 49) }

fn blends(design: Slide) -> List<Percent?> {
  shown_goals(design).map(goal => goal.blend.map(mixing.shown))
}

test "a quarter of sample needs an arm three times as long" {
  design = improve(tee(25), each(sample_arm, everywhere))
  expect blends(design) == [25] and design.links.size == tee().links.size + 72
  expect improve(design, everywhere) fails :on_target
}

test "so it does at any width" {
  var plain = tee(25)
  plain.set_width(plain.links.keys(), each(10, 50, 250, 400))
  design = improve(plain, sample_arm)
  expect blends(design) == [25] and design.links.size == plain.links.size + 72
  expect design.links.all((_, width) => width == plain.links.values()[0])
}

test "a zigzag is tried at the width of its own stretch, and does what the trial said" {
  // The sample's arm changes its width halfway along.
  var design = tee(25)
  design.set_width(links_along(path_through([at(0, 10), at(15, 10)])), each(30, 300))
  traced = Traced(design)
  levers = levers_to_add(traced, everywhere)
  expect levers.count(lever => lever.largest.start.y == 10 and lever.largest.axis is :horizontal)
    == 2
  for lever in levers {
    for steps in [1, lever.largest.steps()] {
      tried = goals_after([lever.changes()[steps]], traced.network)[0].blend else panic("it flows")
      drawn =
        goals(Flow.of(design.folded(lever.largest.cut_to(steps))))[0].blend else panic("it flows")
      expect (tried - drawn).abs() < 1000  // That's a thousandth of the last digit.
    }
  }
}

// This is worked out from the blends as they're shown, and doesn't use `miss`.
fn squared_errors(design: Slide, targets: [Percent]) -> Int {
  var total = 0
  for index, blend in blends(design) {
    total += ((blend else panic("it flows")) - targets[index]).units.pow(2)
  }

  total
}

test "if targets pull different ways, it takes the least sum of squared errors" {
  // A longer arm lowers the blend at all three outlets. Errors that weren't squared would settle
  // on the two that agree.
  var design = tee(20)
  draw(edit design, [at(35, 12), at(35, 20)])
  design.set_well(at(35, 12), outlet(20))
  design.set_well(at(35, 20), outlet(44))
  expect blends(improve(design, sample_arm))
    .all(blend => blend is some(shown) and (shown - 28).abs() <= 0.2)
}

test "with two outlets, no other zigzag in the area would come closer" {
  targets: List<Percent> = [each(30, 50, 62), each(35, 68)]
  var design = example.two_blends()
  design.set_well(at(3, 6), outlet(targets[0]))
  design.set_well(at(35, 6), outlet(targets[1]))
  errors = ([design] + with_one_added(design, ring)).map(other => squared_errors(other, targets))
  expect squared_errors(improve(design, ring), targets) == errors.min()
}

fn least_miss_with_one_more(design: Slide, area: Area) -> i128 {
  ([design] + with_one_added(design, area)).map(other => miss(shown_goals(other))).min()
    else panic("the slide itself is one of them")
}

// Returns the example with other widths, pressures and targets. Its inlets are moved off the ring,
// so that a zigzag changes both blends.
fn random_mixer(edit rng: random.Rng) -> Slide {
  var design = example.two_blends()
  for (from, to, concentration) in [(at(19, 2), at(19, 0), 100), (at(19, 10), at(19, 12), 0)] {
    design.remove_well(from)
    draw(edit design, [from, to], 10 + rng.below(40))
    design.set_well(to, inlet(20, Tenths.units(10 * concentration)))
  }

  for x in [7, 31] { draw(edit design, [at(x, 5), at(x, 6)], 20 + rng.below(80)) }
  set_targets(edit design, edit rng)
  design
}

// Gives each outlet of a `random_mixer` a target within 10 points of its blend.
fn set_targets(edit design: Slide, edit rng: random.Rng) {
  for index, blend in blends(design) {
    target = (blend else panic("it flows")).units + rng.below(201) - 100
    design.set_well(at([3, 35][index], 6), outlet(Tenths.units(target.clamp(0, 1000))))
  }
}

const ring = Area { from: at(8, 0), to: at(30, 13) }

test "whatever the targets, no other zigzag would come closer" (seed: u64) {
  var rng = random.new(seed)
  design = random_mixer(edit rng)
  improved = improve(design, ring) catch _ { design }
  (reached, least) = (miss(shown_goals(improved)), least_miss_with_one_more(design, ring))
  if least < miss(shown_goals(design)) {
    expect reached == least and improved.zigzags.size == 1
  } else {
    expect improved == design or (reached < least and improved.zigzags.size == 2)
  }
}

test "whatever the gap has become, letting a zigzag out wouldn't come closer" (seed: u64) {
  var rng = random.new(seed)
  pitch = 1 + rng.below(4)
  var shape = Shape { start: at(11, 2), axis: :horizontal, pitch, swings: [1 + rng.below(4)] }
  if pitch <= 2 { shape.swings.push(-1 - rng.below(2)) }
  var design = random_mixer(edit rng).with_gap(pitch - 1).folded(shape).with_gap(rng.below(4))
  set_targets(edit design, edit rng)

  // The area is no larger than the zigzag.
  path = design.zigzags[0].path
  (xs, ys) = (path.map(cell => cell.x).sorted(), path.map(cell => cell.y).sorted())
  area = Area { from: at(xs[0], ys[0]), to: at(xs[xs.size - 1], ys[ys.size - 1]) }
  reached = miss(shown_goals(improve(design, area) catch _ { design }))

  straight = design.unfolded()
  expect reached <= miss(shown_goals(straight))
  var next: Shape? = shape
  while next is some(shorter) {
    expect reached <= miss(shown_goals(straight.folded(shorter)))
    next = shortened(shorter)
  }
}

test "it meets every target, though the next length is closer before rounding" {
  var design = Slide(gap: 2)
  draw(edit design, [at(2, 4), at(50, 44), at(2, 4)], 400)
  draw(edit design, [at(4, 34), at(34, 34)], 400)
  draw(edit design, [at(34, 4), at(34, 44), at(50, 44)], 100)
  draw(edit design, [at(18, 4), at(20, 6)], 50)
  draw(edit design, [at(2, 34), at(4, 36)], 50)
  draw(edit design, [at(2, 44), at(4, 46)], 20)
  design.set_well(at(18, 44), inlet(25.7, 100))
  design.set_well(at(2, 44), inlet(25.8, 0))
  design.set_well(at(4, 36), outlet(12.8))
  design.set_well(at(4, 46), outlet(95.3))
  design.set_well(at(20, 6), outlet(46.2))
  expect blends(improve(design, Area { from: at(0, 0), to: at(60, 49) })) == [12.8, 95.3, 46.2]
}

test "it finds a good length that lies between bad ones" {
  var design = Slide(gap: 2)
  draw(edit design, [at(2, 4), at(50, 44), at(2, 4)], 400)
  draw(edit design, [at(2, 24), at(50, 24)], 400)
  draw(edit design, [at(2, 24), at(2, 14), at(4, 16)], 20)
  draw(edit design, [at(2, 34), at(4, 36)], 20)
  draw(edit design, [at(2, 44), at(50, 44)], 20)
  draw(edit design, [at(18, 24), at(20, 26)], 50)
  draw(edit design, [at(34, 34), at(18, 44)], 50)
  design.set_well(at(50, 34), inlet(18.6, 100))
  design.set_well(at(2, 14), inlet(17.7, 0))
  targets: List<Percent> = [97.9, 10.9, 96.4]
  for index, cell in [at(4, 16), at(4, 36), at(20, 26)] {
    design.set_well(cell, outlet(targets[index]))
  }

  improved = improve(design, Area { from: at(0, 0), to: at(60, 49) })

  // The least that any one zigzag leaves, which was found by trying them all.
  expect squared_errors(improved, targets) == 964_659
}

test "an outlet that's dry doesn't stop the others from being helped" {
  var design = tee(25)
  design.set_well(at(60, 0), outlet(70))
  improved = improve(design, sample_arm)
  expect blends(improved) == [25, none] and not is_on_target(Flow.of(improved))
}

test "a new target shortens a zigzag, or takes it away" {
  var design = improve(tee(25), sample_arm)
  design.set_well(at(40, 16), outlet(40))
  design = improve(design, everywhere)
  expect design.zigzags.map(zigzag => zigzag.shape.added_links()) == [18]
  design.set_well(at(40, 16), outlet(50))
  expect improve(design, everywhere) == tee(50)
}

test "so it does after the gap has grown, where no new zigzag would fit" {
  (tenths, added) = each((500, 0), (450, 8))
  tooth = Shape { start: at(10, 10), axis: :horizontal, pitch: 2, swings: [-8] }
  design = tee(Tenths.units(tenths)).folded(tooth).with_gap(3)
  improved = improve(design, Area { from: at(10, 2), to: at(12, 10) })
  expect improved.links.size == tee().links.size + added and is_on_target(Flow.of(improved))
}

test "a tooth isn't let out onto a well that's inside it" {
  // A depth of 3 would meet the target. Two narrow teeth beside the well come next closest.
  var design =
    tee(46.2).folded(Shape { start: at(10, 10), axis: :horizontal, pitch: 6, swings: [-8] })
  design.set_well(at(13, 7), outlet())
  expect blends(improve(design, Area { from: at(10, 2), to: at(16, 10) })) == [47.4]
}

test "a shape that was written by hand isn't taken for longer than it is" {
  // These three teeth make one. The target needs a depth of 7, and the area allows 5.
  shape = Shape { start: at(10, 10), axis: :horizontal, pitch: 1, swings: [-4, -4, -4] }
  expect blends(improve(tee(41.9).folded(shape), Area { from: at(10, 5), to: at(13, 10) }))
    == [43.9]
}

test "a zigzag that's partly outside the area is left alone" {
  var design = improve(tee(25), sample_arm)
  design.set_well(at(40, 16), outlet(50))
  balanced = improve(design, Area { from: at(0, 5), to: at(29, 40) })
  expect blends(balanced) == [50] and balanced.zigzags[0].shape == design.zigzags[0].shape
}

test "it says why it can't help" {
  expect improve(tee(), sample_arm) fails :no_target
  expect improve(tee(75), sample_arm) fails :no_gain
  expect improve(tee(25), Area { from: at(0, 0), to: at(9, 9) }) fails :no_room
  var dry = tee()
  dry.set_well(at(60, 0), outlet(25))
  expect improve(dry, everywhere) fails :no_flow
}

test "it finds what trying every length finds, even past an inlet that's pushed back" {
  var design = tee(Tenths.units(each(0, 20, 130, 333, 480, 700, 950, 985)))
  design.set_well(at(0, 22), inlet(each(20, 4, 1.5), 0))

  // With this many scraps of channel, the lengths are sampled.
  for scrap in 0..each(0, max_channels_to_try_every_length) {
    (x, y) = (50 + 2 * (scrap % 50), scrap / 50)
    draw(edit design, [at(x, y), at(x + 1, y)])
  }

  improved = improve(design, sample_arm) catch :no_gain { design }
  expect miss(shown_goals(improved)) == least_miss_with_one_more(design, sample_arm)
}

test "folding changes nothing outside the area" (strokes: List<Stroke>, target: Percent) {
  set_time_limit(120s)
  var design = scribble(strokes.first_items(4), scale: 8)
  draw(edit design, [at(0, 0), at(24, 40), at(0, 40)])
  design.set_well(at(0, 0), inlet(20, 100))
  design.set_well(at(0, 40), inlet(20, 0))
  design.set_well(at(24, 24), outlet(target))
  for area in [Area { from: at(3, 0), to: at(30, 45) }, Area { from: at(9, 0), to: at(26, 42) }] {
    improved = improve(design, area) catch _ { continue }
    for link in design.links.keys() + improved.links.keys() {
      is_inside = area.has(link.first) and area.has(link.second)
      expect is_inside or improved.links.get(link) == design.links.get(link)
    }

    expect improved.wells == design.wells
    design = improved
  }
}

// Presses z until it stops.
fn settled(take design: Slide, area: Area) -> Slide {
  loop {
    design = improve(design, area) catch _ { return design }
  }
}

const both_stretches = Area { from: at(2, 7), to: at(60, 15) }

test "it folds two zigzags at once where it takes both to end a backflow" {
  plain = pushed_back(15)
  expect blends(plain) == [100] and has_backflow(plain)
  first = improve(plain, both_stretches)
  expect first.zigzags.size == 2 and not has_backflow(first)
  last = settled(first, both_stretches)
  expect blends(last) == [74.9] and last.links.size == plain.links.size + 176
}

test "it folds neither where both wouldn't end it" {
  expect improve(pushed_back(9), both_stretches) fails :no_gain
}

test "the two may stand on one stretch, either side of a well" {
  var design = pushed_back(15)
  design.erase(links_along(path_through([at(2, 10), at(32, 10), at(32, 12)])))
  design.remove_well(at(2, 10))
  draw(edit design, [at(2, 12), at(32, 12)])
  design.set_well(at(2, 12), inlet(100, 100))
  design.set_well(at(32, 11), outlet())
  improved = improve(design, both_stretches)
  expect improved.zigzags.size == 2 and not has_backflow(improved)
}

test "a zigzag that does nothing is taken away, to make room for one that helps" {
  // It's on a dead end, and fills the area beside the sample's arm.
  var design = tee(45)
  draw(edit design, [at(0, 4), at(20, 4)])
  design = design.folded(Shape { start: at(10, 4), axis: :horizontal, pitch: 2, swings: [4] })
  improved = improve(design, Area { from: at(10, 4), to: at(12, 10) })
  expect blends(improved) == [45] and improved.zigzags.map(zigzag => zigzag.shape.start.y) == [10]
}

// Rails of sample and of water are joined by a rung for each target, which has an outlet halfway.
fn ladder(spacing: Int, targets: [Percent]) -> Slide {
  var design = Slide()
  for (y, concentration) in [(1, Tenths.units(1000)), (48, Tenths.units(0))] {
    draw(edit design, [at(2, y), at(8 + spacing * (targets.size - 1), y)], 400)
    design.set_well(at(2, y), inlet(100, concentration))
  }

  for index, target in targets {
    x = 8 + spacing * index
    draw(edit design, [at(x, 1), at(x, 48)])
    draw(edit design, [at(x, 24), at(x + 6, 24)])
    design.set_well(at(x + 6, 24), outlet(target))
  }

  design
}

fn settles_near_targets(spacing: Int, targets: [Percent]) {
  for index, blend in blends(settled(ladder(spacing, targets), everywhere)) {
    expect blend is some(shown) and (shown - targets[index]).abs() <= 0.5
  }
}

test "a ladder of five twofold dilutions gets sample to its last outlet" {
  set_time_limit(120s)
  settles_near_targets(28, [50, 25, 12.5, 6.3, 3.1])
}

test "so does a ladder of six" {
  set_time_limit(120s)
  settles_near_targets(23, [64, 32, 16, 8, 4, 2])
}

// Two rungs join a rail of sample to a rail of water, so closely that their zigzags compete for
// room. An inlet is often pushed back, or an outlet starved, and a zigzag changes both blends.
fn random_ladder(edit rng: random.Rng) -> Slide {
  var design = Slide()
  for (y, concentration) in [(1, 100), (13, 0)] {
    for x in [0, 7] {
      draw(edit design, [at(x, y), at(x + 7, y)], 10 + rng.below(90))
    }

    push = Tenths.units(200 + rng.below(200))
    design.set_well(at(0, y), inlet(push, Tenths.units(10 * concentration)))
  }

  for x in [7, 14] {
    for y in [1, 7] {
      draw(edit design, [at(x, y), at(x, y + 6)], 10 + rng.below(90))
    }

    draw(edit design, [at(x, 7), at(x + 2, 7)], 10 + rng.below(40))
    design.set_well(at(x + 2, 7), outlet(50))
  }

  for index, blend in blends(design) {
    target = (blend else panic("it flows")).units + rng.below(201) - 100
    design.set_well(at(9 + 7 * index, 7), outlet(Tenths.units(target.clamp(0, 1000))))
  }

  design
}

test "on a small slide, z doesn't stop while one or two changes would come closer" (seed: u64) {
  set_time_limit(120s)
  var rng = random.new(seed)
  area = Area { from: at(0, rng.below(2)), to: at(15, 13 + rng.below(2)) }
  design = settled(random_ladder(edit rng), area)
  reached = miss(shown_goals(design))
  for first in one_change_away(design, area) {
    for second in [first] + one_change_away(first, area) {
      expect miss(shown_goals(second)) >= reached
    }
  }
}

// Whether two paths have at least `gap` empty cells between them everywhere.
fn are_apart(path: [Cell], other: [Cell], gap: Int) -> Bool {
  path.all(cell => other.all(near => cell.distance(near) > gap))
}

test "each press changes two zigzags at most, inside the area and apart from the rest" (seed: u64) {
  set_time_limit(120s)
  var rng = random.new(seed)
  var design = random_ladder(edit rng).with_gap(rng.below(2))
  area = Area { from: at(rng.below(8), rng.below(5)), to: at(12 + rng.below(4), 9 + rng.below(6)) }
  loop {
    improved = improve(design, area) catch _ { return }
    expect miss(shown_goals(improved)) < miss(shown_goals(design))
    added = improved.zigzags.filter(zigzag => not design.zigzags.has(zigzag))
    removed = design.zigzags.filter(zigzag => not improved.zigzags.has(zigzag))
    expect added.size <= 2 and removed.size <= 2
    expect (added + removed).all(zigzag => area.has_all(zigzag.path))
    expect improved.unfolded() == design.unfolded()
    for index, zigzag in improved.zigzags {
      expect improved.zigzags[..index].all(other => are_apart(zigzag.path, other.path, design.gap))
    }

    // A slide that's read from its file was drawn in another order.
    expect improve(slide_file.decode(slide_file.encode(design)), area) == improved
    design = improved
  }
}

test "z leaves alone a zigzag that f made longer, even after the gap has changed" {
  tooth = Shape { start: at(70, 25), axis: :horizontal, pitch: 2, swings: [-5] }
  design = long_tee(water: 18, target: 54.9).folded(tooth)
  area = Area { from: at(70, 0), to: at(74, 49) }
  expect blends(improve(design, area)) == [54.9]
  mixed = with_outlet_mixed(design, area).with_gap(each(0, 1))
  expect mixed.zigzags.size == 1 and mixed.links.size > design.links.size
  expect improve(mixed, outlet_arm) fails :no_gain
}

test "nor does z take one away as half of a pair" {
  // It's on a dead end, and fills the area beside the sample's arm.
  var design = tee(45)
  draw(edit design, [at(0, 4), at(20, 4)])
  shape = Shape { start: at(10, 4), axis: :horizontal, pitch: 2, swings: [4], is_for_mixing: true }
  last = settled(design.folded(shape), Area { from: at(10, 4), to: at(12, 11) })
  expect last.zigzags[0].shape == shape and blends(last) != [45]
}

test "z tries a change on the channel that it would be drawn on, even a bare loop" (seed: u64) {
  var rng = random.new(seed)
  traced = Traced(with_bare_channels(long_tee(), edit rng))
  levers = levers_in(traced, spare_area, Budget(traced, spare_area))
  expect levers.all(lever => is_on_its_channel(lever, traced))
}

test "channels that have no well never stop z, f or s, or change what they do" (seed: u64) {
  set_time_limit(120s)
  var rng = random.new(seed)
  plain = long_tee(target: 45)
  design = with_bare_channels(plain, edit rng)
  expect improve(design, spare_area) fails :no_gain | :no_room

  area = Area { from: at(50, 9), to: spare_area.to }
  expect blends(improve(design, area)) == blends(improve(plain, area))
  added = with_outlet_mixed(design, area).links.size - design.links.size
  expect added == with_outlet_mixed(plain, area).links.size - plain.links.size
  for index, channel in Network(design).channels {
    if spare_area.has(channel.path[0]) {
      expect to_mix.mix_channel(design, spare_area, index) fails :still
    }
  }

  expect slowing.slow_to_mix(design).wells == slowing.slow_to_mix(plain).wells
}
