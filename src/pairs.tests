// These also use the helpers in folding.tests.
import random
import ./fixtures { at, draw, inlet, long_tee, outlet, pushed_back, tee }
import ./fold_fixtures { has_backflow, is_on_its_channel, spare_area, with_bare_channels }
import ./fold_model { one_change_away }
import ./grid { links_along, path_through }
import ./slide { Percent, Tenths }
import ./slide_file
import ./zigzag { Shape }

const both_stretches = Area { from: at(2, 7), to: at(60, 15) }

// Presses z until it stops.
fn settled(take design: Slide, area: Area) -> Slide {
  loop {
    design = improve(design, area) catch _ { return design }
  }
}

// Rails of sample and of water are joined by a rung for each target, which has an outlet halfway.
fn ladder(spacing: Int, targets: [Percent]) -> Slide {
  var design = Slide()
  for (y, concentration) in [(1, Tenths.units(1000)), (48, Tenths.units(0))] {
    draw(edit design, [at(2, y), at(8 + spacing * (targets.size - 1), y)], 400)
    design.set_well(at(2, y), inlet(100, concentration))
  }

  for index, target in targets {
    x = 8 + spacing * index
    draw(edit design, [at(x, 1), at(x, 48)])
    draw(edit design, [at(x, 24), at(x + 6, 24)])
    design.set_well(at(x + 6, 24), outlet(target))
  }

  design
}

fn settles_near_targets(spacing: Int, targets: [Percent]) {
  for index, blend in outlet_blends(settled(ladder(spacing, targets), everywhere)) {
    expect blend is some(shown) and (shown - targets[index]).abs() <= 0.5
  }
}

// Two rungs join a rail of sample to a rail of water, so closely that their zigzags compete for
// room. An inlet is often pushed back, or an outlet starved, and a zigzag changes both blends.
fn random_ladder(edit rng: random.Rng) -> Slide {
  var design = Slide()
  for (y, concentration) in [(1, 100), (13, 0)] {
    for x in [0, 7] {
      draw(edit design, [at(x, y), at(x + 7, y)], 10 + rng.below(90))
    }

    push = Tenths.units(200 + rng.below(200))
    design.set_well(at(0, y), inlet(push, Tenths.units(10 * concentration)))
  }

  for x in [7, 14] {
    for y in [1, 7] {
      draw(edit design, [at(x, y), at(x, y + 6)], 10 + rng.below(90))
    }

    draw(edit design, [at(x, 7), at(x + 2, 7)], 10 + rng.below(40))
    design.set_well(at(x + 2, 7), outlet(50))
  }

  set_targets(edit design, edit rng)
  design
}

// Whether two paths have at least `gap` empty cells between them everywhere.
fn are_apart(path: [Cell], other: [Cell], gap: Int) -> Bool {
  path.all(cell => other.all(near => cell.distance(near) > gap))
}

test "it folds two zigzags at once where it takes both to end a backflow" {
  plain = pushed_back(15)
  expect outlet_blends(plain) == [100] and has_backflow(plain)
  first = improve(plain, both_stretches)
  expect first.zigzags.size == 2 and not has_backflow(first)
  last = settled(first, both_stretches)
  expect outlet_blends(last) == [74.9] and last.links.size == plain.links.size + 176
}

test "it folds neither where both wouldn't end it" {
  expect improve(pushed_back(9), both_stretches) fails :no_gain
}

test "the two may stand on one stretch, either side of a well" {
  var design = pushed_back(15)
  design.erase(links_along(path_through([at(2, 10), at(32, 10), at(32, 12)])))
  design.remove_well(at(2, 10))
  draw(edit design, [at(2, 12), at(32, 12)])
  design.set_well(at(2, 12), inlet(100, 100))
  design.set_well(at(32, 11), outlet())
  improved = improve(design, both_stretches)
  expect improved.zigzags.size == 2 and not has_backflow(improved)
}

test "a zigzag that does nothing is taken away, to make room for one that helps" {
  // It's on a dead end, and fills the area beside the sample's arm.
  var design = tee(45)
  draw(edit design, [at(0, 4), at(20, 4)])
  design = design.folded(Shape { start: at(10, 4), axis: :horizontal, pitch: 2, swings: [4] })
  improved = improve(design, Area { from: at(10, 4), to: at(12, 10) })
  expect outlet_blends(improved) == [45]
    and improved.zigzags.map(zigzag => zigzag.shape.start.y) == [10]
}

test "but not one that f made" {
  // It's on a dead end, and fills the area beside the sample's arm.
  var design = tee(45)
  draw(edit design, [at(0, 4), at(20, 4)])
  shape = Shape { start: at(10, 4), axis: :horizontal, pitch: 2, swings: [4], is_for_mixing: true }
  last = settled(design.folded(shape), Area { from: at(10, 4), to: at(12, 11) })
  expect last.zigzags[0].shape == shape and outlet_blends(last) != [45]
}

test "a ladder of five twofold dilutions gets sample to its last outlet" {
  set_time_limit(120s)
  settles_near_targets(28, [50, 25, 12.5, 6.3, 3.1])
}

test "so does a ladder of six" {
  set_time_limit(120s)
  settles_near_targets(23, [64, 32, 16, 8, 4, 2])
}

test "on a small slide, z doesn't stop while one or two changes would come closer" (seed: u64) {
  set_time_limit(120s)
  var rng = random.new(seed)
  area = Area { from: at(0, rng.below(2)), to: at(15, 13 + rng.below(2)) }
  design = settled(random_ladder(edit rng), area)
  reached = miss(shown_goals(design))
  for first in one_change_away(design, area) {
    for second in [first] + one_change_away(first, area) {
      expect miss(shown_goals(second)) >= reached
    }
  }
}

test "each press changes two zigzags at most, inside the area and apart from the rest" (seed: u64) {
  set_time_limit(120s)
  var rng = random.new(seed)
  var design = random_ladder(edit rng).with_gap(rng.below(2))
  area = Area { from: at(rng.below(8), rng.below(5)), to: at(12 + rng.below(4), 9 + rng.below(6)) }
  loop {
    improved = improve(design, area) catch _ { return }
    expect miss(shown_goals(improved)) < miss(shown_goals(design))
    added = improved.zigzags.filter(zigzag => not design.zigzags.has(zigzag))
    removed = design.zigzags.filter(zigzag => not improved.zigzags.has(zigzag))
    expect added.size <= 2 and removed.size <= 2
    expect (added + removed).all(zigzag => area.has_all(zigzag.path))
    expect improved.unfolded() == design.unfolded()
    for index, zigzag in improved.zigzags {
      expect improved.zigzags[..index].all(other => are_apart(zigzag.path, other.path, design.gap))
    }

    // A slide that's read from its file was drawn in another order.
    expect improve(slide_file.decode(slide_file.encode(design)), area) == improved
    design = improved
  }
}

test "z tries a change on the channel that it would be drawn on, even a bare loop" (seed: u64) {
  var rng = random.new(seed)
  traced = Traced(with_bare_channels(long_tee(), edit rng))
  levers = levers_in(traced, spare_area, Budget(traced, spare_area))
  expect levers.all(lever => is_on_its_channel(lever, traced))
}
