// Chooses the zigzag that brings the outlets closest to their targets.
part pairs

import cores
import ./changes {
  Change, Lever, Unfolding, check_area, has_same_wells_and_gap, is_same_outside, levers_to_add,
  tried_on, zigzags_inside,
}
import ./flow { Flow, work_to_solve }
import ./grid { Area, Cell }
import ./mixing { Strength, strength_of }
import ./network { Network, Traced }
import ./slide { Slide }

pub table NoFold | message: Str {
  no_target      | "No outlet has a target blend."
  no_flow        | "Nothing flows to an outlet that has a target."
  on_target      | "Every outlet is already on target."
  no_room        | "No channel in the marked area has room for a zigzag."
  no_gain        | "No zigzag in the marked area would bring the blends closer."
}

// An outlet that has a target. It has no blend if nothing flows there.
data Goal { target: Strength, blend: Strength? }

fn goals(flow: Flow) -> List<Goal> {
  var found = List<Goal>()
  for index, node in flow.network.nodes {
    if node.well is some(:outlet(outlet)) and outlet.target is some(target) {
      found.push(Goal { target: strength_of(target), blend: flow.liquid_at(index)?.strength })
    }
  }

  found
}

// Rounds the blend as the screen does.
fn Goal.rounded(self) -> Goal {
  Goal { ..self, blend: @blend.map(blend => strength_of(mixing.shown(blend))) }
}

fn shown_goals(design: Slide) -> List<Goal> {
  goals(Flow.without_spreads(Network(design))).map(goal => goal.rounded())
}

// A dry outlet counts as the largest error that there can be.
spec fn squared_error(goal: Goal) -> Int {
  blend = goal.blend else return 1_000_000_000 * 1_000_000_000
  (blend - goal.target) * (blend - goal.target)
}

fn miss(outlets: [Goal]) -> i128 {
  claim result == outlets.sum(goal => squared_error(goal))

  outlets.sum(goal => {
    error = i128(if goal.blend is some(blend) { blend - goal.target } else { strength_of(100) })
    error * error
  })
}

pub fn is_on_target(flow: Flow) -> Bool { miss(goals(flow).map(goal => goal.rounded())) == 0 }

fn goals_after(changes: [Change], network: Network) -> List<Goal> {
  goals(Flow.without_spreads(tried_on(network, changes)))
}

// Lengths are compared by the blends on the screen, and if those are as close, by the exact ones.
// With several outlets, the closest before rounding needn't be the closest after it.
type Cost = (i128, i128)

fn cost_of(outlets: [Goal]) -> Cost { (miss(outlets.map(goal => goal.rounded())), miss(outlets)) }

const samples_per_round = 8

// Returns the least cost that it finds from `low` to `high`, and the first number with that cost.
//
// A blend stays flat while an inlet is pushed back, so bisection could go the wrong way. This
// samples the range, and looks closer around both the first and the last of the best samples.
fn minimize(low: Int, high: Int, cost: fn(Int) -> Cost) -> (Cost, Int) {
  stride = max((high - low).ceil_div(samples_per_round), 1)
  var samples = List<(Cost, Int)>()
  for at in low..high by stride { samples.push((cost(at), at)) }
  samples.push((cost(high), high))

  var best = samples.min() else panic("there's a sample")
  if stride == 1 { return best }
  ties = samples.filter(sample => sample.0 == best.0)
  if ties.size == samples.size { return best }
  for center in Set.of([ties[0].1, ties[ties.size - 1].1]) {
    best = min(best, minimize(max(center - stride, low), min(center + stride, high), cost))
  }

  best
}

// Sampling can overlook a narrow dip, so it's kept for networks where every length would take long.
const max_channels_to_try_every_length = 200

// A change that's been tried, and what it would leave.
data Trial { change: Change, shown_miss: i128, total_links: Int }

// Of changes that differ only in length, from the shortest up, returns the one that costs least.
fn best_of(changes: [Change], traced: Traced) -> Trial {
  network = traced.network
  ((shown_miss, _), best) = if network.channels.size > max_channels_to_try_every_length {
    minimize(0, changes.size - 1, at => cost_of(goals_after([changes[at]], network)))
  } else {
    List.filled_by(changes.size, at => (cost_of(goals_after([changes[at]], network)), at)).min()
      else panic("there's a change to try")
  }

  change = changes[best]
  Trial { change, shown_miss, total_links: traced.design.links.size + 2 * change.added_steps() }
}

// Something may have been put inside a wide tooth, in the way of a shallower one. And a shape
// that was written by hand, with two teeth in a row on one side, is shorter than it was tried as.
fn Trial.can_be_drawn_on(self, design: Slide) -> Bool {
  @change.steps == 0 or @change.drawn_on(design)?.links.size == @total_links
}

// Tries taking a zigzag away, folding it afresh, and letting it out where it stands.
fn trials_to_change(design: Slide, area: Area, index: Size) -> List<Trial> {
  unfolding = Unfolding(design, index)
  straight = unfolding.straight
  removal = best_of([unfolding.removal(straight)], straight)
  refolded =
    unfolding.levers_to_refold(area, straight).map(lever => best_of(lever.changes(), straight))
  let_out = unfolding.levers_to_let_out(straight).map(lever => best_of(lever.changes(), straight))
  [removal] + refolded + let_out.filter(trial => trial.can_be_drawn_on(design))
}

// Returns the indexes of the zigzags that may be changed to approach the targets.
fn changeable_zigzags(design: Slide, area: Area) -> List<Size> {
  zigzags_inside(design, area).filter(index => not design.zigzags[index].shape.is_for_mixing)
}

// Returns the best length for each zigzag that could be changed, and then for each new one.
fn trials_in(traced: Traced, area: Area) -> List<Trial> {
  // A `parallel` loop would keep to one core, since this runs inside the screen's event.
  design = traced.design
  changed =
    cores.map(changeable_zigzags(design, area), index => trials_to_change(design, area, index))
  added = cores.map(levers_to_add(traced, area), lever => best_of(lever.changes(), traced))
  changed.flat_map(trials => trials) + added
}

// Returns the slide with the one change that helps most: a new zigzag in the area, or a new length
// for one that's wholly inside it. Of changes that help equally, it picks the shortest channels.
// If no change helps alone, it looks for two that help together.
pub fn improve(design: Slide, area: Area) -> Slide {
  claim if succeeds { miss(shown_goals(result)) < miss(shown_goals(design)) }
  claim if succeeds { is_same_outside(result, design, area) }
  claim if succeeds { has_same_wells_and_gap(result, design) }
  claim if succeeds {
    every zigzag in design.zigzags { not zigzag.shape.is_for_mixing or result.zigzags.has(zigzag) }
  }

  before = shown_goals(design)
  if before.is_empty() { fail NoFold.no_target }
  if before.all(goal => goal.blend is none) { fail NoFold.no_flow }
  if miss(before) == 0 { fail NoFold.on_target }

  traced = Traced(design)
  best = trials_in(traced, area).min_by(trial => (trial.shown_miss, trial.total_links))
    else fail NoFold.no_room
  var improved = best.change.drawn_on(design) else panic("a site has room for its zigzags")
  if miss(shown_goals(improved)) >= miss(before) {
    improved = with_best_pair(traced, area) else fail NoFold.no_gain
  }

  if miss(shown_goals(improved)) >= miss(before) { fail NoFold.no_gain }
  check_area(improved, design, area)
  if design.zigzags.any(zigzag => zigzag.shape.is_for_mixing and not improved.zigzags.has(zigzag)) {
    panic("a zigzag that's for mixing is never unfolded")
  }

  improved
}
