// Chooses the zigzag that brings the outlets closest to their targets.
part pairs, to_mix

import cores
import ./flow { Flow, is_visible, work_to_solve }
import ./grid { Area, Cell, Link }
import ./mixing { Strength, strength_of }
import ./network { Network, Traced, link_mixing_length, link_resistance }
import ./room { Site, Stretch }
import ./slide { Percent, Slide, Width }
import ./zigzag { Shape }

pub table NoFold | message: Str {
  no_target      | "No outlet has a target blend."
  no_flow        | "Nothing flows to an outlet that has a target."
  on_target      | "Every outlet is already on target."
  no_room        | "No channel in the marked area has room for a zigzag."
  no_gain        | "No zigzag in the marked area would bring the blends closer."
}

// An outlet that has a target. It has no blend if nothing flows there.
data Goal { target: Strength, blend: Strength? }

fn goals(flow: Flow) -> List<Goal> {
  var found = List<Goal>()
  for index, node in flow.network.nodes {
    if node.well is some(:outlet(outlet)) and outlet.target is some(target) {
      found.push(Goal { target: strength_of(target), blend: flow.liquid_at(index)?.strength })
    }
  }

  found
}

// Rounds the blend as the screen does.
fn Goal.rounded(self) -> Goal {
  Goal { ..self, blend: @blend.map(blend => strength_of(mixing.shown(blend))) }
}

fn shown_goals(design: Slide) -> List<Goal> {
  goals(Flow.without_spreads(Network(design))).map(goal => goal.rounded())
}

// A dry outlet counts as the largest error that there can be.
spec fn squared_error(goal: Goal) -> Int {
  blend = goal.blend else return 1_000_000_000 * 1_000_000_000
  (blend - goal.target) * (blend - goal.target)
}

fn miss(outlets: [Goal]) -> i128 {
  claim result == outlets.sum(goal => squared_error(goal))

  outlets.sum(goal => {
    error = i128(if goal.blend is some(blend) { blend - goal.target } else { strength_of(100) })
    error * error
  })
}

pub fn is_on_target(flow: Flow) -> Bool { miss(goals(flow).map(goal => goal.rounded())) == 0 }

// Blends and spreads depend on a zigzag only through these sums, so it needn't be drawn to be
// tried.
fn lengthen(edit network: Network, stretch: Stretch, steps: Int) {
  edit channel = network.channels[stretch.channel]
  channel.resistance += F64(2 * steps) * link_resistance(stretch.width)
  channel.mixing_length += F64(2 * steps) * link_mixing_length(stretch.width)
}

fn goals_with(network: Network, site: Site, steps: Int) -> List<Goal> {
  var longer = network
  lengthen(edit longer, site.stretch, steps)
  goals(Flow.without_spreads(longer))
}

// Lengths are compared by the blends on the screen, and if those are as close, by the exact ones.
// With several outlets, the closest before rounding needn't be the closest after it.
type Cost = (i128, i128)

fn cost_of(outlets: [Goal]) -> Cost { (miss(outlets.map(goal => goal.rounded())), miss(outlets)) }

const samples_per_round = 8

// Returns the least cost that it finds from `low` to `high`, and the first number with that cost.
//
// A blend stays flat while an inlet is pushed back, so bisection could go the wrong way. This
// samples the range, and looks closer around both the first and the last of the best samples.
fn minimize(low: Int, high: Int, cost: fn(Int) -> Cost) -> (Cost, Int) {
  stride = max((high - low).ceil_div(samples_per_round), 1)
  var samples = List<(Cost, Int)>()
  for at in low..high by stride { samples.push((cost(at), at)) }
  samples.push((cost(high), high))

  var best = samples.min() else panic("there's a sample")
  if stride == 1 { return best }
  ties = samples.filter(sample => sample.0 == best.0)
  if ties.size == samples.size { return best }
  for center in Set.of([ties[0].1, ties[ties.size - 1].1]) {
    best = min(best, minimize(max(center - stride, low), min(center + stride, high), cost))
  }

  best
}

// Sampling can overlook a narrow dip, so it's kept for networks where every length would take long.
const max_channels_to_try_every_length = 200

// Returns the least cost of a zigzag on this site, and its steps, which are 0 if none helps.
fn best_length(network: Network, site: Site) -> (Cost, Int) {
  if network.channels.size > max_channels_to_try_every_length {
    return minimize(0, site.max_steps(), steps => cost_of(goals_with(network, site, steps)))
  }

  List
      .filled_by(site.max_steps() + 1, steps => (cost_of(goals_with(network, site, steps)), steps))
      .min()
    else panic("0 steps are always tried")
}

// A change to a slide: a zigzag is unfolded, or one is folded, or both.
data Plan { unfolds: Size? = none, folds: Shape?, shown_miss: i128, total_links: Int }

fn best_plan(traced: Traced, site: Site) -> Plan {
  ((shown_miss, _), steps) = best_length(traced.network, site)
  folds = if steps == 0 { none } else { site.shape(steps) }
  Plan { folds, shown_miss, total_links: traced.design.links.size + 2 * steps }
}

fn plans_to_add(traced: Traced, area: Area) -> List<Plan> {
  cores.map(room.sites(traced, area), site => best_plan(traced, site))
}

// Returns the indexes of the zigzags that are wholly inside the area.
fn zigzags_inside(design: Slide, area: Area) -> List<Size> {
  var inside = List<Size>()
  for index, zigzag in design.zigzags {
    if area.has_all(zigzag.path) { inside.push(index) }
  }

  inside
}

// Returns the indexes of the zigzags that may be changed to approach the targets.
fn changeable_zigzags(design: Slide, area: Area) -> List<Size> {
  zigzags_inside(design, area).filter(index => not design.zigzags[index].shape.is_for_mixing)
}

// For a zigzag that was unfolded from `base`, returns the sites to fold it afresh, and those to let
// it out where it stood. Once the gap has changed, there may be no room to fold it afresh.
fn sites_to_refold(base: Traced, area: Area, shape: Shape) -> (List<Site>, List<Site>) {
  afresh = room.sites(base, area).filter(site => site.stretch.passes_through(shape.start))
  in_place = room.stretches(base)
    .filter(stretch => stretch.passes_through(shape.start))
    .map(stretch => Site { stretch, largest: copy shape })
  (afresh, in_place)
}

// Returns plans to take a zigzag away, to fold it afresh, and to let it out where it stands.
fn plans_to_change(design: Slide, area: Area, index: Size) -> List<Plan> {
  var straight = copy design
  straight.unfold(index)
  base = Traced(straight)
  (shown_miss, _) = cost_of(goals(Flow.without_spreads(base.network)))
  removal = Plan { folds: none, shown_miss, total_links: base.design.links.size }
  (afresh, in_place) = sites_to_refold(base, area, design.zigzags[index].shape)
  refolded = afresh.map(site => best_plan(base, site))
  let_out =
    in_place.map(site => best_plan(base, site)).filter(plan => plan.can_be_drawn_on(base.design))
  ([removal] + refolded + let_out).map(plan => Plan { ..plan, unfolds: index })
}

// Something may have been put inside a wide tooth, in the way of a shallower one. And a shape
// that was written by hand, with two teeth in a row on one side, is shorter than it was tried as.
fn Plan.can_be_drawn_on(self, design: Slide) -> Bool {
  shape = @folds else return true
  drawn = design.folded(shape) catch _ { return false }
  drawn.links.size == @total_links
}

fn Plan.applied_to(self, take design: Slide) -> Slide {
  if @unfolds is some(index) { design.unfold(index) }
  shape = @folds else return design
  design.folded(shape) catch _ { panic("a site has room for its zigzags") }
}

// Whether each link that's partly or wholly outside the area is in the other slide, just as wide.
fn keeps_outside(design: Slide, other: Slide, area: Area) -> Bool {
  design.links.all((link, width) => {
    (area.has(link.first) and area.has(link.second)) or other.links.get(link) == width
  })
}

// Returns the slide with the one change that helps most: a new zigzag in the area, or a new length
// for one that's wholly inside it. Of changes that help equally, it picks the shortest channels.
// If no change helps alone, it looks for two that help together.
pub fn improve(design: Slide, area: Area) -> Slide {
  claim if succeeds { miss(shown_goals(result)) < miss(shown_goals(design)) }
  claim if succeeds {
    every link: Link {
      (area.has(link.first) and area.has(link.second))
        or result.links.get(link) == design.links.get(link)
    }
  }

  claim if succeeds {
    identical(result.wells, design.wells)
      and result.well_diameter == design.well_diameter
      and result.gap == design.gap
  }

  claim if succeeds {
    every zigzag in design.zigzags { not zigzag.shape.is_for_mixing or result.zigzags.has(zigzag) }
  }

  before = shown_goals(design)
  if before.is_empty() { fail NoFold.no_target }
  if before.all(goal => goal.blend is none) { fail NoFold.no_flow }
  if miss(before) == 0 { fail NoFold.on_target }

  // A `parallel` loop would keep to one core, since this runs inside the screen's event.
  changes =
    cores.map(changeable_zigzags(design, area), index => plans_to_change(design, area, index))
  traced = Traced(design)
  options = changes.flat_map(plans => plans) + plans_to_add(traced, area)
  best = options.min_by(plan => (plan.shown_miss, plan.total_links)) else fail NoFold.no_room
  var improved = best.applied_to(design)
  if miss(shown_goals(improved)) >= miss(before) {
    improved = with_best_pair(traced, area) else fail NoFold.no_gain
  }

  if miss(shown_goals(improved)) >= miss(before) { fail NoFold.no_gain }
  if not (keeps_outside(design, improved, area) and keeps_outside(improved, design, area)) {
    panic("a site is inside the area")
  }

  if design.zigzags.any(zigzag => zigzag.shape.is_for_mixing and not improved.zigzags.has(zigzag)) {
    panic("a zigzag that's for mixing is never unfolded")
  }

  improved
}
