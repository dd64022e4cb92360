// Looks for two changes that help together, where none helps alone.
//
// There are too many pairs to draw them all. So pairs are first tried as resistances, which shows
// which first changes are worth drawing. The second change is then chosen with the first one drawn,
// since that may take room from it or make room for it.
part of folding

const max_channels_to_try_pairs = 200

// The work that each stage of the search may do, in units of a few nanoseconds. It's estimated and
// not timed, so that the same slide and area always give the same result.
const work_limit = 150_000_000

// How many zigzags may be changed, how many changes are tried on a slide, and how many first
// changes are drawn. On a small slide, that's all of them.
data Budget { zigzags: Size, changes: Size, drawings: Size }

fn Budget.new(traced: Traced, area: Area) -> Budget {
  design = traced.design
  changes = (2 * work_limit / work_to_solve(traced.network)).isqrt()

  // Each drawing seeks room once for new zigzags, and once for each zigzag that may be changed.
  // The estimate is far too high for a wide gap, which leaves few cells free.
  work_to_seek_room = 150 * design.links.size + 2 * area.size() * (2 * design.gap + 1).pow(2)
  searches = max(work_limit / work_to_seek_room, 16)

  // The first change may add a zigzag.
  zigzags = min(changeable_zigzags(design, area).size + 1, searches / 4)
  Budget { zigzags, changes, drawings: min(searches / (zigzags + 1), changes / 2) }
}

// Tells one zigzag from another. A zigzag that's there already may have two levers.
type Place = folded(Size) | bare(Cell)

fn place_of(change: Change) -> Place {
  if change.lever.unfolds is some(index) {
    :folded(index)
  } else {
    :bare(change.lever.largest.start)
  }
}

fn levers_to_change(traced: Traced, area: Area, index: Size) -> List<Lever> {
  unfolding = Unfolding(traced.design, index)
  afresh = unfolding.levers_to_refold(area, traced)

  // Usually it would be folded afresh just where it stands, and then one lever is enough.
  is_same = afresh.any(lever => {
    1 <= lever.steps_now <= lever.largest.steps()
      and lever.largest.cut_to(lever.steps_now) == traced.design.zigzags[index].shape
  })

  if is_same { afresh } else { afresh + unfolding.levers_to_let_out(traced) }
}

// If there are too many zigzags, the newest are taken.
fn levers_in(traced: Traced, area: Area, budget: Budget) -> List<Lever> {
  inside = changeable_zigzags(traced.design, area)
  inside.last_items(budget.zigzags).flat_map(index => levers_to_change(traced, area, index))
    + levers_to_add(traced, area)
}

// The extremes come first, since a blend may not move at all short of them. Then come changes of
// 1, 2, 4… steps, then of 3, 6, 12…, and so on, so that the first few cover every scale.
fn rank_of(change: Change) -> (Int, Int) {
  size = change.added_steps().abs()
  is_extreme = change.steps == 0 or change.steps == change.lever.largest.steps()
  (if is_extreme { 0 } else { size >> size.trailing_zeros() }, -size)
}

fn changes_to_try(traced: Traced, area: Area, budget: Budget) -> List<Change> {
  var changes = levers_in(traced, area, budget).flat_map(lever => lever.changes())
  changes.retain(change => change.added_steps() != 0)
  changes.sort_by(rank_of)
  changes.truncate(budget.changes)
  changes
}

// Returns the miss on the screen after these changes, and the steps that they add.
fn outcome_of(changes: [Change], network: Network) -> (i128, Int) {
  (cost_of(goals_after(changes, network)).0, changes.sum(change => change.added_steps()))
}

// Returns the changes' indexes in the order to draw them. The best pairs' changes come first, but
// only one for each zigzag, since if a pair has no room then others like it seldom have.
fn most_promising_first(changes: [Change], network: Network) -> List<Size> {
  (miss_now, _) = outcome_of([], network)
  var helpful = List<((i128, Int), Size, Size)>()
  for later, second in changes {
    for earlier, first in changes[..later] {
      if place_of(first) == place_of(second) { continue }
      outcome = outcome_of([first, second], network)
      if outcome.0 < miss_now { helpful.push((outcome, earlier, later)) }
    }
  }

  var best = Map<Place, Size>()
  for (_, earlier, later) in helpful.sorted() {
    for index in [earlier, later] { _ = best.get_or_insert(place_of(changes[index]), index) }
  }

  var order = best.values()
  for index in 0..changes.size { order.push_unique(index) }
  order
}

fn with_best_change(take design: Slide, area: Area, budget: Budget) -> Slide? {
  claim if result is some(changed) { has_same_wells_and_gap(changed, old design) }

  traced = Traced(design)
  changes = changes_to_try(traced, area, budget)
  best = try changes.min_by(change => outcome_of([change], traced.network))
  best.drawn_on(traced.design)
}

// Returns the slide with the best two changes that it finds, which may be no closer than it is now.
fn with_best_pair(traced: Traced, area: Area) -> Slide? {
  claim if result is some(changed) { has_same_wells_and_gap(changed, traced.design) }

  network = traced.network
  if network.channels.size > max_channels_to_try_pairs { return none }
  budget = Budget(traced, area)
  changes = changes_to_try(traced, area, budget)
  order = most_promising_first(changes, network)
  slides = order.first_items(budget.drawings).filter_map(index => {
    with_best_change(try changes[index].drawn_on(copy traced.design), area, budget)
  })

  try slides.min_by(slide => (miss(shown_goals(slide)), slide.links.size))
}
