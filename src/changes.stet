// The changes to a zigzag that `z` and `f` choose among. Each is first tried on a network, which is
// quick, and only those that look best are drawn on the slide.
import ./grid { Area, Link }
import ./network { Network, Traced, link_mixing_length, link_resistance }
import ./room
import ./slide { Slide, Width }
import ./zigzag { Shape }

// A zigzag that can be given any length, from none up to `largest`.
pub data Lever {
  largest: Shape,
  width: Width,
  unfolds: Size? = none,  // the zigzag that it takes the place of
  // Its channel in the network that it's to be tried on, and the steps that it has there already.
  channel: Size,
  steps_now: Int = 0,
}

// With 0 steps, there's no zigzag.
pub data Change { lever: Frozen<Lever>, steps: Int }

// Returns a change for each length, at the index of its steps.
pub fn Lever.changes(self) -> List<Change> {
  lever = Frozen.of(self)
  List.filled_by(lever.largest.steps() + 1, steps => Change { lever, steps })
}

pub fn Change.added_steps(self) -> Int { @steps - @lever.steps_now }

// Blends and spreads depend on a zigzag only through these sums, so it needn't be drawn to be
// tried.
pub fn tried_on(take network: Network, changes: [Change]) -> Network {
  for change in changes {
    links = F64(2 * change.added_steps())
    edit channel = network.channels[change.lever.channel]
    channel.resistance += links * link_resistance(change.lever.width)
    channel.mixing_length += links * link_mixing_length(change.lever.width)
  }

  network
}

pub spec fn has_same_wells_and_gap(design: Slide, other: Slide) -> Bool {
  identical(design.wells, other.wells)
    and design.well_diameter == other.well_diameter
    and design.gap == other.gap
}

// Returns none if something is in the way, such as a well inside a tooth that's let out.
pub fn Change.drawn_on(self, take design: Slide) -> Slide? {
  claim if result is some(changed) { has_same_wells_and_gap(changed, old design) }

  if @lever.unfolds is some(index) { design.unfold(index) }
  if @steps == 0 { return design }
  design.folded(@lever.largest.cut_to(@steps)) catch _ { none }
}

// Returns a lever for each new zigzag that there's room for.
pub fn levers_to_add(traced: Traced, area: Area) -> List<Lever> {
  room.sites(traced, area).map(site => {
    Lever { largest: site.largest, width: site.stretch.width, channel: site.stretch.channel }
  })
}

// Returns the indexes of the zigzags that are wholly inside the area.
pub fn zigzags_inside(design: Slide, area: Area) -> List<Size> {
  var inside = List<Size>()
  for index, zigzag in design.zigzags {
    if area.has_all(zigzag.path) { inside.push(index) }
  }

  inside
}

// A slide with one zigzag made straight, which gives the levers to change that zigzag. They can be
// made for trying on the slide either with it or without it.
pub type Unfolding { pub readonly straight: Traced, index: Size, shape: Shape, width: Width }

pub fn Unfolding.new(design: Slide, index: Size) -> Unfolding {
  zigzag = design.zigzags[index]
  var straight = copy design
  straight.unfold(index)
  width = design.links[zigzag.bends[0]]
  Unfolding { straight: Traced(straight), index, shape: zigzag.shape, width }
}

// Unfolding can renumber the loops that have no node, so the channel is looked up afresh.
fn Unfolding.lever(self, largest: Shape, to_try_on: Traced) -> Lever {
  channel = to_try_on.network.channel_at(@shape.start) else panic("a zigzag is on one channel")
  steps_now = (to_try_on.design.links.size - @straight.design.links.size) / 2
  Lever { largest, width: @width, unfolds: @index, channel, steps_now }
}

pub fn Unfolding.removal(self, to_try_on: Traced) -> Change {
  Change { lever: Frozen.of(@lever(@shape, to_try_on)), steps: 0 }
}

// Once the gap has changed, there may be no room to fold it afresh.
pub fn Unfolding.levers_to_refold(self, area: Area, to_try_on: Traced) -> List<Lever> {
  room.sites(@straight, area)
    .filter(site => site.stretch.passes_through(@shape.start))
    .map(site => @lever(site.largest, to_try_on))
}

// This shortens it where it stood. There's no such lever if the channel's width changes just where
// the zigzag starts, as it can in a file that was written by hand.
pub fn Unfolding.levers_to_let_out(self, to_try_on: Traced) -> List<Lever> {
  is_on_a_stretch = room.stretches(@straight).any(stretch => stretch.passes_through(@shape.start))
  if is_on_a_stretch { [@lever(@shape, to_try_on)] } else { [] }
}

pub spec fn is_same_outside(design: Slide, other: Slide, area: Area) -> Bool {
  every link: Link {
    (area.has(link.first) and area.has(link.second))
      or design.links.get(link) == other.links.get(link)
  }
}

// Whether each link that's partly or wholly outside the area is in the other slide, just as wide.
fn keeps_outside(design: Slide, other: Slide, area: Area) -> Bool {
  design.links.all((link, width) => {
    (area.has(link.first) and area.has(link.second)) or other.links.get(link) == width
  })
}

// Panics if a fold has changed anything outside its area.
pub fn check_area(folded: Slide, design: Slide, area: Area) {
  claim is_same_outside(folded, design, area)

  if not (keeps_outside(design, folded, area) and keeps_outside(folded, design, area)) {
    panic("a site is inside the area")
  }
}
