// The editor: a slide, a cursor and a pen. This module knows nothing about keys or the screen.
import ./folding
import ./grid { Area, Cell, Direction, Link, links_along, path_through }
import ./readout { millimeters, node_names, spread_text }
import ./slide { Diameter, Refusal, Sample, Slide, Well, Width }
import ./slowing
import ./to_mix
import ./version { Version, version_of }
import ./zigzag { Gap }

pub type Message = notice(Text) | warning(Text)

// A stroke lasts from the pen's first mark until it's lifted, and is undone as a whole.
pub type Pen = up | down | in_stroke

// While an area is being marked, the cursor is its other corner.
pub type Mark = unmarked | from_corner(Cell) | marked(Area)

pub type App {
  pub readonly current: Frozen<Version>,
  past: List<Frozen<Slide>> = [],
  undone: List<Frozen<Slide>> = [],
  pub readonly cursor: Cell = Cell { x: 2, y: 2 },
  pub readonly pen: Pen = :up,
  pub pen_width: Width = 100,
  pub readonly mark: Mark = :unmarked,
  pub message: Message? = none,
}

pub fn App.new(take design: Slide) -> App { App { current: version_of(design) } }

// Makes this the current slide, as a step that can be undone.
fn App.commit(edit self, take design: Slide) {
  if design == @current.design { return }
  @past.push(Frozen.of(@current.design))
  @undone.clear()
  @current = version_of(design)
  if @pen is :in_stroke { @pen = :down }
}

// Returns the current slide with an edit applied, or says why that was refused.
fn App.edited(edit self, apply: fn(edit Slide) fails Refusal) -> Slide? {
  var design = @current.design
  apply(edit design) catch refusal {
    @message = :warning(refusal.message)
    return none
  }

  design
}

// Applies an edit as a step that can be undone, unless it's refused.
fn App.change(edit self, apply: fn(edit Slide) fails Refusal) {
  if @edited(apply) is some(design) { @commit(design) }
}

pub fn App.undo(edit self) {
  @pen = :up
  earlier = @past.pop() else return
  @undone.push(Frozen.of(@current.design))
  @current = version_of(earlier)
}

pub fn App.redo(edit self) {
  @pen = :up
  later = @undone.pop() else return
  @past.push(Frozen.of(@current.design))
  @current = version_of(later)
}

pub fn App.toggle_pen(edit self) {
  @pen = if @pen is :up { :down } else { :up }
}

pub fn App.jump_to(edit self, cell: Cell) {
  @pen = :up
  @cursor = cell
}

// Goes through the wells from left to right, and then starts again.
pub fn App.jump_to_next_well(edit self) {
  cells = @current.design.wells.keys().sorted()
  next = cells.first_where(cell => cell > @cursor) else cells.first()
  if next is some(cell) { @jump_to(cell) }
}

// Moves the cursor, as far as the edge, and draws if the pen is down. If any of that line is
// refused, the cursor stays where it is.
pub fn App.move(edit self, direction: Direction, cells: Size) {
  var end = @cursor
  for _ in 0..cells { end = end.step(direction) else break }
  if @pen is :up { return @jump_to(end) }

  (links, width) = (links_along(path_through([@cursor, end])), @pen_width)
  design = @edited((edit draft) => draft.etch(links, width)) else return
  @cursor = end
  if design == @current.design { return }
  if @pen is :in_stroke { @current = version_of(design) } else { @commit(design) }
  @pen = :in_stroke
}

// Erases one thing at the cursor: a well, or else a zigzag's folds, or else the cell's links.
pub fn App.erase_cell(edit self) {
  cell = @cursor
  if @current.design.wells.has(cell) {
    @change((edit design) => design.remove_well(cell))
  } else if @current.design.zigzag_at(cell) is some(index) {
    @change((edit design) => design.unfold(index))
    @message = :notice("Unfolded the zigzag.")
  } else {
    @change((edit design) => design.erase(cell.links()))
  }
}

// Returns the channel under the cursor, or asks for one. A junction selects none.
fn App.need_channel(edit self) -> Size? {
  index = @current.flow.network.channel_at(@cursor)
  if index is none { @message = :warning("Put the cursor on one channel first.") }
  index
}

// Applies an edit to the links of the channel under the cursor.
fn App.change_channel(edit self, apply: fn(edit Slide, [Link])) {
  index = @need_channel() else return
  links = links_along(@current.flow.network.channels[index].path)
  @change((edit design) => apply(edit design, links))
}

pub fn App.erase_channel(edit self) {
  @change_channel((edit design, links) => design.erase_channel(links))
}

pub fn App.apply_pen_width(edit self) {
  width = @pen_width
  @change_channel((edit design, links) => design.set_width(links, width))
}

pub fn App.set_well(edit self, well: Well) {
  cell = @cursor
  @change((edit design) => design.set_well(cell, well))
}

pub fn App.set_well_diameter(edit self, diameter: Diameter) {
  claim identical(@current.flow, (old @current).flow)

  @change((edit design) => design.set_well_diameter(diameter))
}

pub fn App.set_gap(edit self, gap: Gap) {
  @change((edit design) => design = (copy design).with_gap(gap))
}

pub fn App.set_sample(edit self, sample: Sample) {
  claim @current.design.links == (old @current).design.links
  claim @current.design.wells == (old @current).design.wells

  @change((edit design) => design.sample = sample)
}

pub fn App.marked_area(self) -> Area? {
  match @mark {
    :unmarked => none
    :from_corner(corner) => Area { from: corner, to: @cursor }
    :marked(area) => area
  }
}

pub fn App.mark_corner(edit self) {
  @pen = :up
  @mark = match @mark {
    :from_corner(corner) => :marked(Area { from: corner, to: @cursor })
    :unmarked | :marked(_) => :from_corner(@cursor)
  }
}

pub fn App.cancel(edit self) {
  @pen = :up
  @mark = :unmarked
}

// Returns the marked area, and stops marking it, or asks for one.
fn App.need_area(edit self) -> Area? {
  area = @marked_area() else {
    @message = :warning("Mark an area first: press m at two opposite corners.")
    return none
  }

  @mark = :marked(area)
  area
}

// Changes one or two zigzags in the marked area, as one step, or says why it can't.
pub fn App.fold(edit self) {
  area = @need_area() else return
  improved = folding.improve(@current.design, area) catch reason {
    @message = if reason is :on_target { :notice(reason.message) } else { :warning(reason.message) }
    return
  }

  added = improved.links.size - @current.design.links.size
  @commit(improved)
  change = if added < 0 { "Let out" } else { "Folded in" }
  outcome = if folding.is_on_target(@current.flow) {
    "Every target is met."
  } else {
    "Press z again to try to get closer."
  }

  @message = :notice("{change} {millimeters(added.abs())} mm. {outcome}")
}

// Whether the sample has a diffusivity. If not, it asks for one.
fn App.need_diffusivity(edit self) -> Bool {
  is_known = @current.design.sample.diffusivity is not none
  if not is_known {
    @message = :warning("First press d, and give the sample's diffusivity.")
  }

  is_known
}

// Lengthens the channel under the cursor so that it mixes, or says why it can't.
pub fn App.fold_to_mix(edit self) {
  if not @need_diffusivity() { return }
  area = @need_area() else return
  channel = @need_channel() else return
  mixed = to_mix.mix_channel(@current.design, area, channel) catch reason {
    is_fine = reason is :within_limit
    @message = if is_fine { :notice(reason.message) } else { :warning(reason.message) }
    return
  }

  added = millimeters(mixed.links.size - @current.design.links.size)
  @commit(mixed)
  spread = @current.flow.spread_after(channel) else panic("a fold stops no flow")
  outcome = if spread <= @current.design.sample.max_spread { "within" } else { "still over" }
  @message =
    :notice("Folded in {added} mm. The spread is {spread_text(spread)}, {outcome} the limit.")
}

// Lowers the pressures so that nothing is unmixed, or says why it can't.
pub fn App.slow_to_mix(edit self) {
  if not @need_diffusivity() { return }
  slowed = slowing.slow_to_mix(@current.design) catch reason {
    network = @current.flow.network
    @message = match reason {
      :all_mixed => :notice("Nothing is unmixed.")
      :stays_unmixed(node) => {
        cell = network.nodes[node].cell
        place = "{node_names(network)[node]} at {cell.x},{cell.y}"
        :warning("Found no pressure that mixes and keeps every blend. {place} is unmixed.")
      }
    }

    return
  }

  highest = slowed.highest_pressure() else panic("an inlet was slowed")
  @commit(slowed)
  @message = :notice("Slowed to {highest} mbar at the highest inlet. Nothing is unmixed.")
}
