// The editor: a slide, a cursor and a pen. This module knows nothing about keys or the screen.
import ./flow { Flow }
import ./folding
import ./grid { Area, Cell, Direction, Link, links_along, path_through }
import ./network { Network }
import ./readout { millimeters }
import ./slide { Refusal, Sample, Slide, Well, Width }
import ./zigzag { Gap }

pub type Message = notice(Text) | warning(Text)

// A stroke lasts from the pen's first mark until it's lifted, and is undone as a whole.
pub type Pen = up | down | in_stroke

// While an area is being marked, the cursor is its other corner.
pub type Mark = unmarked | from_corner(Cell) | marked(Area)

// A slide, with the flow that was worked out for it.
pub type Version { pub readonly design: Slide, pub readonly flow: Flow }
  claim identical(@flow, Flow(Network(@design), @design.sample))

fn version_of(take design: Slide) -> Frozen<Version> {
  Frozen.of(Version { flow: Flow(Network(design), design.sample), design })
}

pub type App {
  pub readonly current: Frozen<Version>,
  past: List<Frozen<Slide>> = [],
  undone: List<Frozen<Slide>> = [],
  pub readonly cursor: Cell = Cell { x: 2, y: 2 },
  pub readonly pen: Pen = :up,
  pub pen_width: Width = 100,
  pub readonly mark: Mark = :unmarked,
  pub message: Message? = none,
}

pub fn App.new(take design: Slide) -> App { App { current: version_of(design) } }

// Makes this the current slide, as a step that can be undone.
fn App.commit(edit self, take design: Slide) {
  if design == @current.design { return }
  @past.push(Frozen.of(@current.design))
  @undone.clear()
  @current = version_of(design)
  if @pen is :in_stroke { @pen = :down }
}

// Applies an edit, or says why it was refused.
fn App.change(edit self, apply: fn(edit Slide) fails Refusal) {
  var design = @current.design
  apply(edit design) catch refusal {
    @message = :warning(refusal.message)
    return
  }

  @commit(design)
}

pub fn App.undo(edit self) {
  @pen = :up
  earlier = @past.pop() else return
  @undone.push(Frozen.of(@current.design))
  @current = version_of(earlier)
}

pub fn App.redo(edit self) {
  @pen = :up
  later = @undone.pop() else return
  @past.push(Frozen.of(@current.design))
  @current = version_of(later)
}

pub fn App.toggle_pen(edit self) {
  @pen = if @pen is :up { :down } else { :up }
}

pub fn App.jump_to(edit self, cell: Cell) {
  @pen = :up
  @cursor = cell
}

// Goes through the wells from left to right, and then starts again.
pub fn App.jump_to_next_well(edit self) {
  cells = @current.design.wells.keys().sorted()
  next = cells.first_where(cell => cell > @cursor) else cells.first()
  if next is some(cell) { @jump_to(cell) }
}

// Moves the cursor, as far as the edge, and draws if the pen is down. If any of that line is
// refused, the cursor stays where it is.
pub fn App.move(edit self, direction: Direction, cells: Size) {
  var end = @cursor
  for _ in 0..cells { end = end.step(direction) else break }
  if @pen is :up { return @jump_to(end) }

  var design = @current.design
  design.etch(links_along(path_through([@cursor, end])), @pen_width) catch refusal {
    @message = :warning(refusal.message)
    return
  }

  @cursor = end
  if design == @current.design { return }
  if @pen is :in_stroke { @current = version_of(design) } else { @commit(design) }
  @pen = :in_stroke
}

// Erases one thing at the cursor: a well, or else a zigzag's folds, or else the cell's links.
pub fn App.erase_cell(edit self) {
  cell = @cursor
  if @current.design.wells.has(cell) {
    @change((edit design) => design.remove_well(cell))
  } else if @current.design.zigzag_at(cell) is some(index) {
    @change((edit design) => design.unfold(index))
    @message = :notice("Unfolded the zigzag.")
  } else {
    @change((edit design) => design.erase(cell.links()))
  }
}

// Applies an edit to the links of the channel under the cursor. A junction selects none.
fn App.change_channel(edit self, apply: fn(edit Slide, [Link])) {
  network = @current.flow.network
  index = network.channel_at(@cursor) else {
    @message = :warning("Put the cursor on one channel first.")
    return
  }

  links = links_along(network.channels[index].path)
  @change((edit design) => apply(edit design, links))
}

pub fn App.erase_channel(edit self) {
  @change_channel((edit design, links) => design.erase_channel(links))
}

pub fn App.apply_pen_width(edit self) {
  width = @pen_width
  @change_channel((edit design, links) => design.set_width(links, width))
}

pub fn App.set_well(edit self, well: Well) {
  cell = @cursor
  @change((edit design) => design.set_well(cell, well))
}

pub fn App.set_gap(edit self, gap: Gap) {
  @change((edit design) => design = (copy design).with_gap(gap))
}

pub fn App.set_sample(edit self, sample: Sample) {
  @change((edit design) => design.sample = sample)
}

pub fn App.marked_area(self) -> Area? {
  match @mark {
    :unmarked => none
    :from_corner(corner) => Area { from: corner, to: @cursor }
    :marked(area) => area
  }
}

pub fn App.mark_corner(edit self) {
  @pen = :up
  @mark = match @mark {
    :from_corner(corner) => :marked(Area { from: corner, to: @cursor })
    :unmarked | :marked(_) => :from_corner(@cursor)
  }
}

pub fn App.cancel(edit self) {
  @pen = :up
  @mark = :unmarked
}

// Changes one or two zigzags in the marked area, as one step, or says why it can't.
pub fn App.fold(edit self) {
  area = @marked_area() else {
    @message = :warning("Mark an area first: press m at two opposite corners.")
    return
  }

  @mark = :marked(area)
  improved = folding.improve(@current.design, area) catch reason {
    @message = if reason is :on_target { :notice(reason.message) } else { :warning(reason.message) }
    return
  }

  added = improved.links.size - @current.design.links.size
  @commit(improved)
  change = if added < 0 { "Let out" } else { "Folded in" }
  outcome = if folding.is_on_target(@current.flow) {
    "Every target is met."
  } else {
    "Press z again to try to get closer."
  }

  @message = :notice("{change} {millimeters(added.abs())} mm. {outcome}")
}
