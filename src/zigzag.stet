// The geometry of a zigzag, which takes the place of a straight stretch of channel.
//
//          ┌───┐   ┌───┐
//     ─────┘ · │ · │ · └─────     The dots are the baseline, which it replaces. The straight
//     lead     └───┘     lead     leads carry the channel out of the gap around it.
import ./grid { Area, Cell, Link, cell_at, columns, links_along, path_through, rows, run_along }
import ./hole { Hole }

// A number of empty cells.
pub type Gap = Int where 0 <= it < rows

pub type Axis = horizontal | vertical

// Returns the cell that's `along` further on the axis and `aside` off it.
pub fn Axis.offset(self, origin: Cell, along: Int, aside: Int) -> Cell? {
  match self {
    :horizontal => cell_at(origin.x + along, origin.y + aside)
    :vertical => cell_at(origin.x + aside, origin.y + along)
  }
}

// Returns the cells of a straight line that has this many links, or none if it leaves the slide.
fn Axis.line(self, origin: Cell, links: Size) -> List<Cell>? {
  claim if result is some(cells) {
    cells.size == links + 1 and every along, cell in cells { @offset(origin, along, 0) == cell }
  }

  var cells = List<Cell>()
  for along in 0..links + 1 { cells.push(try @offset(origin, along, 0)) }
  cells
}

pub type Pitch = Int where 1 <= it < columns
pub type Swing = Int where -columns < it < columns

// Each tooth is `pitch` links wide, and its swing is how far it stands off the baseline.
pub data Shape {
  start: Cell,
  axis: Axis,
  pitch: Pitch,
  swings: List<Swing>,
  is_for_mixing: Bool = false,  // then folding toward the targets leaves it alone
}

pub fn Shape.added_links(self) -> Int { 2 * @swings.sum(swing => swing.abs()) }

// Making one tooth one cell deeper is a step, which adds two links.
pub fn Shape.steps(self) -> Int { @added_links() / 2 }

// Returns a zigzag of this size that fits inside the shape, which has to be on the slide. Its teeth
// are few and deep, to leave room for other zigzags.
pub fn Shape.cut_to(self, steps: Int) -> Shape {
  require 1 <= steps <= @steps()

  var swings = List<Swing>(), left = steps, skipped = 0
  for swing in @swings {
    if left == 0 { break }
    if swing == 0 and swings.is_empty() {
      skipped += @pitch
      continue
    }

    depth = min(swing.abs(), left)
    swings.push(swing.sign() * depth)
    left -= depth
  }

  start = @axis.offset(@start, skipped, 0) else panic("the shape is on the slide")
  Shape { ..self, start, swings }
}

// How far a cell is from a shape's start along its axis, and how far off that axis.
spec fn Shape.along(self, cell: Cell) -> Int {
  if @axis is :horizontal { cell.x - @start.x } else { cell.y - @start.y }
}

spec fn Shape.aside(self, cell: Cell) -> Int {
  if @axis is :horizontal { cell.y - @start.y } else { cell.x - @start.x }
}

spec fn Shape.length(self) -> Int { @swings.size * @pitch }

// The path goes from one end of the baseline to the other, and never past them, where the leads
// are.
spec fn Shape.is_spanned_by(self, path: [Cell]) -> Bool {
  path.first() == @start
    and (path.last() is some(end) and @along(end) == @length() and @aside(end) == 0)
    and every cell in path { 0 <= @along(cell) <= @length() }
}

// A lead goes straight on from either end, for just long enough to leave the gap.
spec fn Shape.has_lead(self, link: Link, gap: Int) -> Bool {
  along = @along(link.first)
  @aside(link.first) == 0
    and @aside(link.second) == 0
    and (-(gap + 1) <= along < 0 or @length() <= along <= @length() + gap)
}

pub type Zigzag {
  pub readonly shape: Shape,
  pub readonly path: List<Cell>,
  // This is kept clear like the path, so that the zigzag can always be unfolded.
  pub readonly baseline: List<Cell>,
  // The links along `path`, and those of the straight channel on each side of it.
  pub readonly bends: List<Link>,
  pub readonly leads: List<Link>,
}
  claim @shape.is_spanned_by(@path) and @shape.is_spanned_by(@baseline)
  claim every cell in @baseline { @shape.aside(cell) == 0 }
  claim run_along(@bends, @path)

pub spec fn has_true_leads(zigzag: Zigzag, gap: Int) -> Bool {
  every link: Link { zigzag.leads.has(link) == zigzag.shape.has_lead(link, gap) }
}

// Of the links on a shape's axis, a line along it has just those that start between its ends.
proof fn links_of_line(shape: Shape, cells: [Cell], links: [Link], from: Int) {
  require run_along(links, cells)
  require every at, cell in cells { shape.along(cell) == from + at and shape.aside(cell) == 0 }
  claim every link: Link {
    links.has(link)
      == (shape.aside(link.first) == 0
        and shape.aside(link.second) == 0
        and from <= shape.along(link.first) < from + links.size)
  }

  prove every link: Link {
    at = shape.along(link.first) - from
    if shape.aside(link.first) == 0 and shape.aside(link.second) == 0 and 0 <= at < links.size {
      links[at] == link
    }
  }
}

// Returns none if any of it would be off the slide.
pub fn lay_out(shape: Shape, gap: Gap) -> Zigzag? {
  claim if result is some(zigzag) { zigzag.shape == shape and has_true_leads(zigzag, gap) }

  Shape { start, axis, pitch, swings, .. } = shape
  baseline = try axis.line(start, swings.size * pitch)
  end = baseline[baseline.size - 1]
  entry = try axis.line(try axis.offset(start, -(gap + 1), 0), gap + 1)
  exit = try axis.line(end, gap + 1)

  // This is the band across the slide from one end to the other.
  spec band = match axis {
    :horizontal => Area { from: Cell { ..start, y: 0 }, to: Cell { ..end, y: rows - 1 } }
    :vertical => Area { from: Cell { ..start, x: 0 }, to: Cell { ..end, x: columns - 1 } }
  }

  var corners: List<Cell> = [start]
  for tooth, swing in swings {
    invariant corners.first() == start and band.has_all(corners)

    corners.push(try axis.offset(start, tooth * pitch, swing))
    corners.push(try axis.offset(start, (tooth + 1) * pitch, swing))
  }

  corners.push(end)
  path = path_through(corners)

  (lead_in, lead_out) = (links_along(entry), links_along(exit))
  proof links_of_line(shape, entry, lead_in, -(gap + 1))
  proof links_of_line(shape, exit, lead_out, shape.length())
  Zigzag { shape, path, baseline, bends: links_along(path), leads: lead_in + lead_out }
}

pub fn Zigzag.owns(self, link: Link) -> Bool { @bends.has(link) or @leads.has(link) }

// There are at least `gap` whole columns or whole rows between the two cells.
spec fn are_apart(a: Cell, b: Cell, gap: Int) -> Bool {
  a.x + gap < b.x or b.x + gap < a.x or a.y + gap < b.y or b.y + gap < a.y
}

pub spec fn keeps_gap(zigzag: Zigzag, other: Cell, gap: Int) -> Bool {
  every cell in zigzag.path { are_apart(cell, other, gap) }
}

// The cell wouldn't be in the gap whether the zigzag was folded or straight.
pub spec fn leaves_room(zigzag: Zigzag, other: Cell, gap: Int) -> Bool {
  keeps_gap(zigzag, other, gap) and every cell in zigzag.baseline { are_apart(cell, other, gap) }
}

// Whether a cell is on the zigzag, or in the gap around it.
pub fn Zigzag.reserves(self, other: Cell, gap: Gap) -> Bool {
  claim result == not leaves_room(self, other, gap)

  @path.any(cell => cell.distance(other) <= gap)
    or @baseline.any(cell => cell.distance(other) <= gap)
}

pub spec fn leaves_room_for_hole(zigzag: Zigzag, hole: Hole, gap: Int) -> Bool {
  every cell: Cell { not hole.takes_up(cell) or leaves_room(zigzag, cell, gap) }
}

// Whether a hole takes up any cell that the zigzag reserves.
pub fn Zigzag.is_crowded_by(self, hole: Hole, gap: Gap) -> Bool {
  claim result == not leaves_room_for_hole(self, hole, gap)

  @path.any(cell => hole.comes_within(gap, cell))
    or @baseline.any(cell => hole.comes_within(gap, cell))
}
