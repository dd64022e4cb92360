// The geometry of a zigzag, which takes the place of a straight stretch of channel.
//
//          ┌───┐   ┌───┐
//     ─────┘ · │ · │ · └─────     The dots are the baseline, which it replaces. The straight
//     lead     └───┘     lead     leads carry the channel out of the gap around it.
import ./grid { Cell, Link, cell_at, columns, links_along, path_through, rows }

// A number of empty cells.
pub type Gap = Int where 0 <= it < rows

pub type Axis = horizontal | vertical

// Returns the cell that's `along` further on the axis and `aside` off it.
pub fn Axis.offset(self, origin: Cell, along: Int, aside: Int) -> Cell? {
  match self {
    :horizontal => cell_at(origin.x + along, origin.y + aside)
    :vertical => cell_at(origin.x + aside, origin.y + along)
  }
}

pub type Pitch = Int where 1 <= it < columns
pub type Swing = Int where -columns < it < columns

// Each tooth is `pitch` links wide, and its swing is how far it stands off the baseline.
pub data Shape { start: Cell, axis: Axis, pitch: Pitch, swings: List<Swing> }

pub fn Shape.added_links(self) -> Int { 2 * @swings.sum(swing => swing.abs()) }

pub type Zigzag {
  pub readonly shape: Shape,
  pub readonly path: List<Cell>,
  // This is kept clear like the path, so that the zigzag can always be unfolded.
  pub readonly baseline: List<Cell>,
  // The links along `path`, and those of the straight channel on each side of it.
  pub readonly bends: List<Link>,
  pub readonly leads: List<Link>,
}

// Returns none if any of it would be off the slide.
pub fn lay_out(shape: Shape, gap: Gap) -> Zigzag? {
  Shape { start, axis, pitch, swings } = shape
  end = try axis.offset(start, swings.size * pitch, 0)
  entry = try axis.offset(start, -(gap + 1), 0)
  exit = try axis.offset(end, gap + 1, 0)

  var corners: List<Cell> = [start]
  for tooth, swing in swings {
    corners.push(try axis.offset(start, tooth * pitch, swing))
    corners.push(try axis.offset(start, (tooth + 1) * pitch, swing))
  }

  path = path_through(corners + [end])
  Zigzag {
    shape,
    path,
    baseline: path_through([start, end]),
    bends: links_along(path),
    leads: links_along(path_through([entry, start])) + links_along(path_through([end, exit])),
  }
}

pub fn Zigzag.owns(self, link: Link) -> Bool { @bends.has(link) or @leads.has(link) }

// There are at least `gap` whole columns or whole rows between the two cells.
spec fn are_apart(a: Cell, b: Cell, gap: Int) -> Bool {
  a.x + gap < b.x or b.x + gap < a.x or a.y + gap < b.y or b.y + gap < a.y
}

pub spec fn keeps_gap(zigzag: Zigzag, other: Cell, gap: Int) -> Bool {
  every cell in zigzag.path { are_apart(cell, other, gap) }
}

// Whether a cell is on the zigzag, or in the gap around it.
pub fn Zigzag.reserves(self, other: Cell, gap: Gap) -> Bool {
  claim result or keeps_gap(self, other, gap)

  @path.any(cell => cell.distance(other) <= gap)
    or @baseline.any(cell => cell.distance(other) <= gap)
}
