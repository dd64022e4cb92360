// Finds a well whose hole would open something that the figures take to be sealed off from it.
import ./grid { Cell, Link }
import ./hole { Hole }
import ./slide { Slide }

// Returns the etched links that lie wholly in these cells, each of them twice.
fn links_within(design: Slide, cells: [Cell]) -> List<Link> {
  cells
    .flat_map(cell => cell.links())
    .filter(link => design.links.has(link) and cells.has(link.first) and cells.has(link.second))
}

// Returns the cells that these links join to `start`, including that one.
fn joined_by(links: [Link], start: Cell) -> Set<Cell> {
  var joined = Set.of([start])
  while links.first_where(link => joined.has(link.first) != joined.has(link.second)) is some(link) {
    joined.extend([link.first, link.second])
  }

  joined
}

fn opens_another_channel(design: Slide, hole: Hole) -> Bool {
  cells = hole.cells()
  joined = joined_by(links_within(design, cells), hole.center)
  cells.any(cell => not joined.has(cell) and cell.links().any(link => design.links.has(link)))
}

fn overlaps_another_well(design: Slide, hole: Hole) -> Bool {
  // Any well that's close enough is in a cell that a hole of twice the size would take up.
  near = Hole { ..hole, radius: 2 * hole.radius }.cells()
  near.any(
    cell => cell != hole.center and design.wells.has(cell) and hole.overlaps(design.hole_at(cell))
  )
}

// Of the wells that reach another channel or well, returns the topmost, and of those the leftmost.
pub fn first_overreaching_well(design: Slide) -> Cell? {
  design.wells.keys().sorted_by(cell => (cell.y, cell.x)).first_where(cell => {
    hole = design.hole_at(cell)
    overlaps_another_well(design, hole) or opens_another_channel(design, hole)
  })
}
