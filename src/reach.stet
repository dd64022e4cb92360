// Finds a well whose hole would open something that the figures take to be sealed off from it.
import ./grid { Cell, Link }
import ./hole { Hole }
import ./slide { Slide }

// No etched link that lies wholly in the hole's cells leads out of this group.
spec fn is_sealed(design: Slide, hole: Hole, group: Set<Cell>) -> Bool {
  every link, _ in design.links {
    if hole.takes_up(link.first) and hole.takes_up(link.second) {
      group.has(link.first) == group.has(link.second)
    }
  }
}

// No such group has the well's own cell and leaves this one out, so those links join the two.
spec fn is_joined(design: Slide, hole: Hole, cell: Cell) -> Bool {
  every group: Set<Cell> {
    if group.has(hole.center) and is_sealed(design, hole, group) { group.has(cell) }
  }
}

spec fn is_etched(design: Slide, cell: Cell) -> Bool {
  any link, _ in design.links { link.first == cell or link.second == cell }
}

spec fn reaches_channel(design: Slide, hole: Hole) -> Bool {
  any cell: Cell {
    hole.takes_up(cell) and is_etched(design, cell) and not is_joined(design, hole, cell)
  }
}

// Another well's center is less than a diameter away.
spec fn reaches_well(design: Slide, hole: Hole) -> Bool {
  any other, _ in design.wells {
    (across, down) = (500 * (other.x - hole.center.x), 500 * (other.y - hole.center.y))
    other != hole.center and across * across + down * down < 4 * hole.radius * hole.radius
  }
}

spec fn overreaches(design: Slide, well: Cell) -> Bool {
  reaches_channel(design, design.hole_at(well)) or reaches_well(design, design.hole_at(well))
}

// Returns the etched links that lie wholly in these cells, each of them twice.
fn links_within(design: Slide, cells: [Cell]) -> List<Link> {
  claim every link: Link {
    result.has(link)
      == (design.links.has(link) and cells.has(link.first) and cells.has(link.second))
  }

  cells
    .flat_map(cell => cell.links())
    .filter(link => design.links.has(link) and cells.has(link.first) and cells.has(link.second))
}

spec fn stay_within(links: [Link], group: Set<Cell>) -> Bool {
  every link in links { group.has(link.first) == group.has(link.second) }
}

// Returns the cells that these links join to `start`, including that one.
fn joined_by(links: [Link], start: Cell) -> Set<Cell> {
  claim result.has(start) and stay_within(links, result)
  claim every group: Set<Cell> {
    if group.has(start) and stay_within(links, group) {
      every cell in result { group.has(cell) }
    }
  }

  var joined = Set.of([start])
  while links.first_where(link => joined.has(link.first) != joined.has(link.second)) is some(link) {
    joined.extend([link.first, link.second])
  }

  joined
}

fn opens_another_channel(design: Slide, hole: Hole) -> Bool {
  claim result == reaches_channel(design, hole)

  cells = hole.cells()
  inside = links_within(design, cells)
  joined = joined_by(inside, hole.center)
  prove is_sealed(design, hole, joined)
  prove every cell: Cell { joined.has(cell) == is_joined(design, hole, cell) }
  prove every cell: Cell {
    cell.links().any(link => design.links.has(link)) == is_etched(design, cell)
  }

  cells.any(cell => not joined.has(cell) and cell.links().any(link => design.links.has(link)))
}

fn overlaps_another_well(design: Slide, well: Cell) -> Bool {
  claim result == reaches_well(design, design.hole_at(well))

  hole = design.hole_at(well)

  // Any well that's close enough is in a cell that a hole of twice the size would take up.
  near = Hole { ..hole, radius: 2 * hole.radius }.cells()
  near.any(
    cell => cell != hole.center and design.wells.has(cell) and hole.overlaps(design.hole_at(cell))
  )
}

// Of the wells that reach another channel or well, returns the topmost, and of those the leftmost.
pub fn first_overreaching_well(design: Slide) -> Cell? {
  claim if result is some(well) { design.wells.has(well) and overreaches(design, well) }
  claim every other, _ in design.wells {
    if overreaches(design, other) {
      result is some(well) and (well.y, well.x) <= (other.y, other.x)
    }
  }

  design.wells.keys().sorted_by(cell => (cell.y, cell.x)).first_where(cell => {
    overlaps_another_well(design, cell) or opens_another_channel(design, design.hole_at(cell))
  })
}
