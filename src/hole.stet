// The hole that a well makes in the slide's lid, and the cells that it takes up.
import ./grid { Cell, cell_at, cell_microns }

// A circle around the middle of a cell. The radius is in µm.
pub data Hole { center: Cell, radius: Size }

// Whether a point that's this many µm from a circle's center is strictly inside it.
spec fn is_inside(radius: Int, across: Int, down: Int) -> Bool {
  across * across + down * down < radius * radius
}

proof fn nearer_is_inside(radius: Int, across: Int, down: Int, far_across: Int, far_down: Int) {
  require across.abs() <= far_across.abs() and down.abs() <= far_down.abs()
  claim if is_inside(radius, far_across, far_down) { is_inside(radius, across, down) }
}

// How far it is, in µm, from the middle of a column or a row to the nearest point of another.
spec fn nearest(from: Int, to: Int) -> Int {
  min(max(500 * from + 250, 500 * to), 500 * to + 500) - (500 * from + 250)
}

pub spec fn Hole.takes_up(self, cell: Cell) -> Bool {
  is_inside(@radius, nearest(@center.x, cell.x).abs(), nearest(@center.y, cell.y).abs())
}

// No part of a hole is in a cell that it doesn't take up. The point is in µm from the top left.
pub proof fn stays_in_its_cells(hole: Hole, cell: Cell, x: Int, y: Int) {
  require 500 * cell.x <= x <= 500 * cell.x + 500, 500 * cell.y <= y <= 500 * cell.y + 500
  claim if is_inside(
    hole.radius,
    x - (500 * hole.center.x + 250),
    y - (500 * hole.center.y + 250),
  ) {
    hole.takes_up(cell)
  }

  nearer_is_inside(
    hole.radius,
    nearest(hole.center.x, cell.x).abs(),
    nearest(hole.center.y, cell.y).abs(),
    x - (500 * hole.center.x + 250),
    y - (500 * hole.center.y + 250),
  )
}

// How far it is, in µm, from the middle of a column or a row to the near edge of another.
fn microns_to_edge(cells_apart: Int) -> Int {
  max(cells_apart * cell_microns - cell_microns / 2, 0)
}

// Whether it takes up this cell, or one at most `distance` away. Touching an edge doesn't count.
pub fn Hole.comes_within(self, distance: Size, cell: Cell) -> Bool {
  claim result == any taken: Cell { @takes_up(taken) and taken.distance(cell) <= distance }

  across = microns_to_edge((cell.x - @center.x).abs() - distance)
  down = microns_to_edge((cell.y - @center.y).abs() - distance)

  // Of the cells within that distance, this is the closest to the center.
  spec closest = Cell {
    x: min(max(@center.x, cell.x - distance), cell.x + distance),
    y: min(max(@center.y, cell.y - distance), cell.y + distance),
  }

  prove closest.distance(cell) <= distance
  prove nearest(@center.x, closest.x).abs() == across
    and nearest(@center.y, closest.y).abs() == down
  prove every taken: Cell {
    if taken.distance(cell) <= distance and @takes_up(taken) { is_inside(@radius, across, down) }
  } by {
    if taken.distance(cell) <= distance {
      nearer_is_inside(
        @radius,
        across,
        down,
        nearest(@center.x, taken.x).abs(),
        nearest(@center.y, taken.y).abs(),
      )
    }
  }

  across * across + down * down < @radius * @radius
}

// Touching doesn't count.
pub fn Hole.overlaps(self, other: Hole) -> Bool {
  across = (other.center.x - @center.x) * cell_microns
  down = (other.center.y - @center.y) * cell_microns
  radii = @radius + other.radius
  across * across + down * down < radii * radii
}

// How many cells it reaches beyond its own, in each direction.
fn Hole.overhang(self) -> Int {
  claim result >= 0
  claim every cell: Cell {
    if @takes_up(cell) { cell.distance(@center) <= result }
  } by {
    prove if @takes_up(cell) { nearest(@center.x, cell.x).abs() < @radius }
    prove if @takes_up(cell) { nearest(@center.y, cell.y).abs() < @radius }
  }

  (@radius + cell_microns / 2 - 1) / cell_microns
}

// Returns the cells of the slide that it takes up.
pub fn Hole.cells(self) -> List<Cell> {
  claim every cell: Cell { result.has(cell) == @takes_up(cell) }

  overhang = @overhang()
  var cells = List<Cell>()
  cells.reserve((2 * overhang + 1).pow(2))
  for x in @center.x - overhang..@center.x + overhang + 1 {
    for y in @center.y - overhang..@center.y + overhang + 1 {
      invariant every cell: Cell {
        cells.has(cell) == (@takes_up(cell) and (cell.x < x or (cell.x == x and cell.y < y)))
      }

      if cell_at(x, y) is some(cell) and @comes_within(0, cell) { cells.push(cell) }
    }
  }

  cells
}
