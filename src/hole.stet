// The hole that a well makes in the slide's lid, and the cells that it takes up.
import ./grid { Cell, cell_at, cell_microns }

// A circle around the middle of a cell. The radius is in µm.
pub data Hole { center: Cell, radius: Size }

// How far it is, in µm, from the middle of a column or a row to the near edge of another.
fn microns_to_edge(cells_apart: Int) -> Int {
  max(cells_apart * cell_microns - cell_microns / 2, 0)
}

// Whether it takes up this cell, or one at most `distance` away. Touching an edge doesn't count.
pub fn Hole.comes_within(self, distance: Size, cell: Cell) -> Bool {
  across = microns_to_edge((cell.x - @center.x).abs() - distance)
  down = microns_to_edge((cell.y - @center.y).abs() - distance)
  across * across + down * down < @radius * @radius
}

// How many cells it reaches beyond its own, in each direction.
fn Hole.overhang(self) -> Int { (@radius + cell_microns / 2 - 1) / cell_microns }

// Returns the cells of the slide that it takes up.
pub fn Hole.cells(self) -> List<Cell> {
  overhang = @overhang()
  var cells = List<Cell>()
  cells.reserve((2 * overhang + 1).pow(2))
  for x in @center.x - overhang..@center.x + overhang + 1 {
    for y in @center.y - overhang..@center.y + overhang + 1 {
      if cell_at(x, y) is some(cell) and @comes_within(0, cell) { cells.push(cell) }
    }
  }

  cells
}
