// The hole that a well makes in the slide's lid, and the cells that it takes up.
import ./grid { Cell, cell_at, cell_microns }

// A circle around the middle of a cell. The radius is in µm.
pub data Hole { center: Cell, radius: Size }

// How far it is, in µm, from the middle of a column or a row to the near edge of another.
fn microns_to_edge(cells_apart: Int) -> Int {
  max(cells_apart * cell_microns - cell_microns / 2, 0)
}

// Only touching a cell's edge doesn't count.
fn Hole.reaches_into(self, cell: Cell) -> Bool {
  across = microns_to_edge((cell.x - @center.x).abs())
  down = microns_to_edge((cell.y - @center.y).abs())
  across * across + down * down < @radius * @radius
}

// How many cells it reaches beyond its own, in each direction.
pub fn Hole.overhang(self) -> Int { (@radius + cell_microns / 2 - 1) / cell_microns }

// Returns the cells of the slide that it takes up.
pub fn Hole.cells(self) -> List<Cell> {
  overhang = @overhang()
  var cells = List<Cell>()
  for x in @center.x - overhang..@center.x + overhang + 1 {
    for y in @center.y - overhang..@center.y + overhang + 1 {
      if cell_at(x, y) is some(cell) and @reaches_into(cell) { cells.push(cell) }
    }
  }

  cells
}
