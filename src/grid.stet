// The grid that channels are drawn on. x runs to the right and y runs down.

// A standard slide is 75 by 25 mm.
pub const columns = 150
pub const rows = 50
pub const cell_microns = 500

pub type Column = Int where 0 <= it < columns
pub type Row = Int where 0 <= it < rows

pub data Cell { x: Column, y: Row }

pub Cell is Ordered

pub table Direction | dx: Int | dy: Int {
  right             | 1       | 0
  down              | 0       | 1
  left              | -1      | 0
  up                | 0       | -1
}

// Returns none for a place that's off the slide.
pub fn cell_at(x: Int, y: Int) -> Cell? { Cell { x: try Column.of(x), y: try Row.of(y) } }

pub fn Cell.step(self, direction: Direction) -> Cell? {
  cell_at(@x + direction.dx, @y + direction.dy)
}

// A diagonal step counts as one, so cells at a distance of n have n - 1 cells between them.
pub fn Cell.distance(self, other: Cell) -> Int { max((@x - other.x).abs(), (@y - other.y).abs()) }

// The shortest piece of channel, which joins the centers of two neighboring cells.
pub data Link { first: Cell, second: Cell }
  where (second.x == first.x + 1 and second.y == first.y)
    or (second.x == first.x and second.y == first.y + 1)

// The cells have to be neighbors, in either order.
pub fn Link.new(a: Cell, b: Cell) -> Link {
  if a.x + a.y < b.x + b.y { Link { first: a, second: b } } else { Link { first: b, second: a } }
}

pub fn Link.touches(self, cell: Cell) -> Bool { @first == cell or @second == cell }

pub fn Cell.neighbors(self) -> List<Cell> {
  Direction.all.filter_map(direction => @step(direction))
}

// Returns the links that could be etched from this cell.
pub fn Cell.links(self) -> List<Link> {
  claim every link: Link { result.has(link) == link.touches(self) }

  @neighbors().map(neighbor => Link(self, neighbor))
}

// There's a link for each step of the path, in order, and no other.
pub spec fn run_along(links: [Link], path: [Cell]) -> Bool {
  links.size == max(path.size - 1, 0) and every at, link in links {
    (link.first == path[at] and link.second == path[at + 1])
      or (link.first == path[at + 1] and link.second == path[at])
  }
}

pub fn links_along(path: [Cell]) -> List<Link> {
  claim run_along(result, path)

  var links = List<Link>()
  for at in 1..path.size { links.push(Link(path[at - 1], path[at])) }
  links
}

// Returns every cell on the way from one corner to the next, going across before up or down.
pub fn path_through(corners: [Cell]) -> List<Cell> {
  claim result.first() == corners.first() and result.last() == corners.last()
  claim every area: Area { not area.has_all(corners) or area.has_all(result) }

  var here = corners.first() else return []
  var path: List<Cell> = [here]
  for at, corner in corners {
    invariant path.first() == corners[0] and path.last() == here and here == corners[max(at - 1, 0)]

    while here != corner {
      if here.x != corner.x {
        here.x += (corner.x - here.x).sign()
      } else {
        here.y += (corner.y - here.y).sign()
      }

      path.push(here)
    }
  }

  path
}

// A rectangle of cells, given by two opposite corners, which it includes.
pub data Area { from: Cell, to: Cell }

pub fn Area.has(self, cell: Cell) -> Bool {
  min(@from.x, @to.x) <= cell.x <= max(@from.x, @to.x)
    and min(@from.y, @to.y) <= cell.y <= max(@from.y, @to.y)
}

pub fn Area.has_all(self, cells: [Cell]) -> Bool { cells.all(cell => @has(cell)) }

// In cells.
pub fn Area.size(self) -> Int {
  ((@from.x - @to.x).abs() + 1) * ((@from.y - @to.y).abs() + 1)
}
