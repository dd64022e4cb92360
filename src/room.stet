// Finds where zigzags would fit. This only proposes them, and `Slide.folded` has the last word.
import ./grid { Area, Cell, Link, cell_at, columns, links_along, rows }
import ./network { Traced }
import ./slide { Slide, Width }
import ./zigzag { Axis, Gap, Shape, Swing }

// A straight part of a channel, all of one width. `length` counts its links.
pub data Stretch { channel: Size, start: Cell, axis: Axis, length: Size, width: Width }

// A stretch, with the largest zigzag that fits on it.
pub data Site { stretch: Stretch, largest: Shape }

fn axis_of(link: Link) -> Axis {
  if link.first.y == link.second.y { :horizontal } else { :vertical }
}

pub fn stretches(traced: Traced) -> List<Stretch> {
  links = traced.design.links
  var found = List<Stretch>()
  for index, channel in traced.network.channels {
    for run in links_along(channel.path).chunks_by(link => (axis_of(link), links[link])) {
      found.push(Stretch {
        channel: index,
        start: min(run[0].first, run[run.size - 1].first),
        axis: axis_of(run[0]),
        length: run.size,
        width: links[run[0]],
      })
    }
  }

  found
}

pub fn Stretch.cell(self, along: Size) -> Cell {
  @axis.offset(@start, along, 0) else panic("a stretch is on the slide")
}

// The two ends don't count, since a corner, a junction or a well may be there.
pub fn Stretch.passes_through(self, cell: Cell) -> Bool {
  match @axis {
    :horizontal => cell.y == @start.y and @start.x < cell.x < @start.x + @length
    :vertical => cell.x == @start.x and @start.y < cell.y < @start.y + @length
  }
}

// The cells of wells and zigzags are `blocked`: they're in the way even of a stretch that they're
// on. So a zigzag is never folded again.
type Ground = bare | etched | blocked

// `ground` has every cell, by column and then row. Large wells would take too long to put in a Set.
type Surroundings { area: Area, gap: Gap, ground: [[Ground; rows]; columns] }

fn Surroundings.new(design: Slide, area: Area) -> Surroundings {
  var ground = [[Ground.bare; rows]; columns]
  for link, _ in design.links {
    for cell in [link.first, link.second] { ground[cell.x][cell.y] = :etched }
  }

  for center, _ in design.wells {
    for cell in design.hole_at(center).cells() { ground[cell.x][cell.y] = :blocked }
  }

  for zigzag in design.zigzags {
    for cell in zigzag.path + zigzag.baseline { ground[cell.x][cell.y] = :blocked }
  }

  Surroundings { area, gap: design.gap, ground }
}

fn Surroundings.is_free(self, cell: Cell, own: Stretch) -> Bool {
  if not @area.has(cell) { return false }
  for x in cell.x - @gap..=cell.x + @gap {
    for y in cell.y - @gap..=cell.y + @gap {
      near = cell_at(x, y) else continue
      ground = @ground[near.x][near.y]
      if ground is :blocked or (ground is :etched and not own.passes_through(near)) { return false }
    }
  }

  true
}

// For each cell of a stretch, returns how far a zigzag could stand off it on a side, which is 1 or
// -1. That's -1 if the cell itself can't be used.
fn Surroundings.reaches(self, stretch: Stretch, side: Int) -> List<Int> {
  List.filled_by(stretch.length, along => {
    var free = 0
    while stretch.axis.offset(stretch.start, along, side * free) is some(cell)
        and @is_free(cell, stretch) {
      free += 1
    }

    free - 1
  })
}

// Returns the deepest teeth that fit from the start of these reaches, on alternate sides.
fn deepest_teeth(before: [Int], after: [Int], pitch: Int, first_side: Int) -> List<Swing> {
  var swings = List<Swing>(), side = first_side, along = 0
  while along + pitch < before.size {
    reaches = if side < 0 { before } else { after }
    depth = reaches[along..along + pitch + 1].min() else panic("a tooth isn't empty")
    if depth < 0 { break }
    swings.push(side * depth)
    side = -side
    along += pitch
  }

  swings
}

fn Surroundings.largest_zigzag(self, stretch: Stretch) -> Shape? {
  // A zigzag's own turns get the same gap as other channels.
  pitch = @gap + 1
  before = @reaches(stretch, -1)
  after = @reaches(stretch, 1)

  var largest: Shape? = none, most = 0
  for along in 0..stretch.length {
    start = stretch.cell(along)
    for first_side in [-1, 1] {
      swings = deepest_teeth(before[along..], after[along..], pitch, first_side)
      shape = Shape { start, axis: stretch.axis, pitch, swings }
      if shape.added_links() > most { (most, largest) = (shape.added_links(), shape) }
    }
  }

  largest
}

pub fn sites(traced: Traced, area: Area) -> List<Site> {
  surroundings = Surroundings(traced.design, area)
  stretches(traced).filter_map(stretch => {
    Site { stretch, largest: try surroundings.largest_zigzag(stretch) }
  })
}
