// Short ways for tests to make slides.
import ./grid { Cell, Column, Row, links_along, path_through }
import ./slide { Inlet, Millibars, Outlet, Percent, Sample, Slide, Tenths, Well, Width }

pub fn at(x: Column, y: Row) -> Cell { Cell { x, y } }

pub fn inlet(pressure: Millibars, concentration: Percent) -> Well {
  :inlet(Inlet { pressure, concentration })
}

pub fn outlet(target: Percent? = none) -> Well { :outlet(Outlet { target }) }

pub fn draw(edit design: Slide, corners: [Cell], width: Width = 100) {
  design.etch(links_along(path_through(corners)), width)
}

// Returns the cells from a top left corner to a bottom right one.
pub fn square(from: Cell, to: Cell) -> Set<Cell> {
  var cells = Set<Cell>()
  for x in from.x..=to.x {
    for y in from.y..=to.y { cells.add(at(x, y)) }
  }

  cells
}

pub fn is_near(actual: F64, expected: F64, tolerance: F64) -> Bool {
  (actual - expected).abs() <= tolerance
}

// Sample and water meet at (30, 16), after arms of 36 links each, and leave 10 links further on.
pub fn tee(target: Percent? = none) -> Slide {
  var design = Slide()
  draw(edit design, [at(0, 10), at(30, 10), at(30, 22), at(0, 22)])
  draw(edit design, [at(30, 16), at(40, 16)])
  design.set_well(at(0, 10), inlet(20, 100))
  design.set_well(at(0, 22), inlet(20, 0))
  design.set_well(at(40, 16), outlet(target))
  design
}

// The junction has 36 mbar, and a quarter of its flow is sample. Two channels run leftward.
pub fn uneven_tee() -> Slide {
  var design = tee()
  design.set_well(at(0, 10), inlet(45, 100))
  design.set_well(at(0, 22), outlet())
  design.set_well(at(40, 16), inlet(43.5, 0))
  design
}

const usual_sample = Sample { diffusivity: 400, max_spread: 1 }

// Sample and water meet at (60, 25), and leave 30 links further on.
pub fn plain_tee(target: Percent? = none) -> Slide {
  var design = Slide()
  draw(edit design, [at(2, 12), at(60, 12), at(60, 38), at(2, 38)])
  draw(edit design, [at(60, 25), at(90, 25)])
  design.set_well(at(2, 12), inlet(20, 100))
  design.set_well(at(2, 38), inlet(20, 0))
  design.set_well(at(90, 25), outlet(target))
  design
}

// That tee with a diffusivity, which shows that its streams leave long before they've mixed.
pub fn long_tee(water: Millibars = 20, target: Percent? = none) -> Slide {
  var design = plain_tee(target)
  design.sample = usual_sample
  design.set_well(at(2, 38), inlet(water, 0))
  design
}

// The middle of three channels is split at (70, 25), between the second and third of four outlets.
pub fn gradient_tree() -> Slide {
  var design = Slide()
  design.sample = usual_sample
  draw(edit design, [at(12, 9), at(12, 41)])
  draw(edit design, [at(70, 4), at(70, 46)])
  for y in [9, 25, 41] { draw(edit design, [at(12, y), at(70, y)]) }
  for y in [17, 33] { draw(edit design, [at(2, y), at(12, y)]) }
  design.set_well(at(2, 17), inlet(200, 100))
  design.set_well(at(2, 33), inlet(200, 0))
  for y in [4, 17, 33, 46] {
    draw(edit design, [at(70, y), at(140, y)])
    design.set_well(at(140, y), outlet())
  }

  design
}

// Sample and water meet head-on at (30, 20), and part at once.
pub fn head_on() -> Slide {
  var design = Slide()
  design.sample = usual_sample
  draw(edit design, [at(10, 20), at(50, 20)])
  draw(edit design, [at(30, 10), at(30, 30)])
  design.set_well(at(10, 20), inlet(20, 100))
  design.set_well(at(50, 20), inlet(20, 0))
  for y in [10, 30] { design.set_well(at(30, y), outlet()) }
  design
}

// The sample's channel has two long stretches, and at first it pushes weak water back.
pub fn pushed_back(water: Millibars) -> Slide {
  var design = Slide()
  draw(edit design, [at(2, 10), at(32, 10), at(32, 12), at(92, 12)])
  draw(edit design, [at(62, 17), at(62, 12)])
  design.set_well(at(2, 10), inlet(100, 100))
  design.set_well(at(62, 17), inlet(water, 0))
  design.set_well(at(92, 12), outlet(75))
  design
}

// On the example, these keys draw a loop, fold a zigzag in it, erase its wells, and draw a small
// loop beside it. The area stays marked.
pub const keys_for_two_loops =
  "JJJjjjLlll JJjjLLKKkkHH i\r100\rJJjjLLi\r\rHHo35\rmHKKkkz" + "LxJJjjxLLxHHKKKk ljhk "

// Generated strokes have few places to start and end, so that they cross and form loops.
pub type Place = Int where 0 <= it <= 5
pub data Stroke { from: (Place, Place), to: (Place, Place), width: Width, well: Well? }

pub fn scribble(strokes: [Stroke], scale: Int = 1) -> Slide {
  var design = Slide()
  for stroke in strokes {
    start = at(stroke.from.0 * scale, stroke.from.1 * scale)
    draw(edit design, [start, at(stroke.to.0 * scale, stroke.to.1 * scale)], stroke.width)
    if stroke.well is some(well) { design.set_well(start, well) }
  }

  design
}

pub type Push = Int where 1 <= it <= 1000
pub data Feed { width: Width, tenths_of_mbar: (Push, Push), concentration: Percent }

// Many scribbles have no flow, so this frames one with arms from two inlets to an outlet.
pub fn fed_scribble(strokes: [Stroke], feed: Feed, scale: Int = 1) -> Slide {
  var design = scribble(strokes, scale)
  (far, (first, second)) = (5 * scale, feed.tenths_of_mbar)
  draw(edit design, [at(0, 0), at(far, far), at(0, far)], feed.width)
  draw(edit design, [at(far, 2 * scale), at(far + 1, 2 * scale)])
  design.set_well(at(0, 0), inlet(Tenths.units(first), feed.concentration))
  design.set_well(at(0, far), inlet(Tenths.units(second), 10))
  design.set_well(at(far + 1, 2 * scale), outlet())
  design
}
