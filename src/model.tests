// A slow, plain model of the physics. It works cell by cell and link by link, and knows nothing of
// channels. All that it shares with the program is the resistance of one link.
import math { pi }
import ./grid { Cell, Link }
import ./network { link_resistance }
import ./slide { Slide }

// Solves linear equations by Gaussian elimination. Each row ends with its right-hand side.
fn solve(take equations: List<List<F64>>) -> List<F64> {
  size = equations.size
  for pivot in 0..size {
    for row in 0..size {
      if row == pivot { continue }
      factor = equations[row][pivot] / equations[pivot][pivot]
      for column in 0..=size { equations[row][column] -= factor * equations[pivot][column] }
    }
  }

  List.filled_by(size, row => equations[row][size] / equations[row][row])
}

// There's an equation for every cell that liquid reaches.
pub fn pressures_by_cell(design: Slide) -> Map<Cell, F64> {
  var cells = design.wells.keys(), visited = 0
  while visited < cells.size {
    for next in design.joined_to(cells[visited]) { cells.push_unique(next) }
    visited += 1
  }

  var equations = List.filled(cells.size, List.filled(cells.size + 1, 0.0))
  for row, cell in cells {
    if design.wells.get(cell) is some(well) {
      equations[row][row] = 1.0
      if well is :inlet(source) {
        equations[row][cells.size] = F64(source.pressure.units) * 0.1
      }

      continue
    }

    for link, width in design.links {
      if not link.touches(cell) { continue }
      other = cells.find(if link.first == cell { link.second } else { link.first })
        else panic("it was visited")
      equations[row][row] += 1.0 / link_resistance(width)
      equations[row][other] -= 1.0 / link_resistance(width)
    }
  }

  var pressures = Map<Cell, F64>()
  for row, pressure in solve(equations) { pressures[cells[row]] = pressure }
  pressures
}

pub type Model { design: Slide, pressures: Map<Cell, F64> }

pub fn Model.new(take design: Slide) -> Model {
  Model { pressures: pressures_by_cell(design), design }
}

pub fn Model.pressure(self, cell: Cell) -> F64 { @pressures.get(cell) else 0.0 }

// The flow from a cell to its neighbor, in nL/s.
pub fn Model.rate(self, from: Cell, to: Cell) -> F64 {
  (@pressure(from) - @pressure(to)) / link_resistance(@design.links[Link(from, to)])
}

// What a link holds, in nL. It's 0.5 mm long and 0.05 mm deep, and a mm³ is 1,000 nL.
pub fn Model.volume(self, link: Link) -> F64 {
  F64(@design.links[link]) * 0.001 * 0.5 * 0.05 * 1000.0
}

pub fn Model.inflow(self, cell: Cell) -> F64 {
  @design.joined_to(cell).sum(neighbor => max(@rate(neighbor, cell), 0.0))
}

pub fn Model.outflow(self, cell: Cell) -> F64 {
  @design.joined_to(cell).sum(neighbor => max(@rate(cell, neighbor), 0.0))
}

// `percent` is of sample. `age` is the mean time from the inlets, and `oldest` the longest.
pub data Mixture { percent: F64, age: F64, oldest: F64 }

// A smaller rate than this is only the rounding of the pressures.
const least_rate = 1e-7

// Returns what leaves each cell that anything flows to.
pub fn Model.mixtures(self) -> Map<Cell, Mixture> {
  var mixtures = Map<Cell, Mixture>()
  for cell in @pressures.keys().sorted_by(cell => -@pressure(cell)) {
    var total = 0.0, sample = 0.0, aged = 0.0, oldest = 0.0
    if @design.wells.get(cell) is some(:inlet(source)) {
      total = max(@outflow(cell) - @inflow(cell), 0.0)
      sample = total * F64(source.concentration.units) * 0.1
    }

    for neighbor in @design.joined_to(cell) {
      rate = @rate(neighbor, cell)
      if rate < least_rate { continue }
      upstream = mixtures.get(neighbor) else continue
      seconds = @volume(Link(neighbor, cell)) / rate
      total += rate
      sample += rate * upstream.percent
      aged += rate * (upstream.age + seconds)
      oldest = max(oldest, upstream.oldest + seconds)
    }

    if total >= least_rate {
      mixtures[cell] = Mixture { percent: sample / total, age: aged / total, oldest }
    }
  }

  mixtures
}

// Returns what's left of a spread after the link from a cell to its neighbor.
pub fn Model.spread_after(self, spread: F64, from: Cell, to: Cell) -> F64 {
  diffusivity = F64(@design.sample.diffusivity else panic("the slide has a diffusivity"))
  seconds = @volume(Link(from, to)) / @rate(from, to)
  width = F64(@design.links[Link(from, to)])
  spread * (-pi * pi * diffusivity * seconds / (width * width)).exp()
}

// Returns the spread after each cell that anything flows to, in percentage points.
pub fn Model.spreads(self) -> Map<Cell, F64> {
  mixtures = @mixtures()
  var spreads = Map<Cell, F64>()
  for cell, merged in mixtures {
    var total = 0.0, squares = 0.0
    if @design.wells.get(cell) is some(:inlet(source)) {
      total = max(@outflow(cell) - @inflow(cell), 0.0)
      squares = total * (F64(source.concentration.units) * 0.1 - merged.percent).powi(2)
    }

    for neighbor in @design.joined_to(cell) {
      rate = @rate(neighbor, cell)
      if rate < least_rate { continue }
      spread = @spread_after(spreads.get(neighbor) else continue, neighbor, cell)
      total += rate
      squares += rate * (spread.powi(2) + (mixtures[neighbor].percent - merged.percent).powi(2))
    }

    spreads[cell] = (squares / total).sqrt()
  }

  spreads
}

// Returns the cells that can be reached from a well without passing the blocked one.
fn Model.reached_around(self, blocked: Cell) -> List<Cell> {
  var reached = @design.wells.keys().filter(cell => cell != blocked), visited = 0
  while visited < reached.size {
    for next in @design.joined_to(reached[visited]) {
      if next != blocked { reached.push_unique(next) }
    }

    visited += 1
  }

  reached
}

// Returns the cells that are in dead ends, which are those that one other cell cuts off from every
// well. This uses no physics.
pub fn Model.dead_cells(self) -> Set<Cell> {
  cells = Set.of(@design.links.keys().flat_map(link => [link.first, link.second]))
  var dead = Set<Cell>()
  for entrance in cells {
    dead.add_all(cells.difference(Set.of(@reached_around(entrance) + [entrance])))
  }

  dead
}
