import ./fixtures { Stroke, at, draw, inlet, is_near, scribble, tee }
import ./grid { Cell }
import ./network { link_resistance }
import ./slide { Slide }

test "pressure falls in proportion to resistance" {
  // The two arms of 36 links act as one of 18, ahead of the last 10.
  expect is_near(solve(Network(tee()))[2], 20.0 * 10.0 / 28.0, 1e-12)
}

test "a sealed channel has its inlet's pressure, and one with no well has none" {
  var design = Slide()
  draw(edit design, [at(0, 0), at(3, 0)])
  draw(edit design, [at(5, 0), at(8, 0)])
  design.set_well(at(0, 0), inlet(16, 100))
  expect solve(Network(design)) == [16.0, 16.0, 0.0, 0.0]
}

// A plain model, with an equation for every cell that liquid reaches, and Gaussian elimination.
fn pressures_by_cell(design: Slide) -> Map<Cell, F64> {
  var cells = design.wells.keys(), visited = 0
  while visited < cells.size {
    for next in design.joined_to(cells[visited]) { cells.push_unique(next) }
    visited += 1
  }

  var equations = List.filled(cells.size, List.filled(cells.size + 1, 0.0))
  for row, cell in cells {
    if design.wells.get(cell) is some(well) {
      equations[row][row] = 1.0
      if well is :inlet(source) {
        equations[row][cells.size] = F64(source.pressure.units) * 0.1
      }

      continue
    }

    for link, width in design.links {
      if not link.touches(cell) { continue }
      other = cells.find(if link.first == cell { link.second } else { link.first })
        else panic("it was visited")
      equations[row][row] += 1.0 / link_resistance(width)
      equations[row][other] -= 1.0 / link_resistance(width)
    }
  }

  for pivot in 0..cells.size {
    for row in 0..cells.size {
      if row == pivot { continue }
      factor = equations[row][pivot] / equations[pivot][pivot]
      for column in 0..=cells.size { equations[row][column] -= factor * equations[pivot][column] }
    }
  }

  var pressures = Map<Cell, F64>()
  for row, cell in cells {
    pressures[cell] = equations[row][cells.size] / equations[row][row]
  }

  pressures
}

test "pressures match a model that knows nothing of channels" (strokes: List<Stroke>) {
  design = scribble(strokes)
  network = Network(design)
  expected = pressures_by_cell(design)
  for index, pressure in solve(network) {
    expect is_near(pressure, expected.get(network.nodes[index].cell) else 0.0, 1e-6)
  }
}
