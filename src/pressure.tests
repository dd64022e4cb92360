import ./fixtures { Stroke, at, draw, inlet, is_near, scribble, tee }
import ./model { pressures_by_cell }
import ./slide { Slide }

test "pressure falls in proportion to resistance" {
  // The two arms of 36 links act as one of 18, ahead of the last 10.
  expect is_near(solve(Network(tee()))[2], 20.0 * 10.0 / 28.0, 1e-12)
}

test "a sealed channel has its inlet's pressure, and one with no well has none" {
  var design = Slide()
  draw(edit design, [at(0, 0), at(3, 0)])
  draw(edit design, [at(5, 0), at(8, 0)])
  design.set_well(at(0, 0), inlet(16, 100))
  expect solve(Network(design)) == [16.0, 16.0, 0.0, 0.0]
}

test "pressures match a model that knows nothing of channels" (strokes: List<Stroke>) {
  design = scribble(strokes)
  network = Network(design)
  expected = pressures_by_cell(design)
  for index, pressure in solve(network) {
    expect is_near(pressure, expected.get(network.nodes[index].cell) else 0.0, 1e-6)
  }
}
