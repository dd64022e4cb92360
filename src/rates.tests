import ./fixtures { Stroke, at, draw, inlet, is_near, outlet, scribble, tee }
import ./pressure
import ./slide { Slide, Well }

fn streams_of(network: Network) -> List<Stream> { from_pressures(network, pressure.solve(network)) }

test "two equal arms each carry half of the flow" {
  // A link of 100 µm has 0.006997 mbar per nL/s, and 20 mbar drive the flow through 28 of them.
  expect streams_of(Network(tee())).map(stream => shown(stream.rate)) == [51.045, 51.045, 102.090]
}

test "nothing crosses a balanced bridge" {
  var design = Slide()
  draw(edit design, [at(0, 0), at(6, 6), at(0, 0)])
  draw(edit design, [at(3, 0), at(3, 6)], 400)
  design.set_well(at(0, 3), inlet(10_000, 100))
  design.set_well(at(6, 3), outlet())
  network = Network(design)
  for index, stream in streams_of(network) {
    expect (shown(stream.rate) == 0) == network.channels[index].path.has(at(3, 3))
  }
}

test "nothing flows in a dead end, even one with loops" (strokes: List<Stroke>) {
  var design = scribble(strokes.map(stroke => Stroke { ..stroke, well: none }))
  draw(edit design, [at(0, 3), at(9, 3)], 400)
  draw(edit design, [at(9, 2), at(9, 9)], 400)
  design.set_well(at(9, 2), inlet(10_000, 100))
  design.set_well(at(9, 9), outlet())
  network = Network(design)
  for index, stream in streams_of(network) {
    expect (stream.rate == 0) == network.channels[index].path.any(cell => cell.x < 9)
  }
}

test "balancing moves no rate by as much as a tenth of the last digit" (strokes: List<Stroke>) {
  network = Network(scribble(strokes))
  pressures = pressure.solve(network)
  for index, stream in from_pressures(network, pressures) {
    channel = network.channels[index]
    expect (stream.from, stream.to) == (channel.from, channel.to)
    exact = (pressures[channel.from] - pressures[channel.to]) / channel.resistance
    expect is_near(F64(stream.rate) / 1e6, exact, 0.0001)
  }
}

fn node(well: Well? = none) -> Node { Node { cell: at(0, 0), well } }

test "a trickle that rounding cuts off is stopped all the way back" {
  // 1 fL/s passes two junctions, and then splits in three. The other way round, three such join.
  nodes: List<Node> = [node(inlet(1, 100)), node(), node(), node(outlet())]
  channels = [(0, 1), (1, 2), (2, 3), (2, 3), (2, 3)].map(((from, to)) => {
    Channel { from, to, path: [], widths: [], resistance: 1e6, volume: 1.0, mixing_length: 1.0 }
  })

  pressures = each([2.8, 1.6, 0.4, 0.0], [0.0, 1.2, 2.4, 2.8])
  expect from_pressures(Network { nodes, channels }, pressures).all(stream => stream.rate == 0)
}
