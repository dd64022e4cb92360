import ./fixtures {
  Feed, Stroke, at, draw, fed_scribble, inlet, is_near, long_tee, outlet, scribble, tee,
}
import ./grid { links_along, path_through }
import ./model { Model }
import ./slide { Diffusivity, Slide, Tenths }

fn node_blends(design: Slide) -> List<Percent?> {
  flow = Flow.of(design)
  List.filled_by(
    flow.traffic.size,
    node => flow.liquid_at(node).map(found => mixing.shown(found.strength)),
  )
}

test "equal flows of sample and water mix to 50%" { expect node_blends(tee()) == [100, 0, 50, 50] }

test "a higher pressure gives a larger share" {
  // The junction has 10 mbar, so the arms are driven by 26 and 10.
  var design = tee()
  design.set_well(at(0, 10), inlet(36, 100))
  expect node_blends(design) == [100, 0, 72.2, 72.2]
}

test "a weak inlet is pushed back, and adds nothing to the blend" {
  var design = tee()
  design.set_well(at(0, 10), inlet(1, 100))
  expect node_blends(design) == [0, 0, 0, 0]
  flow = Flow.of(design)
  expect flow.has_backflow(0) and not flow.has_backflow(each(1, 2, 3))
}

test "a flow that's too small to show has no blend or time, and isn't flagged" {
  // 0.1 mbar drives about 0.0005 nL/s through 146 links of the narrowest width.
  (end, is_shown) = each((140, true), (149, false))
  var design = Slide()
  draw(edit design, [at(0, 0), at(end, 0)], 10)
  design.set_well(at(0, 0), inlet(0.2, 100))
  design.set_well(at(end, 0), inlet(0.1, 0))
  flow = Flow.of(design)
  expect flow.streams[0].rate > 0 and flow.has_backflow(1) == is_shown
  expect (flow.liquid_in(0) is not none) == is_shown and (flow.liquid_at(1) is not none) == is_shown
  expect (flow.travel_seconds(0) is not none) == is_shown
}

test "an inlet partway along a channel mixes with what passes" {
  var design = Slide()
  draw(edit design, [at(0, 0), at(20, 0)])
  design.set_well(at(0, 0), inlet(25, 80))
  design.set_well(at(10, 0), inlet(20, 0))
  design.set_well(at(20, 0), outlet())
  expect node_blends(design) == [80, 20, 20]
}

test "with no outlet, equal pressures move nothing" {
  var design = tee()
  design.remove_well(at(40, 16))
  expect node_blends(design) == [none, none, none, none]
  expect Flow.of(design).travel_seconds(each(0..3)) is none
  expect node_blends(Slide()).is_empty()
}

test "travel time is volume over flow, and adds up along the way" {
  flow = Flow.of(tee())
  expect flow.travel_seconds(0) is some(seconds) and is_near(seconds, 90.0 / 51.045, 0.001)
  expect flow.liquid_at(3) is some(last) and is_near(last.age, 90.0 / 51.045 + 25.0 / 102.09, 0.001)
}

fn arrival_at(design: Slide, cell: Cell) -> F64 {
  flow = Flow.of(design)
  index = flow.network.nodes.find_where(node => node.cell == cell) else panic("it's a node")
  flow.liquid_at(index)?.age else panic("liquid arrives")
}

test "a still channel adds nothing to an arrival time, however the rates around it are rounded" {
  // Both sides of the bridge have half of the inlet's pressure. On the left, the flow then splits
  // in two, which can leave an odd fL/s. The stubs make the bridge its shortest way to a well.
  var plain = Slide()
  draw(edit plain, [at(10, 0), at(10, 10)])
  draw(edit plain, [at(10, 10), at(12, 12), at(10, 10)])
  draw(edit plain, [at(12, 12), at(12, 20)])
  draw(edit plain, [at(30, 0), at(30, 20)])
  for stub in [at(10, 2), at(10, 4), at(12, 16), at(30, 10)] {
    draw(edit plain, [stub, at(stub.x + 1, stub.y)])
  }

  pressure = Tenths.units(each(200..210))
  outlets: List<Cell> = [at(12, 20), at(30, 20)]
  for cell in [at(10, 0), at(30, 0)] { plain.set_well(cell, inlet(pressure, 100)) }
  for cell in outlets { plain.set_well(cell, outlet()) }

  var bridged = copy plain
  draw(edit bridged, [at(10, 10), at(8, 10), at(8, 25), at(32, 10), at(30, 10)])
  for cell in outlets + [at(10, 10), at(30, 10)] {
    expect is_near(arrival_at(bridged, cell), arrival_at(plain, cell), 1e-4)
  }
}

test "nor does a channel whose flow is too faint to count" {
  // Far less than 1 fL/s would come to the outlet at (4, 0) by the wide channels.
  strokes = [
    Stroke { from: (1, 5), to: (0, 0), width: 10, well: outlet() },
    Stroke { from: (4, 0), to: (0, 0), width: 10, well: outlet() },
    Stroke { from: (0, 0), to: (2, 4), width: 134, well: none },
    Stroke { from: (0, 0), to: (3, 4), width: 10, well: none },
    Stroke { from: (2, 4), to: (5, 0), width: 162, well: outlet() },
  ]
  design = fed_scribble(strokes, Feed { width: 14, tenths_of_mbar: (1, 1), concentration: 0 })
  expect is_near(arrival_at(design, at(4, 0)), 445.2, 0.5)
}

test "an arrival time is the mean of the streams' times, weighted by flow" {
  // Each arm holds 90 nL, and the sample's carries 2.6 times as much as the water's.
  var design = tee()
  design.set_well(at(0, 10), inlet(36, 100))
  flow = Flow.of(design)
  expect flow.travel_seconds(0) is some(fast) and is_near(fast, 0.872, 0.001)
  expect flow.travel_seconds(1) is some(slow) and is_near(slow, 2.267, 0.001)
  expect flow.liquid_at(2) is some(mixed) and is_near(mixed.age, (2.6 * 0.872 + 2.267) / 3.6, 0.001)
}

test "blends and times match a model that knows nothing of channels" (
  strokes: List<Stroke>,
  feed: Feed,
) {
  design = fed_scribble(strokes, feed)
  flow = Flow.of(design)
  model = Model(design)
  mixtures = model.mixtures()
  for index, node in flow.network.nodes {
    passing = max(model.inflow(node.cell), model.outflow(node.cell))
    liquid = flow.liquid_at(index) else {
      expect passing < 0.0006
      continue
    }

    // Rates are rounded, so up to 10 fL/s of what passes may be counted as any other liquid.
    share = 1e-7 + 0.00001 / passing
    expected = mixtures[node.cell]
    expect is_near(F64(liquid.strength) / 1e7, expected.percent, 100.0 * share)
    expect is_near(liquid.age, expected.age, expected.oldest * share)
  }
}

test "the sample that's fed in is the sample that comes out" (strokes: List<Stroke>) {
  flow = Flow.of(scribble(strokes))
  var fed = 0.0, drained = 0.0, total = 0.0
  for index, node in flow.network.nodes {
    rate = F64(flow.drained_at(index)) / 1e6
    total += rate.abs()
    if rate < 0.0 and node.well is some(:inlet(source)) {
      fed -= rate * F64(source.concentration.units) / 1e3
    } else if flow.liquids[index] is some(liquid) {
      drained += rate * F64(liquid.strength) / 1e9
    }
  }

  // Each merge rounds by a billionth, and each rate by a few fL/s.
  expect is_near(fed, drained, 0.0001 + total * 1e-7)
}

test "a channel has a blend exactly when it shows a flow" (strokes: List<Stroke>) {
  flow = Flow.of(scribble(strokes))
  for index, stream in flow.streams {
    expect (flow.liquid_in(index) is none) == (rates.shown(stream.rate) == 0)
  }
}

fn node_spreads(design: Slide) -> List<Percent?> {
  flow = Flow.of(design)
  List.filled_by(flow.traffic.size, node => flow.spread_at(node))
}

test "streams that meet even out with time, and sooner if they diffuse faster" {
  var design = long_tee()
  expect node_spreads(design) == [0, 0, 50, 25.4]
  design.sample.diffusivity = 2000
  expect node_spreads(design) == [0, 0, 50, 1.7]
  design.sample.diffusivity = none
  expect node_spreads(design) == [none, none, none, none]
}

test "each length of a channel evens out by its own width" {
  var design = long_tee()
  design.set_width(links_along(path_through([at(75, 25), at(90, 25)])), 50)
  expect node_spreads(design)[3] == 10.7
}

test "an inlet partway along a channel adds a stream, unless it's pushed back" {
  // A quarter of the flow has 80%, so the spread is 80 × √(1/4 × 3/4).
  (pressure, expected) = each((25, 346), (50, 0))
  var design = Slide()
  design.sample.diffusivity = 400
  draw(edit design, [at(0, 0), at(20, 0)])
  design.set_well(at(0, 0), inlet(Tenths.units(10 * pressure), 80))
  design.set_well(at(10, 0), inlet(20, 0))
  design.set_well(at(20, 0), outlet())
  expect node_spreads(design)[1] == Tenths.units(expected)
}

// Whether a shown spread fits the model's, where `passing` nL/s flow. Rates are rounded, so up to
// 10 fL/s may be counted as any other liquid, or may change the time that the rest takes.
fn is_near_spread(shown: Percent, expected: F64, passing: F64) -> Bool {
  slip = 10_000.0 * (1e-10 + 0.00001 / passing)
  (figure, square) = (F64(shown.units) * 0.1, expected * expected)
  max(figure - 0.0501, 0.0).powi(2) <= square + slip and square - slip <= (figure + 0.0501).powi(2)
}

test "spreads match the model's, and show just where blends do" (
  strokes: List<Stroke>,
  feed: Feed,
  diffusivity: Diffusivity,
) {
  var design = fed_scribble(strokes, feed)
  design.sample.diffusivity = diffusivity
  (flow, model) = (Flow.of(design), Model(design))
  expected = model.spreads()
  for index, node in flow.network.nodes {
    expect (flow.spread_at(index) is none) == (flow.liquid_at(index) is none)
    shown = flow.spread_at(index) else continue
    passing = max(model.inflow(node.cell), model.outflow(node.cell))
    expect is_near_spread(shown, expected[node.cell], passing)
  }

  for index in 0..flow.streams.size {
    expect (flow.spread_after(index) is none) == (flow.liquid_in(index) is none)
    shown = flow.spread_after(index) else continue
    [.., from, to] = flow.downstream_path(index) else panic("a channel has a link")
    expect is_near_spread(shown, model.spread_after(expected[from], from, to), model.rate(from, to))
  }
}

test "the sample changes no flow, time or blend" (
  strokes: List<Stroke>,
  feed: Feed,
  sample: Sample,
) {
  var design = fed_scribble(strokes, feed)
  plain = Flow.without_spreads(Network(design))
  design.sample = sample
  expect Flow { ..Flow.of(design), sample: Sample {}, spreads: [] } == plain
}
