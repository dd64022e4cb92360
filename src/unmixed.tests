import ./fixtures { Feed, Stroke, at, draw, fed_scribble, gradient_tree, inlet, long_tee, outlet }
import ./grid { Cell }
import ./network { Network }
import ./slide { Sample, Slide }

fn cells_where(design: Slide, find: fn(Flow) -> List<Bool>) -> List<Cell> {
  flow = Flow.of(design)
  var cells = List<Cell>()
  for node, is_found in find(flow) {
    if is_found { cells.push(flow.network.nodes[node].cell) }
  }

  cells
}

test "an outlet is unmixed if it shows more than the limit, and a mere meeting never is" {
  var design = long_tee()
  expect cells_where(design, places) == [at(90, 25)]
  design.sample = Sample { diffusivity: 2000, max_spread: 1.7 }
  expect cells_where(design, places).is_empty()
  design.sample.max_spread = 1.6
  expect cells_where(design, places) == [at(90, 25)]
  design.sample.diffusivity = none
  expect cells_where(design, downstream).is_empty()
}

test "an unmixed split makes the outlets that it feeds say UNMIXED, and no others" {
  var design = gradient_tree()
  expect cells_where(design, places) == [at(70, 25), at(140, 17), at(140, 33)]
  design.sample.max_spread = 30
  expect cells_where(design, places) == [at(70, 25)]
  expect cells_where(design, says_unmixed) == [at(140, 17), at(140, 33)]
}

test "a branch makes a split only if its flow shows" {
  // The junction has 0.09 mbar, which drives 0.0005 nL/s through some 135 narrow links.
  (end, is_shown) = each((at(50, 31), true), (at(10, 31), false))
  var design = long_tee(water: 0.2)
  design.set_well(at(2, 12), inlet(0.2, 100))
  draw(edit design, [at(60, 25), at(5, 28), at(57, 31), end], 10)
  design.set_well(end, outlet())
  expect cells_where(design, places).has(at(60, 25)) == is_shown
}

// Walks upstream from a node, by every flow that shows.
fn has_passed_unmixed(flow: Flow, node: Size) -> Bool {
  var upstream: List<Size> = [node], visited = 0
  while visited < upstream.size {
    here = upstream[visited]
    shown = flow.streams.filter(stream => stream.rate.abs() >= 500)
    is_split = shown.count(stream => stream.source() == here) >= 2
    is_outlet = flow.network.nodes[here].well is some(:outlet(_))
    is_over = flow.spread_at(here) is some(spread) and spread > flow.sample.max_spread
    if is_over and (is_split or is_outlet) { return true }
    for stream in shown {
      if stream.destination() == here { upstream.push_unique(stream.source()) }
    }

    visited += 1
  }

  false
}

test "what's downstream of an unmixed place is what a walk upstream finds" (
  strokes: List<Stroke>,
  feed: Feed,
  sample: Sample,
) {
  flow = Flow(Network(fed_scribble(strokes, feed)), sample)
  for node, is_reached in downstream(flow) { expect is_reached == has_passed_unmixed(flow, node) }
}
