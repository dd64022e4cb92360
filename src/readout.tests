import ./fixtures { Stroke, at, draw, inlet, scribble, tee }
import ./slide { Slide }

fn lines_at(design: Slide, cell: Cell) -> List<Text> {
  describe(Flow(Network(design)), node_names(Network(design)), cell)
}

test "a channel, a junction and a dead end are described" {
  var design = tee()
  draw(edit design, [at(30, 16), at(27, 16)], 50)
  expect lines_at(design, at(5, 10)) == [
    "Channel in1 → J1",
    "18.0 mm long, 100 µm wide",
    "Flow    51.045 nL/s",
    "Blend   100.0%",
    "Travel  1.76 s",
  ]
  expect lines_at(design, at(30, 16)) == [
    "J1 at 7.1 mbar",
    "In      51.045 + 51.045 nL/s",
    "Out     102.090 nL/s",
    "Blend   50.0%",
    "Arrival 1.76 s",
  ]
  expect lines_at(design, at(28, 16)) == ["Channel end1 – J1", "1.5 mm long, 50 µm wide", "No flow"]
  expect lines_at(design, at(5, 5)).is_empty()
}

test "a channel that runs backward is described that way, and its inlet is flagged" {
  var design = tee(25)
  design.set_well(at(0, 10), inlet(1, 100))
  flow = Flow(Network(design))
  names = node_names(flow.network)
  expect lines_at(design, at(5, 10))[0] == "Channel J1 → in1"
  expect well_summary(flow, names, 0) == "in1  100.0%  1.0 mbar  BACKFLOW"
}

test "times get a unit that suits them" {
  expect [0.00002, 0.02, 2.0, 120.0, 7200.0].map(seconds => time_text(seconds))
    == ["20 µs", "20.0 ms", "2.00 s", "2.0 min", "2.0 h"]
}

fn total_on(line: Str) -> Int {
  line.words().filter_map(word => rates.ShownRate.read(word)).sum(rate => rate.units)
}

test "the printed figures add up, and no printed blend beats the inlets" (strokes: List<Stroke>) {
  design = scribble(strokes)
  flow = Flow(Network(design))
  names = node_names(flow.network)
  for index, node in flow.network.nodes {
    [_, inflow, outflow, blend, _] = describe(flow, names, node.cell) else continue
    percent = Tenths.read(blend.trim_prefix("Blend").trim_suffix("%").trim()) else panic("{blend}")
    expect design.wells.any((_, well) => well is :inlet(source) and percent <= source.concentration)
    if node.well is none {
      expect (total_on(inflow) - total_on(outflow)).abs() <= 1
      expect node_row(flow, names, index)[3] == node_row(flow, names, index)[4]
    }
  }
}
