import ./fixtures { Feed, Stroke, at, draw, fed_scribble, inlet, is_near, scribble, tee }
import ./grid { links_along }
import ./model { Model }
import ./slide { Slide }

fn lines_at(design: Slide, cell: Cell) -> List<Text> {
  describe(Flow.of(design), node_names(Network(design)), cell)
}

test "a channel, a junction and a dead end are described" {
  var design = tee()
  draw(edit design, [at(30, 16), at(27, 16)], 50)
  expect lines_at(design, at(5, 10)) == [
    "Channel in1 → J1",
    "18.0 mm long, 100 µm wide",
    "Flow    51.045 nL/s",
    "Blend   100.0%",
    "Travel  1.76 s",
  ]
  expect lines_at(design, at(30, 16)) == [
    "J1 at 7.1 mbar",
    "In      51.045 + 51.045 nL/s",
    "Out     102.090 nL/s",
    "Blend   50.0%",
    "Arrival 1.76 s",
  ]
  expect lines_at(design, at(28, 16)) == ["Channel end1 – J1", "1.5 mm long, 50 µm wide", "No flow"]
  expect lines_at(design, at(5, 5)).is_empty()
}

test "a channel that runs backward is described that way, and its inlet is flagged" {
  var design = tee(25)
  design.set_well(at(0, 10), inlet(1, 100))
  flow = Flow.of(design)
  names = node_names(flow.network)
  expect lines_at(design, at(5, 10))[0] == "Channel J1 → in1"
  expect well_summary(flow, names, [false; 4], 0, 38) == "in1  100.0%  1.0 mbar  BACKFLOW"
}

test "an outlet is on target only if it shows just that blend" {
  (target, words) = each((499, "target 49.9%"), (500, "on target"), (501, "target 50.1%"))
  flow = Flow.of(tee(Tenths.units(target)))
  expect well_summary(flow, node_names(flow.network), [false; 4], 3, 38)
    == "out1  50.0%  2.01 s  {words}"
}

test "times get a unit that suits them" {
  expect [0.00002, 0.02, 2.0, 120.0, 7200.0].map(seconds => time_text(seconds))
    == ["20 µs", "20.0 ms", "2.00 s", "2.0 min", "2.0 h"]
  expect [0.0, 0.001, 0.1, 100.0, 6000.0].map(seconds => time_text(seconds))
    == ["0 s", "1.0 ms", "0.10 s", "1.7 min", "1.7 h"]
}

fn total_on(line: Str) -> Int {
  line.words().filter_map(word => rates.ShownRate.read(word)).sum(rate => rate.units)
}

test "the printed figures add up, and no printed blend beats the inlets" (strokes: List<Stroke>) {
  design = scribble(strokes)
  flow = Flow.of(design)
  names = node_names(flow.network)
  for index, node in flow.network.nodes {
    [_, inflow, outflow, blend, _] = describe(flow, names, node.cell) else continue
    percent = Tenths.read(blend.trim_prefix("Blend").trim_suffix("%").trim()) else panic("{blend}")
    expect design.wells.any((_, well) => well is :inlet(source) and percent <= source.concentration)
    if node.well is none {
      expect (total_on(inflow) - total_on(outflow)).abs() <= 1
      expect node_row(flow, names, index)[3] == node_row(flow, names, index)[4]
    }
  }
}

const units = [("µs", 1e-6), ("ms", 1e-3), ("s", 1.0), ("min", 60.0), ("h", 3600.0)]

// Whether a printed figure is a rounding of some value that's within `error` of the one expected.
fn shows(text: Str, expected: F64, error: F64) -> Bool {
  (digits, unit) = text.trim_suffix("%").cut(' ')
  scale = units.first_where(((name, _)) => unit == name)?.1 else 1.0
  figure = digits.to_float() else return false
  last_digit = 0.1.powi(digits.cut('.').1?.size else 0)
  is_near(figure * scale, expected, 0.5001 * last_digit * scale + error)
}

// Rates are rounded, so they may be off by this many nL/s.
const slip = 0.00001

test "each node's row has the model's figures for its cell" (strokes: List<Stroke>, feed: Feed) {
  design = fed_scribble(strokes, feed)
  (flow, model) = (Flow.of(design), Model(design))
  (names, mixtures) = (node_names(flow.network), model.mixtures())
  for index, node in flow.network.nodes {
    cell = node.cell
    [name, place, pressure, inflow, outflow, arrival, blend] =
      node_row(flow, names, index) else panic("it has seven columns")
    expect names.find(name) == index and place == "{cell.x},{cell.y}"
    expect shows(pressure, model.pressure(cell), 1e-6)
    expect shows(inflow, model.inflow(cell), slip) and shows(outflow, model.outflow(cell), slip)
    expect describe(flow, names, cell)[0] == "{name} at {pressure} mbar"
    if inflow == "0.000" and outflow == "0.000" {
      expect arrival == "–" and blend == "–"
      continue
    }

    share = 1e-7 + slip / max(model.inflow(cell), model.outflow(cell))
    expect shows(arrival, mixtures[cell].age, mixtures[cell].oldest * share)
    expect shows(blend, mixtures[cell].percent, 100.0 * share)
    expect describe(flow, names, cell)[3..] == ["Blend   {blend}", "Arrival {arrival}"]
  }
}

test "each channel's row runs downhill, and has the model's figures" (
  strokes: List<Stroke>,
  feed: Feed,
) {
  design = fed_scribble(strokes, feed)
  (flow, model) = (Flow.of(design), Model(design))
  (names, mixtures) = (node_names(flow.network), model.mixtures())
  for index, channel in flow.network.channels {
    [from, to, length, width, rate, travel, blend] =
      channel_row(flow, names, index) else panic("it has seven columns")
    is_forward = model.rate(channel.path[0], channel.path[1]) > 0.0
    path = if is_forward { channel.path } else { channel.path.reversed() }
    expected = model.rate(path[0], path[1])
    widths = links_along(path).map(link => design.links[link]).sorted()
    (least, most) = (widths[0], widths[widths.size - 1])
    expect width == "{least}–{most}" or (width == "{least}" and least == most)
    expect shows(length, 0.5 * F64(widths.size), 0.0) and shows(rate, expected, slip)
    if rate == "0.000" {
      expect travel == "–" and blend == "–"
      continue
    }

    ends = [from, to].map(name => flow.network.nodes[names.find(name) else panic("{name}")].cell)
    expect ends == [path[0], path[path.size - 1]]
    seconds = links_along(path).sum(link => model.volume(link)) / expected
    share = 1e-7 + slip / expected
    expect shows(travel, seconds, seconds * share)
    expect shows(blend, mixtures[path[0]].percent, 100.0 * share)
    if path.size == 2 { continue }  // The cursor can't be on it without being on a node.
    expect describe(flow, names, path[1]) == [
      "Channel {from} → {to}",
      "{length} mm long, {width} µm wide",
      "Flow    {rate} nL/s",
      "Blend   {blend}",
      "Travel  {travel}",
    ]
  }
}
