// Puts a flow's figures into words.
import ./flow { Flow }
import ./grid { Cell, cell_microns }
import ./mixing { Liquid }
import ./network { Channel, Network }
import ./rates
import ./slide { Percent, Tenths }
import ./unmixed

const nothing = "–"
const unmixed_flag = "  UNMIXED"

// Names each node by its kind and its place from left to right, as in in1, J2 and out1.
pub fn node_names(network: Network) -> List<Text> {
  var degrees = List.filled(network.nodes.size, 0)
  for channel in network.channels {
    degrees[channel.from] += 1
    degrees[channel.to] += 1
  }

  var names = List<Text>(), counts = Map<Text, Int>()
  for index, node in network.nodes {
    kind = match node.well {
      some(:inlet(_)) => "in"
      some(:outlet(_)) => "out"
      none if degrees[index] == 1 => "end"
      none if degrees[index] == 2 => "ring"
      none => "J"
    }

    counts.increment(kind)
    names.push("{kind}{counts[kind]}")
  }

  names
}

pub fn blend_text(liquid: Liquid?) -> Text {
  if liquid is some(flowing) { "{mixing.shown(flowing.strength)}%" } else { nothing }
}

pub fn spread_text(spread: Percent?) -> Text {
  if spread is some(points) { "±{points}" } else { nothing }
}

pub fn time_text(time: F64?) -> Text {
  seconds = time else return nothing
  if seconds == 0.0 { return "0 s" }
  if seconds < 0.001 { return "{(seconds * 1e6).to_fixed(0)} µs" }
  if seconds < 0.1 { return "{(seconds * 1e3).to_fixed(1)} ms" }
  if seconds < 100.0 { return "{seconds.to_fixed(2)} s" }
  if seconds < 6000.0 { return "{(seconds / 60.0).to_fixed(1)} min" }
  "{(seconds / 3600.0).to_fixed(1)} h"
}

pub fn millimeters(links: Int) -> Tenths { Tenths.units(links * cell_microns / 100) }

pub fn width_text(channel: Channel) -> Text {
  (some(least), some(most)) =
    (channel.widths.min(), channel.widths.max()) else panic("a channel has a link")
  if least == most { "{least}" } else { "{least}–{most}" }
}

// `most_characters` is the most that the column can hold, with its title. At 80 columns, there's
// just room for them all.
pub table Heading | title: Str  | most_characters: u16 {
  from            | "From"      | 7
  to              | "To"        | 7
  length          | "Length mm" | 9
  width           | "Width µm"  | 9
  flow            | "Flow nL/s" | 12
  travel          | "Travel"    | 9
  node            | "Name"      | 7
  cell            | "Cell"      | 6
  pressure        | "mbar"      | 7
  inflow          | "In nL/s"   | 12
  outflow         | "Out nL/s"  | 12
  arrival         | "Arrival"   | 9
  blend           | "Blend"     | 6
  spread          | "Spread"    | 6
}

// The tables have a last column for spreads, if the sample has a diffusivity.
fn spread_column<T>(flow: Flow, take item: T) -> List<T> {
  if flow.sample.diffusivity is none { [] } else { [item] }
}

pub fn channel_headings(flow: Flow) -> List<Heading> {
  headings: List<Heading> = [:from, :to, :length, :width, :flow, :travel, :blend]
  headings + spread_column(flow, Heading.spread)
}

pub fn channel_row(flow: Flow, names: [Text], index: Size) -> List<Text> {
  stream = flow.streams[index]
  channel = flow.network.channels[index]
  texts: List<Text> = [
    names[stream.source()],
    names[stream.destination()],
    "{millimeters(channel.widths.size)}",
    width_text(channel),
    "{rates.shown(stream.rate)}",
    time_text(flow.travel_seconds(index)),
    blend_text(flow.liquid_in(index)),
  ]
  texts + spread_column(flow, spread_text(flow.spread_after(index)))
}

pub fn node_headings(flow: Flow) -> List<Heading> {
  headings: List<Heading> = [:node, :cell, :pressure, :inflow, :outflow, :arrival, :blend]
  headings + spread_column(flow, Heading.spread)
}

pub fn node_row(flow: Flow, names: [Text], index: Size) -> List<Text> {
  // A junction's row has the same figure under In as under Out.
  claim flow.network.nodes[index].well is not none or result[3] == result[4]

  cell = flow.network.nodes[index].cell
  texts: List<Text> = [
    names[index],
    "{cell.x},{cell.y}",
    flow.pressures[index].to_fixed(1),
    "{rates.shown(flow.traffic[index].inflow)}",
    "{rates.shown(flow.traffic[index].outflow)}",
    time_text(flow.liquid_at(index)?.age),
    blend_text(flow.liquid_at(index)),
  ]
  texts + spread_column(flow, spread_text(flow.spread_at(index)))
}

fn describe_channel(flow: Flow, names: [Text], index: Size) -> List<Text> {
  stream = flow.streams[index]
  channel = flow.network.channels[index]
  size = "{millimeters(channel.widths.size)} mm long, {width_text(channel)} µm wide"
  liquid = flow.liquid_in(index)
    else return ["Channel {names[stream.from]} – {names[stream.to]}", size, "No flow"]
  spread = flow.spread_after(index).map(points => ", spread {spread_text(points)} at end") else ""
  [
    "Channel {names[stream.source()]} → {names[stream.destination()]}",
    size,
    "Flow    {rates.shown(stream.rate)} nL/s",
    "Blend   {blend_text(liquid)}{spread}",
    "Travel  {time_text(flow.travel_seconds(index))}",
  ]
}

fn sum_text(streams: [rates.Stream]) -> Text {
  figures = streams.map(stream => rates.shown(stream.rate)).filter(figure => figure > 0)
  if figures.is_empty() {
    nothing
  } else {
    figures.map(figure => figure.text()).join(" + ") + " nL/s"
  }
}

fn describe_node(flow: Flow, names: [Text], index: Size) -> List<Text> {
  title = "{names[index]} at {flow.pressures[index].to_fixed(1)} mbar"
  liquid = flow.liquid_at(index) else return [title, "No flow"]
  spread = flow.spread_at(index).map(points => ", spread {spread_text(points)}") else ""
  warning = if unmixed.places(flow)[index] { unmixed_flag } else { "" }
  [
    title,
    "In      {sum_text(flow.streams.filter(stream => stream.destination() == index))}",
    "Out     {sum_text(flow.streams.filter(stream => stream.source() == index))}",
    "Blend   {blend_text(liquid)}{spread}{warning}",
    "Arrival {time_text(liquid.age)}",
  ]
}

// Returns up to five lines about what's at a cell, or none of them if it's empty.
pub fn describe(flow: Flow, names: [Text], cell: Cell) -> List<Text> {
  if flow.network.nodes.find_where(node => node.cell == cell) is some(index) {
    return describe_node(flow, names, index)
  }

  describe_channel(flow, names, flow.network.channel_at(cell) else return [])
}

// Returns a line about a node, if it's a well. `says_unmixed` has an item for each node. An outlet
// that says UNMIXED leaves out its arrival time, if that's needed to fit in `columns`.
pub fn well_summary(
  flow: Flow,
  names: [Text],
  says_unmixed: [Bool],
  index: Size,
  columns: Size,
) -> Text? {
  liquid = flow.liquid_at(index)
  name = names[index].pad_end(4)
  match try flow.network.nodes[index].well {
    :inlet(inlet) => {
      blend = "{inlet.concentration}%".pad_start(6)
      warning = if flow.has_backflow(index) { "  BACKFLOW" } else { "" }
      "{name} {blend}  {inlet.pressure} mbar{warning}"
    }
    :outlet(outlet) => {
      var goal = ""
      if outlet.target is some(target) {
        is_met = liquid is some(flowing) and mixing.shown(flowing.strength) == target
        goal = if is_met { "  on target" } else { "  target {target}%" }
      }

      warning = if says_unmixed[index] { unmixed_flag } else { "" }
      start = "{name} {blend_text(liquid).pad_start(6)}{warning}"
      whole = "{start}  {time_text(liquid?.age)}{goal}"

      // The last column is kept for the ellipsis that a full panel ends in.
      if says_unmixed[index] and whole.char_count() >= columns { "{start}{goal}" } else { whole }
    }
  }
}
