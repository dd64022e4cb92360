// Writes names beside the wells, and a figure beside each channel, wherever there's room.
import extra/tui { Frame, Style }
import ./drawing { Scroll, liquid_style, strongest_inlet }
import ./flow { Flow }
import ./rates
import ./readout

pub table Figure | title: Str {
  blend          | "blends"
  rate           | "flows in nL/s"
  time           | "travel times"
  width          | "widths in µm"
  spread         | "spreads at far ends"
  hidden         | "no labels"
}

fn Figure.is_known(self, flow: Flow) -> Bool {
  self is not :spread or flow.sample.diffusivity is not none
}

// Blends stand in for spreads while the sample has no diffusivity.
pub fn Figure.shown_for(self, flow: Flow) -> Figure {
  if @is_known(flow) { self } else { :blend }
}

pub fn Figure.next(self, flow: Flow) -> Figure {
  later = Figure.all[Int(@shown_for(flow)) + 1..].first_where(figure => figure.is_known(flow))
  later else Figure.all[0]
}

fn Figure.for_channel(self, flow: Flow, index: Size) -> Text? {
  match self {
    :blend => readout.blend_text(try flow.liquid_in(index))
    :rate => rates.shown(flow.streams[index].rate).text()
    :time => readout.time_text(try flow.travel_seconds(index))
    :width => readout.width_text(flow.network.channels[index])
    :spread => readout.spread_text(try flow.spread_after(index))
    :hidden => none
  }
}

// The places in a frame, by column and row, that a label mustn't cover.
type Layout { taken: Set<(Int, Int)> = Set() }

// A label needs an empty column on each side, which also keeps it off the lines between cells.
fn Layout.try_put(
  edit self,
  edit frame: Frame,
  place: (Int, Int),
  text: Str,
  style: Style,
) -> Bool {
  (start, row) = place
  size = text.char_count()
  if start < 0 or start + size > frame.columns or row < 0 or row >= frame.rows { return false }
  needed = List.filled_by(size + 2, at => (start - 1 + at, row))
  if needed.any(spot => @taken.has(spot)) { return false }
  @taken.extend(needed[1..size + 1])
  frame.put(start, row, text, style)
  true
}

// `places` are those of a channel's cells. The label goes as near the first as it can.
fn Layout.put_along(edit self, edit frame: Frame, places: [(Int, Int)], text: Str, style: Style) {
  size = text.char_count()
  for at in min(2, places.size / 2)..places.size {
    (column, row) = places[at]
    spots = if places[at - 1].1 == row {
      [(column - size / 2, row - 1), (column - size / 2, row + 1)]
    } else {
      [(column + 2, row), (column - 1 - size, row)]
    }

    for spot in spots {
      if @try_put(edit frame, spot, text, style) { return }
    }
  }
}

pub fn draw_labels(edit frame: Frame, scroll: Scroll, flow: Flow, figure: Figure) {
  if figure is :hidden { return }
  var layout = Layout {}
  layout.taken.extend(flow.network.nodes.map(node => scroll.place(node.cell)))
  for channel in flow.network.channels {
    layout.taken.extend(channel.path.map(cell => scroll.place(cell)))
  }

  for index, name in readout.node_names(flow.network) {
    node = flow.network.nodes[index]
    if node.well is none { continue }
    (column, row) = scroll.place(node.cell)
    for spot in [
      (column + 2, row),
      (column - 1 - name.size, row),
      (column, row - 1),
      (column, row + 1),
    ] {
      if layout.try_put(edit frame, spot, name, Style { bold: true }) { break }
    }
  }

  strongest = strongest_inlet(flow.network)
  for index in 0..flow.streams.size {
    text = figure.for_channel(flow, index) else continue
    var places = flow.downstream_path(index).map(cell => scroll.place(cell))
    if figure is :spread { places.reverse() }
    layout.put_along(edit frame, places, text, liquid_style(flow.liquid_in(index), strongest))
  }
}
