// The channel paths as an SVG drawing at true size, whose unit is 1 µm. Black is what's etched.
import markup
import ./grid { Cell, Link, cell_microns, columns, rows }
import ./network { Channel }
import ./readout { node_names }
import ./slide { Slide, Tenths, Width, radius_of }
import ./version { Version }

fn center(index: Int) -> Int { index * cell_microns + cell_microns / 2 }

// In µm.
fn half_of(width: Width) -> Tenths { Tenths.units(5 * width) }

// How far a line that comes straight from `from` is black past the middle of its last cell, in µm.
// That's to the far wall of the widest link that it meets at right angles.
fn overrun(design: Slide, from: Cell, last: Cell, width: Width) -> Tenths {
  joined = design.joined_to(last)
  if joined.size == 1 { return half_of(width) }
  sideways = joined.filter(cell => cell.x != from.x and cell.y != from.y)
  widest = sideways.map(cell => design.links[Link(last, cell)]).max() else return 0
  half_of(widest)
}

fn coordinate(index: Int, shift: Tenths) -> Text {
  (Tenths.units(10 * center(index)) + shift).text().without_trailing_zeros()
}

// A square cap adds half of a line's width, so the line has to stop that far short of its black.
fn end_point(design: Slide, from: Cell, last: Cell, width: Width) -> Text {
  shift = overrun(design, from, last, width) - half_of(width)
  (across, down) = ((last.x - from.x).sign(), (last.y - from.y).sign())
  "{coordinate(last.x, shift * across)},{coordinate(last.y, shift * down)}"
}

fn polyline(design: Slide, corners: [Cell], width: Width) -> Html {
  last = corners.size - 1
  var points = corners.map(cell => "{center(cell.x)},{center(cell.y)}")
  points[0] = end_point(design, corners[1], corners[0], width)
  points[last] = end_point(design, corners[last - 1], corners[last], width)
  "<polyline stroke-width='{width}' points='{points.join(" ")}'/>\n"
}

// Returns a line for each part of the channel that has one width.
fn polylines(design: Slide, channel: Channel) -> List<Html> {
  path = channel.path
  var lines = List<Html>(), corners = copy path[..1]
  for at, width in channel.widths {
    ends_part = channel.widths.get(at + 1) != width
    if ends_part or (path[at].x != path[at + 2].x and path[at].y != path[at + 2].y) {
      corners.push(path[at + 1])
    }

    if ends_part {
      lines.push(polyline(design, corners, width))
      corners = [path[at + 1]]
    }
  }

  lines
}

pub fn svg(version: Version) -> Text {
  (design, network) = (version.design, version.flow.network)
  channels = network.channels.flat_map(channel => polylines(design, channel))
  radius = radius_of(design.well_diameter)
  var wells = List<Html>()
  for index, name in node_names(network) {
    node = network.nodes[index]
    if node.well is none { continue }
    (x, y) = (center(node.cell.x), center(node.cell.y))
    wells.push("<circle id='{name}' cx='{x}' cy='{y}' r='{radius}'/>\n")
  }

  (width, height) = (columns * cell_microns, rows * cell_microns)
  drawing: Html = """
    <svg xmlns='http://www.w3.org/2000/svg' viewBox='0 0 {width} {height}'
      width='{width / 1000}mm' height='{height / 1000}mm'>
    <g id='channels' fill='none' stroke='black' stroke-linecap='square'>
    {channels}</g>
    <g id='wells'>
    {wells}</g>
    </svg>
    """
  "{drawing.text()}\n"
}
