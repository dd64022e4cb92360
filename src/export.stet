// The channel paths as an SVG drawing at true size, whose unit is 1 µm. Black is what's etched.
import markup
import ./grid { cell_microns, columns, rows }
import ./network { Channel, Network }
import ./readout { node_names }
import ./slide { Diameter, radius_of }

fn center(index: Int) -> Int { index * cell_microns + cell_microns / 2 }

// Returns a line for each part of the channel that has one width.
fn polylines(channel: Channel) -> List<Html> {
  path = channel.path
  var lines = List<Html>(), corners = copy path[..1]
  for at, width in channel.widths {
    ends_part = channel.widths.get(at + 1) != width
    if ends_part or (path[at].x != path[at + 2].x and path[at].y != path[at + 2].y) {
      corners.push(path[at + 1])
    }

    if ends_part {
      points = corners.map(cell => "{center(cell.x)},{center(cell.y)}").join(" ")
      lines.push("<polyline stroke-width='{width}' points='{points}'/>\n")
      corners = [path[at + 1]]
    }
  }

  lines
}

pub fn svg(network: Network, well_diameter: Diameter) -> Text {
  channels = network.channels.flat_map(polylines)
  var wells = List<Html>()
  for index, name in node_names(network) {
    node = network.nodes[index]
    if node.well is none { continue }
    (x, y) = (center(node.cell.x), center(node.cell.y))
    wells.push("<circle id='{name}' cx='{x}' cy='{y}' r='{radius_of(well_diameter)}'/>\n")
  }

  (width, height) = (columns * cell_microns, rows * cell_microns)
  drawing: Html = """
    <svg xmlns='http://www.w3.org/2000/svg' viewBox='0 0 {width} {height}'
      width='{width / 1000}mm' height='{height / 1000}mm'>
    <g id='channels' fill='none' stroke='black' stroke-linecap='square'>
    {channels}</g>
    <g id='wells'>
    {wells}</g>
    </svg>
    """
  "{drawing.text()}\n"
}
