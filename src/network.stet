// A slide as a graph. Its nodes are the wells, the junctions and the tips of dead ends, and a
// channel runs from one node to the next.
import math { pi }
import ./grid { Cell, Link, cell_microns, links_along }
import ./slide { Slide, Well, Width }

pub const depth_microns = 50

// That of water at 20 °C, in Pa·s. The sample is taken to flow as water does.
const viscosity = 0.001

pub data Node { cell: Cell, well: Well? }

// `path` runs from the node at index `from` to the one at `to`, whichever way the liquid goes.
// `widths` has an item for each step along it.
pub data Channel {
  from: Size,
  to: Size,
  path: List<Cell>,
  widths: List<Width>,
  resistance: F64,     // mbar per nL/s
  volume: F64,         // nL
  mixing_length: F64,  // µm
}

// The nodes are sorted from left to right, and the order in which things were drawn leaves no
// trace.
pub data Network { nodes: List<Node>, channels: List<Channel> }

// Returns the resistance of one link in mbar per nL/s, for laminar flow in a rectangular duct.
pub fn link_resistance(width: Width) -> F64 {
  short = F64(min(width, depth_microns))
  long = F64(max(width, depth_microns))

  // This is the sum of tanh(nπ·long / 2·short) / n⁵ over odd n. From n = 5 on, the tanh is 1.
  angle = pi * long / (2.0 * short)
  series = angle.tanh() + (3.0 * angle).tanh() / 243.0 + 0.000_408_536_5
  wall_factor = 1.0 - 192.0 / pi.powi(5) * short / long * series

  // One Pa·s per µm³ is 10,000 mbar per nL/s.
  10_000.0 * 12.0 * viscosity * F64(cell_microns) / (long * short.powi(3) * wall_factor)
}

// In nL.
fn link_volume(width: Width) -> F64 { F64(width * depth_microns * cell_microns) / 1e6 }

// A link's volume over its width squared, in µm. The greater this is, the more a flow evens out.
pub fn link_mixing_length(width: Width) -> F64 { F64(depth_microns * cell_microns) / F64(width) }

fn is_node(design: Slide, cell: Cell) -> Bool {
  design.wells.has(cell) or design.joined_to(cell).size != 2
}

// Follows a channel from `start` through its neighbor `second`, to a node or back to `start`.
fn follow(design: Slide, start: Cell, second: Cell) -> List<Cell> {
  var path: List<Cell> = [start, second]
  var previous = start, here = second
  while here != start and not is_node(design, here) {
    next = design.joined_to(here).first_where(cell => cell != previous)
      else panic("a cell that isn't a node has two links")
    (previous, here) = (here, next)
    path.push(here)
  }

  path
}

// Returns paths that cover each link once. A ring with no node starts and ends at its first cell.
fn trace_paths(design: Slide) -> List<List<Cell>> {
  var cells = Set<Cell>()
  for link, _ in design.links { cells.extend([link.first, link.second]) }

  var paths = List<List<Cell>>(), traced = Set<Link>()
  nodes_first = cells.map(cell => (not is_node(design, cell), cell)).sorted()
  for (_, start) in nodes_first {
    for second in design.joined_to(start) {
      if traced.has(Link(start, second)) { continue }
      path = follow(design, start, second)
      traced.extend(links_along(path))
      paths.push(path)
    }
  }

  paths
}

pub fn Network.new(design: Slide) -> Network {
  paths = trace_paths(design)
  var ends = Set.of(design.wells.keys())
  for path in paths { ends.extend([path[0], path[path.size - 1]]) }
  cells = ends.keys().sorted()

  channels = paths.map(path => {
    widths = links_along(path).map(link => design.links[link])
    Channel {
      from: cells.partition_point(cell => cell < path[0]),
      to: cells.partition_point(cell => cell < path[path.size - 1]),
      path,
      widths,
      resistance: widths.sum(link_resistance),
      volume: widths.sum(link_volume),
      mixing_length: widths.sum(link_mixing_length),
    }
  })

  Network { nodes: cells.map(cell => Node { cell, well: design.wells.get(cell) }), channels }
}

// Returns the index of the channel at a cell, unless there are several.
pub fn Network.channel_at(self, cell: Cell) -> Size? {
  index = try @channels.find_where(channel => channel.path.has(cell))
  if @channels[index + 1..].any(channel => channel.path.has(cell)) { none } else { index }
}

// A slide with its own network, for code that needs both.
pub type Traced { pub readonly design: Slide, pub readonly network: Network }
  claim identical(@network, Network(@design))

pub fn Traced.new(take design: Slide) -> Traced {
  claim identical(result.design, old design)

  Traced { network: Network(design), design }
}
