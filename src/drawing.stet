// Draws the slide. A cell is two columns wide and one row tall, which makes it roughly square.
import extra/tui { Color, Frame, Style }
import ./app { App }
import ./flow { Flow }
import ./grid { Area, Cell, Direction, Link, cell_at, cell_microns, columns, rows }
import ./mixing { Liquid, strength_of }
import ./network { Network }
import ./slide { Percent, Slide, radius_of }
import ./unmixed

// Channels at least this wide get heavy lines.
const wide_microns = 200
const cells_between_arrows = 6
const scroll_margin = 2
const well_shade = Color.numbered(238)  // dark gray

pub const faint = Style { dim: true }
pub const alarm = Style { color: :red, bold: true }

// The cell in the top left corner of the picture.
pub data Scroll { x: Int = 0, y: Int = 0 }

fn scrolled(first: Int, cursor: Int, visible: Int, total: Int) -> Int {
  margin = min(scroll_margin, (visible - 1) / 2)
  following = first.clamp(cursor + margin - visible + 1, cursor - margin)
  following.clamp(0, max(total - visible, 0))
}

// Scrolls as little as it can to keep the cursor in view.
pub fn Scroll.follow(edit self, cursor: Cell, frame: Frame) {
  if frame.columns < 2 or frame.rows < 1 { return }
  @x = scrolled(@x, cursor.x, frame.columns / 2, columns)
  @y = scrolled(@y, cursor.y, frame.rows, rows)
}

// Returns a cell's column and row in the frame.
pub fn Scroll.place(self, cell: Cell) -> (Int, Int) { (2 * (cell.x - @x), cell.y - @y) }

pub fn strongest_inlet(network: Network) -> Percent? {
  network.nodes
    .filter_map(node => if node.well is some(:inlet(inlet)) { inlet.concentration } else { none })
    .max()
}

// Goes from blue for a share of 0, through green, to orange for a share of 1.
pub fn blend_color(share: F64) -> Color {
  stops = [[60.0, 130.0, 255.0], [40.0, 185.0, 120.0], [255.0, 130.0, 20.0]]
  (low, high, part) = if share < 0.5 {
    (stops[0], stops[1], 2.0 * share)
  } else {
    (stops[1], stops[2], 2.0 * share - 1.0)
  }

  levels =
    List.filled_by(3, at => u8((low[at] + (high[at] - low[at]) * part).to_int_clamped(0, 255)))
  :rgb(levels[0], levels[1], levels[2])
}

// Colors go up to the strongest inlet, so that a dilute sample still shows its blends.
pub fn liquid_style(liquid: Liquid?, strongest: Percent?) -> Style {
  (some(flowing), some(top)) = (liquid, strongest) else return Style {}
  share = if top == 0 { 0.0 } else { F64(flowing.strength) / F64(strength_of(top)) }
  Style { color: blend_color(share) }
}

// These are indexed by a bit for each Direction that a link leaves in.
const light_lines = " ╶╷┌╴─┐┬╵└│├┘┴┤┼".char_list()
const heavy_lines = " ╺╻┏╸━┓┳╹┗┃┣┛┻┫╋".char_list()

fn line_glyph(design: Slide, cell: Cell) -> Char {
  var bits = 0, is_wide = true
  for direction in Direction.all {
    neighbor = cell.step(direction) else continue
    width = design.links.get(Link(cell, neighbor)) else continue
    bits += 1 << Int(direction)
    if width < wide_microns { is_wide = false }
  }

  if is_wide { heavy_lines[bits] } else { light_lines[bits] }
}

// Returns the arrow for the cell between these two, or none if that's a corner.
fn arrow(from: Cell, to: Cell) -> Char? {
  if from.y == to.y {
    return if from.x < to.x { '▸' } else { '◂' }
  }

  if from.x == to.x {
    return if from.y < to.y { '▾' } else { '▴' }
  }

  none
}

fn put(edit frame: Frame, place: (Int, Int), glyph: Char, style: Style) {
  frame.put(place.0, place.1, "{glyph}", style)
}

// A well that fits in its own cell has only its symbol.
fn shaded_cells(design: Slide) -> Set<Cell> {
  if 2 * radius_of(design.well_diameter) <= cell_microns { Set() } else { design.cells_in_wells() }
}

fn draw_ground(edit frame: Frame, scroll: Scroll, marked: Area?, shaded: Set<Cell>) {
  for y in scroll.y..scroll.y + frame.rows {
    for x in scroll.x..=scroll.x + frame.columns / 2 {
      cell = cell_at(x, y) else continue
      (column, row) = scroll.place(cell)

      // These dots show a well even on a terminal that has no colors.
      if shaded.has(cell) { frame.put(column, row, "::", faint) }
      if marked is some(area) and area.has(cell) {
        is_edge = x == area.from.x or x == area.to.x or y == area.from.y or y == area.to.y
        if is_edge {
          put(edit frame, (column, row), '░', Style { color: :magenta, dim: true })
        }
      } else if x % 2 == 0 and y % 2 == 0 and not shaded.has(cell) {
        put(edit frame, (column, row), '·', faint)
      }
    }
  }
}

// `path` has to run downstream.
fn draw_channel(
  edit frame: Frame,
  scroll: Scroll,
  design: Slide,
  path: [Cell],
  is_flowing: Bool,
  style: Style,
) {
  var next_arrow = min(2, path.size / 2)
  for at in 1..path.size {
    link = Link(path[at - 1], path[at])
    if link.first.y == link.second.y {
      (column, row) = scroll.place(link.first)
      put(
        edit frame,
        (column + 1, row),
        if design.links[link] >= wide_microns { '━' } else { '─' },
        style,
      )
    }

    if at == path.size - 1 { break }
    var glyph = line_glyph(design, path[at])
    if is_flowing and at >= next_arrow and arrow(path[at - 1], path[at + 1]) is some(head) {
      glyph = head
      next_arrow = at + cells_between_arrows
    }

    put(edit frame, scroll.place(path[at]), glyph, style)
  }
}

pub fn draw_slide(edit frame: Frame, scroll: Scroll, app: App) {
  design = app.current.design
  flow = app.current.flow
  strongest = strongest_inlet(flow.network)
  draw_ground(edit frame, scroll, app.marked_area(), shaded_cells(design))

  for index in 0..flow.streams.size {
    liquid = flow.liquid_in(index)
    style = liquid_style(liquid, strongest)
    draw_channel(edit frame, scroll, design, flow.downstream_path(index), liquid is not none, style)
  }

  is_unmixed = unmixed.places(flow)
  for index, node in flow.network.nodes {
    glyph = match node.well {
      some(:inlet(_)) => '●'
      some(:outlet(_)) => '◎'
      none => line_glyph(design, node.cell)
    }

    // Reverse video stands out even on a terminal that has no colors.
    style = if is_unmixed[index] {
      Style { ..alarm, reverse: true }
    } else {
      liquid_style(flow.liquid_at(index), strongest)
    }

    put(edit frame, scroll.place(node.cell), glyph, style)
  }
}

// Puts a background behind what's been drawn in the wells. This comes last, so nothing hides it.
pub fn shade_wells(edit frame: Frame, scroll: Scroll, design: Slide) {
  shaded = shaded_cells(design)
  if shaded.is_empty() { return }
  for row, runs in frame.runs() {
    glyphs = runs.flat_map(run => run.text.char_list().map(glyph => (glyph, run.style)))
    for column, (glyph, style) in glyphs {
      cell = cell_at(scroll.x + column / 2, scroll.y + row) else continue
      if not shaded.has(cell) { continue }

      // A light terminal's usual color would be lost on the shade.
      color: Color = if style.color is :usual { :white } else { style.color }
      put(edit frame, (column, row), glyph, Style { ..style, color, background: well_shade })
    }
  }
}
