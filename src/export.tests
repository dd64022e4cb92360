import ./fixtures { Stroke, at, draw, long_tee, outlet, scribble, tee }
import ./grid { links_along, path_through }
import ./slide { Diameter }
import ./version { version_of }

fn exported(design: Slide) -> Text { svg(version_of(design)) }

// These are in µm.
data Polyline { width: F64, points: List<(F64, F64)> }

fn microns(text: Str?) -> F64 {
  (text else panic("it's missing")).to_float() else panic("not a number")
}

fn polylines_in(drawing: Str) -> List<Polyline> {
  drawing.lines().filter(line => line.starts_with("<polyline")).map(line => {
    parts = line.split('\'').list()
    points = parts[3].words().map(point => (microns(point.cut(',').0), microns(point.cut(',').1)))
    Polyline { width: microns(parts[1][..]), points }
  })
}

fn cell_of(place: F64) -> Int { (place / 500.0).floor().to_int() else panic("not finite") }

// A black rectangle, from its least to its greatest x and y, in µm.
data Patch { x: (F64, F64), y: (F64, F64) }

// Reads the channels as a viewer would. A square cap carries a line half its width past its end,
// and so does a square corner.
fn black_of(design: Slide) -> List<Patch> {
  drawing = exported(design)
  expect drawing.contains("<g id='channels' fill='none' stroke='black' stroke-linecap='square'>")
  var patches = List<Patch>()
  for line in polylines_in(drawing) {
    half = line.width / 2.0
    for index, (x, y) in line.points[1..] {
      (last_x, last_y) = line.points[index]
      expect (x == last_x) != (y == last_y)
      patches.push(Patch {
        x: (min(x, last_x) - half, max(x, last_x) + half),
        y: (min(y, last_y) - half, max(y, last_y) + half),
      })
    }
  }

  patches
}

// Returns where the black begins and ends, going down the slide at this x.
fn cut_at(patches: [Patch], x: F64) -> List<(F64, F64)> {
  var spans = List<(F64, F64)>()
  for patch in patches.filter(patch => patch.x.0 < x < patch.x.1).sorted_by(patch => patch.y.0) {
    if edit spans.last() is some(last) and patch.y.0 <= last.1 {
      last.1 = max(last.1, patch.y.1)
    } else {
      spans.push(patch.y)
    }
  }

  spans
}

// No two edges are closer than 0.5 µm, so these cuts miss nothing.
fn expect_same_shape(actual: [Patch], expected: [Patch]) {
  for patch in actual + expected {
    for x in [patch.x.0 + 0.25, patch.x.1 + 0.25] {
      expect cut_at(actual, x) == cut_at(expected, x)
    }
  }
}

// How far a link's black passes the middle of one of its cells.
fn past_middle(design: Slide, link: Link, cell: Cell) -> F64 {
  here = design.links.filter_map((other, width) => {
    if other.touches(cell) { (other.first.x == other.second.x, F64(width)) } else { none }
  })

  if here.size == 1 { return F64(design.links[link]) / 2.0 }
  is_upright = link.first.x == link.second.x
  here.filter(other => other.0 != is_upright).map(other => other.1 / 2.0).max() else 0.0
}

// A plain model of the black, with a rectangle for each link.
fn modeled_black(design: Slide) -> List<Patch> {
  design.links.map((link, width) => {
    (x, y) = (F64(500 * link.first.x + 250), F64(500 * link.first.y + 250))
    (back, on) = (past_middle(design, link, link.first), past_middle(design, link, link.second))
    half = F64(width) / 2.0
    if link.first.y == link.second.y {
      Patch { x: (x - back, x + 500.0 + on), y: (y - half, y + half) }
    } else {
      Patch { x: (x - half, x + half), y: (y - back, y + 500.0 + on) }
    }
  })
}

test "a channel is one line through its corners, at true size" {
  drawing = exported(tee())
  expect drawing.contains("width='75mm' height='25mm'")
  expect drawing.contains("stroke-width='100' points='250,5250 15250,5250 15250,8250'")
  expect drawing.contains("id='out1' cx='20250' cy='8250'")
}

test "the drawing has each link once, at its width" (strokes: List<Stroke>) {
  design = scribble(strokes)
  var drawn = Set<Link>()
  for line in polylines_in(exported(design)) {
    corners = line.points.map(((x, y)) => at(cell_of(x), cell_of(y)))
    for link in links_along(path_through(corners)) {
      expect not drawn.has(link) and F64(design.links[link]) == line.width
      drawn.add(link)
    }
  }

  expect drawn.size == design.links.size
}

test "the drawing has each well once, in the middle of its cell" (strokes: List<Stroke>) {
  design = scribble(strokes)
  drawing = exported(design)
  expect drawing.count("<circle") == design.wells.size
  for cell, _ in design.wells {
    expect drawing.contains("cx='{cell.x * 500 + 250}' cy='{cell.y * 500 + 250}' r='200'")
  }
}

test "the wells' diameter changes each circle's radius, and nothing else" (
  strokes: List<Stroke>,
  diameter: Diameter,
) {
  var design = scribble(strokes)
  small = exported(design)
  design.set_well_diameter(diameter)
  expect exported(design) == small.replace("r='200'", "r='{100 * diameter.units / 2}'")
}

test "a neck is as long as it was drawn" {
  var design = long_tee()
  design.set_width(design.links.keys(), 400)
  draw(edit design, [at(20, 12), at(21, 12)], 10)
  draw(edit design, [at(20, 38), at(23, 38)], 10)
  black = black_of(design)
  widths_at = each(
    (10_249.9, [400.0, 400.0]),
    (10_250.1, [10.0, 10.0]),
    (10_749.9, [10.0, 10.0]),
    (10_750.1, [400.0, 10.0]),
    (11_749.9, [400.0, 10.0]),
    (11_750.1, [400.0, 400.0]),
  )

  expect cut_at(black, widths_at.0).map(span => span.1 - span.0) == widths_at.1
}

test "a wide channel ends at the far wall of a narrow one that it turns into" {
  var design = Slide()
  draw(edit design, [at(2, 2), at(6, 2)], 400)
  draw(edit design, [at(6, 2), at(6, 6)], 100)
  var expected: List<Patch> = [
    Patch { x: (1050.0, 3300.0), y: (1050.0, 1450.0) },
    Patch { x: (3200.0, 3300.0), y: (1450.0, 3300.0) },
  ]
  expect_same_shape(black_of(design), expected)

  draw(edit design, [at(6, 2), at(10, 2)], 20)
  expected.push(Patch { x: (3300.0, 5260.0), y: (1240.0, 1260.0) })
  expect_same_shape(black_of(design), expected)
}

test "a slide of one width has square corners and tips" {
  expect_same_shape(black_of(long_tee()), [
    Patch { x: (1200.0, 30_300.0), y: (6200.0, 6300.0) },
    Patch { x: (1200.0, 30_300.0), y: (19_200.0, 19_300.0) },
    Patch { x: (30_200.0, 30_300.0), y: (6200.0, 19_300.0) },
    Patch { x: (30_200.0, 45_300.0), y: (12_700.0, 12_800.0) },
  ])
}

test "the black is each link's own rectangle, and nothing else" (strokes: List<Stroke>) {
  design = scribble(strokes)
  expect_same_shape(black_of(design), modeled_black(design))
}

test "so it is for every way that narrow, odd and wide links can meet in a cell" {
  var design = Slide()
  for neighbor in at(1, 1).neighbors() {
    width = each(0, 10, 55, 400)
    if width > 0 { draw(edit design, [at(1, 1), neighbor], width) }
  }

  if each(false, true) { design.set_well(at(1, 1), outlet()) }
  expect_same_shape(black_of(design), modeled_black(design))
}

test "a straight channel has the width that was drawn, from middle to middle" (widths: [Width; 6]) {
  var design = Slide()
  for x, width in widths { draw(edit design, [at(x, 0), at(x + 1, 0)], width) }
  black = black_of(design)
  for x, width in widths {
    for along in [250.1, 749.9] {
      half = F64(width) / 2.0
      expect cut_at(black, F64(500 * x) + along) == [(250.0 - half, 250.0 + half)]
    }
  }
}
