import ./fixtures { Stroke, at, draw, long_tee, scribble, tee }
import ./grid { Link, links_along, path_through }
import ./slide { Slide }

test "a channel is one line through its corners, at true size" {
  drawing = svg(Network(tee()), 0.4)
  expect drawing.contains("width='75mm' height='25mm'")
  expect drawing.contains("stroke-width='100' points='250,5250 15250,5250 15250,8250'")
  expect drawing.contains("id='out1' cx='20250' cy='8250'")
}

fn number(text: Str?) -> Int {
  (text else panic("it's missing")).to_int() else panic("not a number")
}

test "the drawing has each link once, at its width" (strokes: List<Stroke>) {
  design = scribble(strokes)
  var drawn = Set<Link>()
  for line in svg(Network(design), 0.4).lines() {
    if not line.starts_with("<polyline") { continue }
    parts = line.split('\'').list()
    corners = parts[3].words().map(point => {
      (x, y) = point.cut(',')
      at(number(x) / 500, number(y) / 500)
    })

    for link in links_along(path_through(corners)) {
      expect not drawn.has(link) and design.links[link] == number(parts[1][..])
      drawn.add(link)
    }
  }

  expect drawn.size == design.links.size
}

test "the drawing has each well once, in the middle of its cell" (strokes: List<Stroke>) {
  design = scribble(strokes)
  drawing = svg(Network(design), 0.4)
  expect drawing.count("<circle") == design.wells.size
  for cell, _ in design.wells {
    expect drawing.contains("cx='{cell.x * 500 + 250}' cy='{cell.y * 500 + 250}' r='200'")
  }
}

test "the wells' diameter changes each circle's radius, and nothing else" (
  strokes: List<Stroke>,
  diameter: Diameter,
) {
  network = Network(scribble(strokes))
  microns = 100 * diameter.units
  expect svg(network, diameter) == svg(network, 0.4).replace("r='200'", "r='{microns / 2}'")
}

// A black rectangle, from its least to its greatest x and y, in µm.
data Patch { x: (F64, F64), y: (F64, F64) }

fn microns(text: Str?) -> F64 {
  (text else panic("it's missing")).to_float() else panic("not a number")
}

// Reads the channels as a viewer would. A square cap carries a line half its width past its end,
// and so does a square corner.
fn black_of(design: Slide) -> List<Patch> {
  drawing = svg(Network(design), design.well_diameter)
  expect drawing.contains("<g id='channels' fill='none' stroke='black' stroke-linecap='square'>")
  var patches = List<Patch>()
  for line in drawing.lines() {
    if not line.starts_with("<polyline") { continue }
    parts = line.split('\'').list()
    half = microns(parts[1][..]) / 2.0
    points = parts[3].words().map(point => (microns(point.cut(',').0), microns(point.cut(',').1)))
    for index, (x, y) in points[1..] {
      (last_x, last_y) = points[index]
      expect (x == last_x) != (y == last_y)
      patches.push(Patch {
        x: (min(x, last_x) - half, max(x, last_x) + half),
        y: (min(y, last_y) - half, max(y, last_y) + half),
      })
    }
  }

  patches
}

// Returns where the black begins and ends, going down the slide at this x.
fn cut_at(patches: [Patch], x: F64) -> List<(F64, F64)> {
  var spans = List<(F64, F64)>()
  for patch in patches.filter(patch => patch.x.0 < x < patch.x.1).sorted_by(patch => patch.y.0) {
    if edit spans.last() is some(last) and patch.y.0 <= last.1 {
      last.1 = max(last.1, patch.y.1)
    } else {
      spans.push(patch.y)
    }
  }

  spans
}

// No two edges are closer than 0.5 µm, so these cuts miss nothing.
fn expect_same_shape(actual: [Patch], expected: [Patch]) {
  for patch in actual + expected {
    for x in [patch.x.0 + 0.25, patch.x.1 + 0.25] {
      expect cut_at(actual, x) == cut_at(expected, x)
    }
  }
}

test "a neck is as long as it was drawn" {
  var design = long_tee()
  design.set_width(design.links.keys(), 400)
  draw(edit design, [at(20, 12), at(21, 12)], 10)
  draw(edit design, [at(20, 38), at(23, 38)], 10)
  black = black_of(design)
  widths_at = each(
    (10_249.9, [400.0, 400.0]),
    (10_250.1, [10.0, 10.0]),
    (10_749.9, [10.0, 10.0]),
    (10_750.1, [400.0, 10.0]),
    (11_749.9, [400.0, 10.0]),
    (11_750.1, [400.0, 400.0]),
  )

  expect cut_at(black, widths_at.0).map(span => span.1 - span.0) == widths_at.1
}

test "a wide channel ends at the far wall of a narrow one that it turns into" {
  var design = Slide()
  draw(edit design, [at(2, 2), at(6, 2)], 400)
  draw(edit design, [at(6, 2), at(6, 6)], 100)
  var expected: List<Patch> = [
    Patch { x: (1050.0, 3300.0), y: (1050.0, 1450.0) },
    Patch { x: (3200.0, 3300.0), y: (1450.0, 3300.0) },
  ]
  expect_same_shape(black_of(design), expected)

  draw(edit design, [at(6, 2), at(10, 2)], 20)
  expected.push(Patch { x: (3300.0, 5260.0), y: (1240.0, 1260.0) })
  expect_same_shape(black_of(design), expected)
}

test "a slide of one width has square corners and tips" {
  expect_same_shape(black_of(long_tee()), [
    Patch { x: (1200.0, 30_300.0), y: (6200.0, 6300.0) },
    Patch { x: (1200.0, 30_300.0), y: (19_200.0, 19_300.0) },
    Patch { x: (30_200.0, 30_300.0), y: (6200.0, 19_300.0) },
    Patch { x: (30_200.0, 45_300.0), y: (12_700.0, 12_800.0) },
  ])
}
