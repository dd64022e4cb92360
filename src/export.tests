import ./fixtures { Stroke, at, scribble, tee }
import ./grid { Link, links_along, path_through }

test "a channel is one line through its corners, at true size" {
  drawing = svg(Network(tee()), 0.4)
  expect drawing.contains("width='75mm' height='25mm'")
  expect drawing.contains("stroke-width='100' points='250,5250 15250,5250 15250,8250'")
  expect drawing.contains("id='out1' cx='20250' cy='8250'")
}

fn number(text: Str?) -> Int {
  (text else panic("it's missing")).to_int() else panic("not a number")
}

test "the drawing has each link once, at its width" (strokes: List<Stroke>) {
  design = scribble(strokes)
  var drawn = Set<Link>()
  for line in svg(Network(design), 0.4).lines() {
    if not line.starts_with("<polyline") { continue }
    parts = line.split('\'').list()
    corners = parts[3].words().map(point => {
      (x, y) = point.cut(',')
      at(number(x) / 500, number(y) / 500)
    })

    for link in links_along(path_through(corners)) {
      expect not drawn.has(link) and design.links[link] == number(parts[1][..])
      drawn.add(link)
    }
  }

  expect drawn.size == design.links.size
}

test "the drawing has each well once, in the middle of its cell" (strokes: List<Stroke>) {
  design = scribble(strokes)
  drawing = svg(Network(design), 0.4)
  expect drawing.count("<circle") == design.wells.size
  for cell, _ in design.wells {
    expect drawing.contains("cx='{cell.x * 500 + 250}' cy='{cell.y * 500 + 250}' r='200'")
  }
}

test "the wells' diameter changes each circle's radius, and nothing else" (
  strokes: List<Stroke>,
  diameter: Diameter,
) {
  network = Network(scribble(strokes))
  microns = 100 * diameter.units
  expect svg(network, diameter) == svg(network, 0.4).replace("r='200'", "r='{microns / 2}'")
}
