// The cells that a large well takes up, as the screen shows them.
import ./fixtures { Place, Stroke, at, long_tee, scribble, square }
import ./grid { Cell }
import ./screens { Terminal, open }
import ./slide { Diameter, Slide }

// Returns the cells whose two columns are both shaded. Nothing else on the screen may be.
fn Terminal.shaded_cells(edit self) -> Set<Cell> {
  var halves = List<Cell>()
  for row, runs in @render().runs() {
    for column, style in runs.flat_map(run => run.text.char_list().map(_ => run.style)) {
      if style.background is :usual { continue }
      halves.push(at(@screen.scroll.x + (column - 1) / 2, @screen.scroll.y + row - 1))
    }
  }

  cells = Set.of(halves)
  expect halves.size == 2 * cells.size
  cells
}

// Whether a circle has any point of a cell strictly inside it. This tries one every 50 µm.
fn reaches_into(center: Cell, diameter: Diameter, cell: Cell) -> Bool {
  if center.distance(cell) > 4 { return false }
  for x in 10 * (cell.x - center.x) - 5..=10 * (cell.x - center.x) + 5 {
    for y in 10 * (cell.y - center.y) - 5..=10 * (cell.y - center.y) + 5 {
      if x * x + y * y < diameter.units.pow(2) { return true }
    }
  }

  false
}

test "a well's cells stand out, and its channel, symbol, name and the cursor show there" {
  var terminal = open(long_tee())
  plain = terminal.text_at(at(90, 25))
  cursor = terminal.render().cursor
  expect terminal.shaded_cells().is_empty() and terminal.press("p0.5\r") == plain
  for (size, count) in [("0.6", 5), ("0.7", 5), ("0.8", 9), ("1.5", 9), ("1.6", 21), ("3.0", 45)] {
    _ = terminal.press("p{size}\r")
    expect terminal.render().cursor == cursor

    // This brings the whole well into view.
    text = terminal.press("LJ")
    shaded = terminal.shaded_cells()
    expect shaded.size == count and shaded == Set.of(terminal.design().hole_at(at(90, 25)).cells())
    expect text.contains("───▸───────◎:out1")
    terminal = open(terminal.design())
    _ = terminal.text_at(at(90, 25))
  }
}

test "wells may pass the slide's edge and overlap, and one that's erased leaves no shading" {
  var terminal = open(Slide())
  _ = terminal.press("p3.0\rHKi\r\r")
  expect terminal.shaded_cells() == square(at(0, 0), at(3, 3)).difference(Set.of([at(3, 3)]))
  text = terminal.press("llo\rhhx")
  expect terminal.shaded_cells() == square(at(0, 0), at(5, 3)).difference(Set.of([at(5, 3)]))

  // With no colors, the dots show the same cells.
  expect text.lines()[1..6].map(line => line.char_list()[1..15].map(glyph => "{glyph}").join(""))
    == [
      "::::◎:out1::· ",
      "::::::::::::  ",
      "::::::::::::· ",
      "::::::::::    ",
      "·   ·   ·   · ",
    ]
  expect text.contains("Inside a well.") and terminal.press("J").contains("Bare plastic.")
}

test "just the cells that the circles reach are shaded, and that hides nothing" (
  strokes: List<Stroke>,
  diameter: Diameter,
  corner: (Place, Place),
) {
  design = scribble(strokes.first_items(8), scale: 2)
  var terminal = open(design)
  terminal.screen.app.jump_to(at(corner.0, corner.1))
  plain = terminal.press("mJLm")
  large = terminal.press("p{diameter}\r").lines().map(line => line.char_list())
  expected = square(at(0, 0), at(14, 13)).filter(cell => {
    diameter > 0.5 and design.wells.any((center, _) => reaches_into(center, diameter, cell))
  })

  expect terminal.shaded_cells() == expected
  for row, line in plain.lines()[..15] {
    for column, glyph in line.char_list() {
      expect large[row][column] == glyph or (glyph is ' ' | '·' and large[row][column] == ':')
    }
  }
}
