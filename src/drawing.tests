import ./fixtures { Feed, Stroke, at, draw, fed_scribble, head_on, inlet, outlet, scribble, tee }
import ./model { Model }
import ./readout
import ./screens { open }

// The glyph and the style in each column of each row.
type Picture { lines: List<List<(Char, Style)>> }

fn Picture.new(app: App) -> Picture {
  var frame = Frame.new((90, 24))
  draw_slide(edit frame, Scroll {}, app)
  lines = frame.runs().map(runs => {
    runs.flat_map(run => run.text.char_list().map(glyph => (glyph, run.style)))
  })

  Picture { lines }
}

fn Picture.at(self, cell: Cell) -> (Char, Style) { @lines[cell.y][2 * cell.x] }

table pointing(glyph: Char) -> Direction? {
  '▸'  => :right
  '▾'  => :down
  '◂'  => :left
  '▴'  => :up
  else => none
}

// Returns how many cells are in dead ends.
fn expect_still_dead_ends(design: Slide) -> Size {
  app = App(design)
  (picture, flow) = (Picture(app), app.current.flow)
  names = readout.node_names(flow.network)
  dead = Model(design).dead_cells()
  for cell in dead {
    (glyph, style) = picture.at(cell)
    expect pointing(glyph) is none and style == Style {}
    expect readout.describe(flow, names, cell).last() == "No flow"
  }

  for index, channel in flow.network.channels {
    if not channel.path.any(cell => dead.has(cell)) { continue }
    expect flow.streams[index].rate == 0
    expect readout.channel_row(flow, names, index)[4..] == ["0.000", "–", "–"]
  }

  dead.size
}

test "a loop shows no flow, whether it's on a stem, at a junction or at a well" {
  var design = tee()
  loops: List<(List<Cell>, Size)> = [
    ([at(9, 10), at(9, 6), at(13, 2), at(9, 6)], 19),
    ([at(30, 10), at(34, 6), at(30, 10)], 15),
    ([at(40, 16), at(44, 20), at(40, 16)], 15),
  ]
  (corners, cells) = loops[each(0..3)]
  draw(edit design, corners, each(10, 400))
  expect expect_still_dead_ends(design) == cells
}

test "no dead end shows a flow, whatever its shape" (first: Stroke, others: List<Stroke>) {
  // With wells only at the ends of one stroke, many of the others form dead ends with loops.
  strokes = [first] + others.first_items(6)
  var design = scribble(strokes.map(stroke => Stroke { ..stroke, well: none }), scale: 2)
  design.set_well(at(2 * first.from.0, 2 * first.from.1), inlet(10_000, 100))
  design.set_well(at(2 * first.to.0, 2 * first.to.1), outlet())
  _ = expect_still_dead_ends(design)
}

test "every arrow points to a lower pressure" (strokes: List<Stroke>, feed: Feed) {
  design = fed_scribble(strokes.first_items(6), feed, scale: 2)
  (picture, model) = (Picture(App(design)), Model(design))
  for link, _ in design.links {
    for cell in [link.first, link.second] {
      direction = pointing(picture.at(cell).0) else continue
      expect cell.step(direction) is some(next) and model.rate(cell, next) > 0.0004
    }
  }
}

test "water is blue, the strongest inlet is orange and half of that is green" {
  var design = tee()
  design.set_well(at(0, 10), inlet(20, each(100, 4)))
  picture = Picture(App(design))
  expect picture.at(at(5, 22)).1.color == :rgb(60, 130, 255)
  expect picture.at(at(5, 10)).1.color == :rgb(255, 130, 20)
  expect picture.at(each(at(30, 16), at(35, 16))).1.color == :rgb(40, 185, 120)
}

test "arrows point downstream" {
  var terminal = open(tee(), (100, 40))
  text = terminal.press("")
  expect text.contains("●───▸──") and text.contains("├───▸──")
  expect text.find_bytes("▾") is some(down) and text.find_bytes("▴") is some(up) and down < up
}

test "the screen says that a loop at a dead end has no flow, until it's given an outlet" {
  var terminal = open(tee(), (100, 40))
  still = terminal.press("lJjjj kkkLKHJ ll")
  expect still.contains("Channel J1 – J1") and still.contains("No flow")
  expect not still.lines()[..10]
    .any(line => line.contains("▸") or line.contains("▴") or line.contains("%"))
  flowing = terminal.press("o\r")
  expect flowing.lines()[..10].any(line => line.contains("▴")) and not flowing.contains("No flow")
}

test "unmixed places stand out on the slide" {
  var terminal = open(head_on(), (120, 50))
  _ = terminal.press(each("", "p3\r"))
  expect terminal.text_at(at(30, 20)).contains("±50.0  UNMIXED")
  for y in [10, 30] {
    expect terminal.text_at(at(30, y)).contains("±45.1  UNMIXED")
  }

  runs = terminal.render().runs().flat_map(row => row)
  expect runs.filter(run => run.style.reverse).map(run => run.text) == ["◎", "┼", "◎"]
}
