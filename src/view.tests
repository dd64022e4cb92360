// A Session runs the view with no terminal.
import ./example
import ./fixtures {
  Place, Stroke, at, crossing, draw, gradient_tree, inlet, long_tee, outlet, plain_tee, pushed_back,
  scribble, square, tee,
}
import ./grid { Cell }
import ./readout
import ./slide { Diameter, Sample, Slide, Well }
import ./slide_file
import ./unmixed

type Terminal { screen: Screen, session: ui.Session }

fn open(design: Slide, size: (Int, Int) = (80, 24)) -> Terminal {
  var terminal = Terminal { screen: Screen(App(design)), session: ui.Session.new(size) }
  _ = terminal.press("")
  terminal
}

fn Terminal.render(edit self) -> tui.Frame {
  @session.render((edit provider) => with ui.View = edit provider {
    show(edit @screen, (edit _, _) => {})
  })
}

// Returns the text on the screen after these keys.
fn Terminal.press(edit self, keys: Str) -> Text {
  @session.send_keys(keys, uses_alt: false)
  @render().text()
}

fn Terminal.design(self) -> Slide { @screen.app.current.design }

test "the pen draws while it's down, and joins what it crosses" {
  var terminal = open(Slide())
  expect terminal.press(" lll").contains("PEN DOWN")
  expect terminal.press(" hk \x1b[B\x1b[B").contains("╶───┼─╴")
}

test "arrows point downstream" {
  var terminal = open(tee(), (100, 40))
  text = terminal.press("")
  expect text.contains("●───▸──") and text.contains("├───▸──")
  expect text.find_bytes("▾") is some(down) and text.find_bytes("▴") is some(up) and down < up
}

test "the picture scrolls to keep the cursor in view, and no further" {
  var terminal = open(Slide())
  _ = terminal.press("LJ".repeat(40))
  expect terminal.screen.app.cursor == at(149, 49)
  expect terminal.render().cursor is some((77, _))
  _ = terminal.press("H")
  expect terminal.render().cursor is some((67, _))
}

test "n goes through the wells from left to right, and then starts again" {
  var terminal = open(plain_tee())
  for well in [at(2, 12), at(2, 38), at(90, 25), at(2, 12)] {
    _ = terminal.press("n")
    expect terminal.screen.app.cursor == well
  }
}

test "on a bare slide n stays put, and Shift with an arrow leaps as far as the edge" {
  var terminal = open(Slide())
  (right, down, up) = ("\x1b[1;2C", "\x1b[1;2B", "\x1b[1;2A")
  for (key, cell) in [
    ("n", at(2, 2)),
    (right, at(7, 2)),
    (down, at(7, 7)),
    (up, at(7, 2)),
    (up, at(7, 0)),
  ] {
    _ = terminal.press(key)
    expect terminal.screen.app.cursor == cell
  }
}

test "x at a junction erases all of its links, and one u brings them back" {
  var terminal = open(plain_tee())
  terminal.screen.app.jump_to(at(60, 25))
  expect terminal.press("x").contains("out1      –  – ") and terminal.design().links.size == 169
  expect terminal.press("u").contains("out1  50.0%  9.85 s") and terminal.design().links.size == 172
}

test "a channel of one link between two junctions can't be picked, but it's in the table" {
  var design = Slide()
  for y in [4, 5] {
    draw(edit design, [at(2, y), at(20, y)])
    design.set_well(at(20, y), outlet())
  }

  draw(edit design, [at(10, 4), at(10, 5)])
  design.set_well(at(2, 4), inlet(20, 100))
  design.set_well(at(2, 5), inlet(10, 0))
  var terminal = open(design)
  terminal.screen.app.jump_to(at(10, 4))
  expect terminal.press("X").contains("Put the cursor on one channel first.")
  expect table_lines(terminal.press("t")).has("J1 J2 0.5 100 80.296 31.1 ms 100.0%")
}

test "an inlet takes two numbers, and an empty answer keeps the old one" {
  var terminal = open(Slide())
  expect terminal.press("i12.5\r").contains("Inlet concentration")
  _ = terminal.press("80%\r")
  expect terminal.design().wells.get(at(2, 2)) == inlet(12.5, 80)
  _ = terminal.press("i\r7\r")
  expect terminal.design().wells.get(at(2, 2)) == inlet(12.5, 7)
}

test "an outlet's target can be set, kept and taken away" {
  var terminal = open(Slide())
  _ = terminal.press("o30\ro\r")
  expect terminal.design().wells.get(at(2, 2)) == outlet(30)
  _ = terminal.press("onone\r")
  expect terminal.design().wells.get(at(2, 2)) == outlet()
}

test "a bad number leaves the question open, and Esc changes nothing" {
  var terminal = open(Slide())
  keys = each("i-1", "i10000.1", "i1.25", "i5\r100.1", "oq", "w9", "w401", "w50.5", "g50", "g-1")
  expect terminal.press("{keys}\r").contains("Esc cancels")
  expect not terminal.press("\x1b").contains("Esc cancels")
  expect terminal.design() == Slide() and terminal.screen.app.pen_width == 100
}

test "d takes a diffusivity and a limit, which are undone as one step" {
  var terminal = open(Slide())
  expect terminal.press("d400\r").contains("Largest spread allowed")
  _ = terminal.press("\r")
  expect terminal.design().sample == Sample { diffusivity: 400, max_spread: 1 }
  _ = terminal.press("d10000\r50\rd1\r0.1\r")
  expect terminal.design().sample == Sample { diffusivity: 1, max_spread: 0.1 }
  _ = terminal.press("ud\r\rg2\r")
  expect terminal.design().sample == Sample { diffusivity: 10_000, max_spread: 50 }
}

test "a diffusivity of none takes no second question, and keeps the limit for next time" {
  var terminal = open(Slide())
  expect not terminal.press("d400\r2.5\rdnone\r").contains("Esc cancels")
  expect terminal.design().sample.diffusivity is none
  _ = terminal.press("d30\r\r")
  expect terminal.design().sample == Sample { diffusivity: 30, max_spread: 2.5 }
}

test "d refuses a bad number, and Esc at either question changes nothing" {
  var terminal = open(tee())
  (keys, title) = each(
    ("0", "diffusivity"),
    ("10001", "diffusivity"),
    ("2.5", "diffusivity"),
    ("400", "Largest spread"),
    ("400\r0", "Largest spread"),
    ("400\r50.1", "Largest spread"),
    ("400\r1.25", "Largest spread"),
    ("400\rnone", "Largest spread"),
  )
  expect terminal.press("d{keys}\r").contains(title)
  expect not terminal.press("\x1b").contains("Esc cancels") and terminal.design() == tee()
}

test "p offers the wells' present size, and each new size is one step to undo" {
  var terminal = open(each(Slide(), example.two_blends()))
  expect terminal.press("p").contains("│ 0.4 ")
  expect terminal.press("1.6\rp").contains("│ 1.6 ")
  for (keys, tenths) in [("\r", 16), ("p2\r", 20), ("u", 16), ("u", 4), ("r", 16)] {
    _ = terminal.press(keys)
    expect terminal.design().well_diameter.units == tenths
  }
}

test "p refuses a bad size, and Esc leaves the size as it was" {
  var terminal = open(long_tee())
  _ = terminal.press("p1.6\r")
  before = terminal.design()
  answer = each("0.3", "3.1", "1.25", "big")
  expect terminal.press("p{answer}\r").contains("Type 0.4 to 3.0 mm")
  expect not terminal.press("\x1b").contains("Esc cancels") and terminal.design() == before
}

test "the pen's width is used for new links, and W gives it to a whole channel" {
  var terminal = open(Slide())
  expect terminal.press(" llw250\rll ").contains("╶────━━━╸")
  expect terminal.press("W").contains("╺━━━━━━━╸")
  expect terminal.design().links.values() == [250, 250, 250, 250]
  expect terminal.press("jW").contains("Put the cursor on one channel")
  expect not terminal.press("j").contains("Put the cursor")
}

test "at a junction, neither W nor X picks a channel" {
  var terminal = open(tee())
  terminal.screen.app.jump_to(at(30, 16))
  expect terminal.press(each("w250\rW", "X")).contains("Put the cursor on one channel")
  expect terminal.design() == tee()
}

test "the panels follow the cursor and each edit" {
  var terminal = open(tee(25))
  expect terminal.press("").contains("out1  50.0%  2.01 s  target 25.0%")
  expect terminal.press("").contains("in1  100.0%  20.0 mbar")
  expect terminal.press("nnl").contains("Channel in1 → J1")
  expect terminal.press("hi\r50\r").contains("out1  25.0%  2.01 s  on target")
}

test "on a bare slide, the panel of wells says how to add them" {
  var terminal = open(Slide())
  text = terminal.press("")
  expect text.contains("Press i to add an inlet.") and text.contains("Press o to add an outlet.")
}

test "a ring that meets nothing is one still channel, from a node of its own" {
  var terminal = open(Slide())
  at_node = terminal.press(" lljjhhkk ")
  expect at_node.contains("ring1 at 0.0 mbar") and at_node.contains("No flow")
  beside = terminal.press("l")
  expect ["Channel ring1 – ring1", "4.0 mm long, 100 µm wide", "No flow"].all(
    line => beside.contains(line)
  )
}

test "an inlet that's pushed back is flagged, even with six outlets" {
  var design = Slide()
  draw(edit design, [at(2, 4), at(34, 4)])
  design.set_well(at(2, 4), inlet(50, 100))
  design.set_well(at(34, 4), inlet(0.1, 0))
  for x in 8..32 by 4 {
    draw(edit design, [at(x, 4), at(x, 9)], 30)
    design.set_well(at(x, 9), outlet(40))
  }

  var terminal = open(design)
  expect terminal.press("").contains("in2    0.0%  0.1 mbar  BACKFLOW")
}

// Returns a channel with a short branch to each of these wells.
fn comb(wells: [Well]) -> Slide {
  var design = Slide()
  for index, well in wells {
    draw(edit design, [at(0, 4), at(2 * index, 6)])
    design.set_well(at(2 * index, 6), well)
  }

  design
}

test "however many wells there are, backflow is flagged and each well's line can be seen" (
  wells: [Well; 12],
  left_out: Place,
  sample: Sample,
) {
  var design = comb(wells[2 * left_out..])
  design.sample = sample
  var terminal = open(design)
  flow = terminal.screen.app.current.flow
  names = readout.node_names(flow.network)
  has_backflow = List.filled_by(names.size, index => flow.has_backflow(index)).has(true)
  for index in 0..names.size {
    line = readout.well_summary(flow, names, unmixed.tainted_outlets(flow), index, 38) else continue
    terminal.screen.app.jump_to(flow.network.nodes[index].cell)
    text = terminal.press("")
    expect text.contains(line) and text.contains("BACKFLOW") == has_backflow
  }
}

test "the tables list channels and junctions, and Enter goes to one" {
  var terminal = open(tee())
  expect terminal.press("t")
    .words()
    .list()
    .join(" ")
    .contains("J1 out1 5.0 100 102.090 0.24 s 50.0%")
  expect terminal.press("\x1b[C").contains("30,16")
  expect terminal.press("\x1b[B\x1b[B\r").contains("J1 at 7.1 mbar")
  expect terminal.press("t\x1b[B\r").contains("Channel in2 → J1")
}

// The junction has 36 mbar, and a quarter of its flow is sample. Two channels run leftward.
fn uneven_tee() -> Slide {
  var design = tee()
  design.set_well(at(0, 10), inlet(45, 100))
  design.set_well(at(0, 22), outlet())
  design.set_well(at(40, 16), inlet(43.5, 0))
  design
}

// Returns a table's headings and rows, with one space between their columns.
fn table_lines(screen: Str) -> List<Text> {
  lines = screen.lines().map(line => line.replace("│", " ").words().list().join(" "))
  copy lines[2..lines.find("") else panic("the table is short")]
}

test "each row of the tables has its own figures, under their headings" {
  var terminal = open(uneven_tee())
  expect table_lines(terminal.press("t")) == [
    "From To Length mm Width µm Flow nL/s Travel Blend",
    "in1 J1 18.0 100 35.732 2.52 s 100.0%",
    "J1 out1 18.0 100 142.926 0.63 s 25.0%",
    "in2 J1 5.0 100 107.195 0.23 s 0.0%",
  ]
  expect table_lines(terminal.press("\x1b[C")) == [
    "Name Cell mbar In nL/s Out nL/s Arrival Blend",
    "in1 0,10 45.0 0.000 35.732 0 s 100.0%",
    "out1 0,22 0.0 142.926 0.000 1.43 s 25.0%",
    "J1 30,16 36.0 142.926 142.926 0.80 s 25.0%",
    "in2 40,16 43.5 0.000 107.195 0 s 0.0%",
  ]
}

// Four short, wide channels meet at the cursor, and lead to these wells.
fn cross(wells: [Well; 4], arm: Int) -> Slide {
  var design = Slide()
  for direction in Direction.all {
    end = at(2 + arm * direction.dx, 2 + arm * direction.dy)
    draw(edit design, [at(2, 2), end], 400)
    design.set_well(end, wells[Int(direction)])
  }

  design
}

test "all three flows into a junction can be read at 80 columns" {
  var terminal = open(cross([inlet(100, 0), outlet(), inlet(100, 100), inlet(100, 0)], 2))
  text = terminal.press("")
  expect text.count("9596.030") == 3 and text.contains("28788.090") and text.contains("Arrival")
}

test "every word of the cursor's panel and the tables is whole at 80 columns" (
  wells: [Well; 4],
  has_junction: Bool,
  sample: Sample,
) {
  // A well in the middle has the largest flows that there can be.
  var design = cross(wells, 1)
  design.sample = sample
  if not has_junction {
    design.set_well(at(2, 2), each(outlet(), inlet(10_000, 100)))
  }

  var terminal = open(design)
  flow = terminal.screen.app.current.flow
  names = readout.node_names(flow.network)

  screen = terminal.press("").lines().map(line => Text(line))
  top = screen.find_where(line => line.contains("At the cursor")) else panic("it has that panel")
  shown = screen[top + 1..].filter_map(line => line.split_text("│").get(1).map(part => Text(part)))
  expect shown.join(" ").words().list()
    == readout.describe(flow, names, at(2, 2)).join(" ").words().list()

  expect table_lines(terminal.press("t"))
    == [readout.channel_headings(flow).join(" ")]
      + List.filled_by(4, index => readout.channel_row(flow, names, index).join(" "))
  expect table_lines(terminal.press("\x1b[C"))
    == [readout.node_headings(flow).join(" ")]
      + List.filled_by(5, index => readout.node_row(flow, names, index).join(" "))
}

test "z folds the marked area to meet a target, and u takes it back" {
  var terminal = open(tee(25))
  expect terminal.press("z").contains("Mark an area first")
  expect terminal.press("mLLLLJJ").contains("opposite corner")
  folded = terminal.press("mz")
  expect folded.contains("Folded in 36.0 mm. Every target is met.")
    and folded.contains("out1  25.0%")
  expect terminal.press("g12\r").contains("A zigzag would") and terminal.design().gap == 1
  expect terminal.press("u\x1bz").contains("Mark an area first") and terminal.design() == tee(25)
}

test "p refuses a size that would crowd a zigzag, and z then folds clear of that size" {
  var terminal = open(tee(25))
  _ = terminal.press("mLLLLJJmz")
  folded = terminal.design()
  expect terminal.press("p3\r").contains("A well of that size would be too close to a zigzag.")
  expect terminal.design() == folded
  expect terminal.press("up3\rz").contains("Folded in 36.0 mm. Every target is met.")
  expect terminal.design().zigzags[0].path.all(cell => cell.distance(at(0, 10)) > 4)
}

test "the example meets both of its targets with wells for tubing" {
  var terminal = open(example.two_blends())
  expect terminal.press("p1.6\rKmLLLLLLJJjjzz").count("on target") == 2
}

test "z says what it changed, and whether that was enough" {
  var terminal = open(tee(25))
  expect terminal.press("mLLLLJJmzz").contains("Every outlet is already on target.")
  expect terminal.press("no40\rz").contains("Let out 27.0 mm. Every target is met.")
  expect terminal.press("o1\rz").contains("Press z again to try to get closer.")
}

test "two zigzags from one press of z are one step to undo and redo" {
  var terminal = open(pushed_back(15))
  expect terminal.press("Jm" + "L".repeat(11) + "lllJjjjm").contains("BACKFLOW")
  text = terminal.press("z")
  folded = terminal.design()
  expect folded.zigzags.size == 2 and not text.contains("BACKFLOW") and text.contains("out1  74.9%")
  expect text.contains("Folded in 88.0 mm. Press z again to try to get closer.")
  expect terminal.press("z").contains("No zigzag in the marked area would bring the blends closer.")
  _ = terminal.press("u")
  expect terminal.design() == pushed_back(15)
  _ = terminal.press("r")
  expect terminal.design() == folded
}

test "the example takes two presses of z, with the keys that README.md gives" {
  var terminal = open(example.two_blends())
  _ = terminal.press("KmLLLLLLJJjjz")
  expect terminal.design().zigzags.size == 1
  text = terminal.press("z")
  expect terminal.design().zigzags.size == 2
  expect text.contains("out1  40.0%") and text.contains("out2  68.0%")
}

test "v goes through the figures that label the channels" {
  var terminal = open(tee(), (100, 40))
  expect terminal.press("").count("50.0%") == 2  // The other is in the outlet's summary.
  expect terminal.press("v").contains("102.090")
  expect terminal.press("v").contains("0.24 s")
  expect terminal.press("vv").count("50.0%") == 1
}

fn Terminal.text_at(edit self, cell: Cell) -> Text {
  @screen.app.jump_to(cell)
  @press("")
}

test "the cursor's panel and both tables give the spread, for a channel at its far end" {
  var terminal = open(long_tee())
  expect terminal.text_at(at(60, 25)).contains("Blend   50.0%, spread ±50.0")
  expect terminal.text_at(at(62, 25)).contains("Blend   50.0%, spread ±25.4 at end")
  expect terminal.text_at(at(90, 25)).contains("Blend   50.0%, spread ±25.4")
  _ = terminal.press(" l ")  // That's a dead end.
  expect table_lines(terminal.press("t")).map(line => line.words().list().last_items(2).join(" "))
    == ["Blend Spread", "100.0% ±0.0", "0.0% ±0.0", "50.0% ±25.4", "– –"]
  expect table_lines(terminal.press("\x1b[C"))
      .map(line => line.words().list().last_items(2).join(" "))
    == ["Blend Spread", "100.0% ±0.0", "0.0% ±0.0", "50.0% ±50.0", "50.0% ±25.4", "– –"]
}

test "the wells' size changes no figure, and a well doesn't join a channel that it covers" {
  var terminal = open(long_tee())
  figures = ["43.642 nL/s", "Arrival 9.85 s", "50.0%, spread ±25.4"]
  small = terminal.text_at(at(90, 25))
  large = terminal.press("p3\r")
  expect terminal.design().well_diameter == 3
  expect terminal.press("lK JJ kk").contains("No flow")
  expect terminal.design().links.size == long_tee().links.size + 10
  for text in [small, large, terminal.text_at(at(90, 25))] {
    expect figures.all(figure => text.contains(figure))
  }
}

test "the longest times and the highest pressures are whole beside a spread, at 80 columns" {
  // One narrow link holds back the flow through a long, wide channel.
  var design = Slide()
  design.sample.diffusivity = 1
  for y in 10..49 by 2 {
    draw(edit design, [at(0, y), at(149, y + 1), at(0, y + 2 - y / 48)], 400)
  }

  draw(edit design, [at(0, 0), at(0, 10)], 10)
  design.set_well(at(0, 0), inlet(10_000, 100))
  design.set_well(at(100, 49), inlet(9_999.9, 100))
  var terminal = open(design)
  flow = terminal.screen.app.current.flow
  names = readout.node_names(flow.network)
  expect table_lines(terminal.press("t"))[1] == readout.channel_row(flow, names, 0).join(" ")
  expect table_lines(terminal.press("\x1b[C"))[1..]
    == List.filled_by(names.size, index => readout.node_row(flow, names, index).join(" "))
}

test "v has a view of the spreads, but only while there's a diffusivity" {
  var terminal = open(long_tee(), (200, 60))
  text = terminal.press("vvvv")
  expect text.contains("spreads at far ends") and text.count("±0.0") == 2
  expect text.lines()[25].char_list()[170..].has('±') and text.lines()[25].contains("±25.4")
  hidden = terminal.press("dnone\r")
  expect not hidden.contains("±") and not hidden.contains("spread") and hidden.contains("blends")
  expect not terminal.press("t").contains("Spread") and terminal.press("tu") == text
  expect terminal.press("rvvvv").contains("no labels")
}

test "an unmixed outlet says so in both panels, until the limit allows what it shows" {
  var terminal = open(long_tee())
  expect not terminal.text_at(at(60, 25)).contains("±50.0  UNMIXED")
  text = terminal.text_at(at(90, 25))
  expect text.contains("±25.4  UNMIXED") and text.contains("out1  50.0%  UNMIXED  9.85 s")
  expect terminal.press("d2000\r\r").contains("±1.7  UNMIXED")
  expect not terminal.press("d\r1.7\r").contains("UNMIXED")
  expect terminal.press("d\r1.6\r").count("UNMIXED") == 2
  hidden = terminal.press("dnone\r")
  expect not hidden.contains("UNMIXED") and not hidden.contains("±")
  expect terminal.press("u").count("UNMIXED") == 2
}

test "UNMIXED leaves room for a target, and takes the arrival time's place only if it must" {
  var narrow = open(long_tee(target: 100)), wide = open(long_tee(target: 100), (100, 24))
  expect narrow.press("").contains("out1  50.0%  UNMIXED  target 100.0% ")
  expect wide.press("").contains(" s  target 100.0%") and wide.press("").contains("UNMIXED")
}

test "a gradient tree's middle outlets say UNMIXED, even when only their split is" {
  var terminal = open(gradient_tree())
  expect terminal.text_at(at(70, 25)).contains("±38.3  UNMIXED")
  for y in [17, 33] {
    expect terminal.text_at(at(140, y)).contains("±24.3  UNMIXED")
  }

  for y in [4, 46] { expect terminal.text_at(at(140, y)).contains("±0.0    ") }
  text = terminal.press(each("", "d\r30\r"))
  expect text.contains("out2  66.5%  UNMIXED") and text.contains("out3  33.5%  UNMIXED")
  expect text.count("UNMIXED") == 2
  expect text.find_bytes("out1 100.0%") is some(first)
    and text.find_bytes("out2  66.5%") is some(second)
    and first < second
}

test "unmixed places stand out on the slide" {
  var terminal = open(crossing(), (120, 50))
  _ = terminal.press(each("", "p3\r"))
  expect terminal.text_at(at(30, 20)).contains("±50.0  UNMIXED")
  for y in [10, 30] {
    expect terminal.text_at(at(30, y)).contains("±45.1  UNMIXED")
  }

  runs = terminal.render().runs().flat_map(row => row)
  expect runs.filter(run => run.style.reverse).map(run => run.text) == ["◎", "┼", "◎"]
}

test "an unmixed outlet isn't crowded out of the panel by others" {
  var design = long_tee()
  for x in 10..40 by 5 {
    draw(edit design, [at(x, 12), at(x, 8)], 10)
    design.set_well(at(x, 8), outlet(100))
  }

  var terminal = open(design)
  expect terminal.press("").lines().any(line => line.contains("out7") and line.contains("UNMIXED"))
}

// Marks the area around a long tee's last channel, and puts the cursor on that.
fn Terminal.mark_outlet_channel(edit self) {
  for corner in [at(61, 0), at(89, 49)] {
    @screen.app.jump_to(corner)
    _ = @press("m")
  }

  @screen.app.jump_to(at(75, 25))
}

test "f folds a channel until it mixes, and u takes it back" {
  var terminal = open(long_tee())
  terminal.mark_outlet_channel()
  text = terminal.press("f")
  expect text.contains("Folded in 30.0 mm. The spread is ±1.0, within the limit.")
  expect text.contains("out1  50.0%") and not text.contains("UNMIXED")
  folded = terminal.design()
  expect terminal.press("f").contains("already within the limit") and terminal.design() == folded
  expect terminal.text_at(at(90, 25)).contains("50.0%, spread ±1.0")
  expect terminal.press("u").contains("UNMIXED") and terminal.design() == long_tee()
}

test "f may move a blend, and z mends that without f's zigzag, even after reopening" {
  var terminal = open(long_tee(water: 18, target: 54.9))
  terminal.mark_outlet_channel()
  expect terminal.press("").contains("out1  54.9%  UNMIXED  on target")
  text = terminal.press("f")
  expect text.contains("Folded in 29.0 mm. The spread is ±0.9") and text.contains("out1  59.2%")
  folded = terminal.design()

  terminal = open(slide_file.decode(slide_file.encode(folded)))
  terminal.mark_outlet_channel()
  expect terminal.press("z").contains("No zigzag") and terminal.design() == folded
  _ = terminal.press("HK".repeat(20) + "m" + "LJ".repeat(30))
  while terminal.press("z").contains("Press z again") {}
  text_after = terminal.press("")
  expect ["54.6", "54.7", "54.8", "54.9", "55.0", "55.1", "55.2"].any(
    blend => text_after.contains("out1  {blend}%")
  )
  expect terminal.design().zigzags[0] == folded.zigzags[0]

  terminal.screen.app.jump_to(folded.zigzags[0].shape.start)
  expect terminal.press("x").contains("Unfolded the zigzag.")
  expect not terminal.design().zigzags.has(folded.zigzags[0])
}

test "f folds clear of a large outlet" {
  var terminal = open(long_tee())
  _ = terminal.press("p3\r")
  terminal.screen.app.jump_to(at(79, 20))
  _ = terminal.press("mLLJJmKH")
  expect terminal.press("f").contains("Folded in 15.0 mm.")

  // The outlet reaches to column 87.
  expect terminal.design().zigzags[0].path.map(cell => cell.x).max() == 85
}

test "f stops short of pushing an inlet back" {
  var terminal = open(long_tee(water: 7))
  terminal.mark_outlet_channel()
  text = terminal.press("d40\r\rf")
  expect text.contains("Folded in 4.0 mm. The spread is ±3.4, still over the limit.")
  expect text.contains("out1  99.8%  UNMIXED") and not text.contains("BACKFLOW")
  folded = terminal.design()
  expect terminal.press("f").contains("can't be improved") and terminal.design() == folded
}

test "f says what it lacks, and changes nothing" {
  var design = long_tee()
  draw(edit design, [at(70, 10), at(80, 10)])
  var terminal = open(design)
  expect terminal.press("dnone\rf").contains("press d")
  expect terminal.press("uf").contains("Mark an area first")
  expect terminal.press("mlmf").contains("Put the cursor on one channel")
  for (cell, words) in [
    (at(60, 25), "Put the cursor on one channel"),
    (at(75, 10), "Nothing flows in this channel"),
    (at(75, 25), "can't be improved: the marked area has no room"),
  ] {
    terminal.screen.app.jump_to(cell)
    expect terminal.press("f").contains(words) and terminal.design() == design
  }
}

test "having nothing to do is said in green, and being unable to help in bold red" {
  var terminal = open(plain_tee(50))
  _ = terminal.press("d400\r\rmLm")
  (green, red) = (Style { color: :green }, Style { color: :red, bold: true })
  no_room = "This channel can't be improved: the marked area has no room to lengthen it."
  for (cell, key, message, style) in [
    (at(7, 2), "z", "Every outlet is already on target.", green),
    (at(3, 12), "f", "This channel's spread is already within the limit.", green),
    (at(75, 25), "f", no_room, red),
  ] {
    terminal.screen.app.jump_to(cell)
    _ = terminal.press(key)
    status = terminal.render().runs()[23][0]
    expect status.text.trim_end() == message and status.style == style
  }
}

test "s slows both inlets until the outlet is mixed, and u takes it back" {
  var terminal = open(long_tee())
  expect terminal.press("dnone\rs").contains("press d")
  text = terminal.press("us")
  expect text.contains("Slowed to 3.5 mbar") and text.count("%  3.5 mbar") == 2
  expect text.contains("out1  50.0%") and not text.contains("UNMIXED")
  slowed = terminal.design()
  expect terminal.press("s").contains("Nothing is unmixed.") and terminal.design() == slowed
  expect terminal.press("u").count("20.0 mbar") == 2 and terminal.design() == long_tee()
}

test "where s can't help, it names a place that's unmixed" {
  var terminal = open(crossing())
  expect terminal.press("s").contains("J1 at 30,20 is unmixed.") and terminal.design() == crossing()
}

test "each channel is labeled with its own figure" {
  // The sample's arm is on row 10, and the outlet's on row 22.
  var terminal = open(uneven_tee(), (100, 40))
  for (key, sample, mixed) in [
    ("", "100.0%", "25.0%"),
    ("v", "35.732", "142.926"),
    ("v", "2.52 s", "0.63 s"),
  ] {
    lines = terminal.press(key).lines().map(line => Text(line))
    expect lines[10..13].any(line => line.contains(sample))
    expect lines[19..25].any(line => line.contains(mixed))
  }
}

test "a width's label gives the range, if the channel has several" {
  var terminal = open(Slide())
  text = terminal.press(" LLw250\rLL Jw30\r HH vvv")
  expect text.lines()[2..5].any(line => line.contains("100–250"))
  expect text.lines()[7..10].any(line => line.contains("30"))
}

test "the screen says that a loop at a dead end has no flow, until it's given an outlet" {
  var terminal = open(tee(), (100, 40))
  still = terminal.press("lJjjj kkkLKHJ ll")
  expect still.contains("Channel J1 – J1") and still.contains("No flow")
  expect not still.lines()[..10]
    .any(line => line.contains("▸") or line.contains("▴") or line.contains("%"))
  flowing = terminal.press("o\r")
  expect flowing.lines()[..10].any(line => line.contains("▴")) and not flowing.contains("No flow")
}

// Returns the cells whose two columns are both shaded. Nothing else on the screen may be.
fn Terminal.shaded_cells(edit self) -> Set<Cell> {
  var halves = List<Cell>()
  for row, runs in @render().runs() {
    for column, style in runs.flat_map(run => run.text.char_list().map(_ => run.style)) {
      if style.background is :usual { continue }
      halves.push(at(@screen.scroll.x + (column - 1) / 2, @screen.scroll.y + row - 1))
    }
  }

  cells = Set.of(halves)
  expect halves.size == 2 * cells.size
  cells
}

test "a well's cells stand out, and its channel, symbol, name and the cursor show there" {
  var terminal = open(long_tee())
  plain = terminal.text_at(at(90, 25))
  cursor = terminal.render().cursor
  expect terminal.shaded_cells().is_empty() and terminal.press("p0.5\r") == plain
  for (size, count) in [("0.6", 5), ("0.7", 5), ("0.8", 9), ("1.5", 9), ("1.6", 21), ("3.0", 45)] {
    _ = terminal.press("p{size}\r")
    expect terminal.render().cursor == cursor

    // This brings the whole well into view.
    text = terminal.press("LJ")
    shaded = terminal.shaded_cells()
    expect shaded.size == count and shaded == Set.of(terminal.design().hole_at(at(90, 25)).cells())
    expect text.contains("───▸───────◎:out1")
    terminal = open(terminal.design())
    _ = terminal.text_at(at(90, 25))
  }
}

test "wells may pass the slide's edge and overlap, and one that's erased leaves no shading" {
  var terminal = open(Slide())
  _ = terminal.press("p3.0\rHKi\r\r")
  expect terminal.shaded_cells() == square(at(0, 0), at(3, 3)).difference(Set.of([at(3, 3)]))
  text = terminal.press("llo\rhhx")
  expect terminal.shaded_cells() == square(at(0, 0), at(5, 3)).difference(Set.of([at(5, 3)]))

  // With no colors, the dots show the same cells.
  expect text.lines()[1..6].map(line => line.char_list()[1..15].map(glyph => "{glyph}").join(""))
    == [
      "::::◎:out1::· ",
      "::::::::::::  ",
      "::::::::::::· ",
      "::::::::::    ",
      "·   ·   ·   · ",
    ]
  expect text.contains("Inside a well.") and terminal.press("J").contains("Bare plastic.")
}

// Whether a circle has any point of a cell strictly inside it. This tries one every 50 µm.
fn reaches_into(center: Cell, diameter: Diameter, cell: Cell) -> Bool {
  if center.distance(cell) > 4 { return false }
  for x in 10 * (cell.x - center.x) - 5..=10 * (cell.x - center.x) + 5 {
    for y in 10 * (cell.y - center.y) - 5..=10 * (cell.y - center.y) + 5 {
      if x * x + y * y < diameter.units.pow(2) { return true }
    }
  }

  false
}

test "just the cells that the circles reach are shaded, and that hides nothing" (
  strokes: List<Stroke>,
  diameter: Diameter,
  corner: (Place, Place),
) {
  design = scribble(strokes.first_items(8), scale: 2)
  var terminal = open(design)
  terminal.screen.app.jump_to(at(corner.0, corner.1))
  plain = terminal.press("mJLm")
  large = terminal.press("p{diameter}\r").lines().map(line => line.char_list())
  expected = square(at(0, 0), at(14, 13)).filter(cell => {
    diameter > 0.5 and design.wells.any((center, _) => reaches_into(center, diameter, cell))
  })

  expect terminal.shaded_cells() == expected
  for row, line in plain.lines()[..15] {
    for column, glyph in line.char_list() {
      expect large[row][column] == glyph or (glyph is ' ' | '·' and large[row][column] == ':')
    }
  }
}

test "a label never hides a channel or a well" (strokes: List<Stroke>) {
  var terminal = open(scribble(strokes, scale: 2))
  labeled = terminal.press("").lines().map(line => line.char_list())
  for row, line in terminal.press("vvvv").lines() {
    if row == 0 { continue }  // The title names the figure.
    for column, glyph in line.char_list() {
      expect glyph is ' ' | '·' or labeled[row][column] == glyph
    }
  }
}

test "the example meets both of its targets, by the keys in the README" {
  var terminal = open(example.two_blends())
  expect terminal.press("KmLLLLLLJJjjzz").count("on target") == 2
}

test "? lists the keys" {
  var terminal = open(Slide())
  text = terminal.press("?")
  expect help.lines().all(line => text.contains(line))
  expect ["p", "d", "f", "s"].all(key => text.contains("│ {key}      "))
  expect text.contains("Undo and redo")
  expect not terminal.press("\x1b").contains("Undo and redo")
}

test "no keys cause a panic, at any size" (choices: List<u8>, columns: u8, rows: u8) {
  keys = "hjklHJKLn wWiopxXmzfsgdvtur?150.\r\r\t\x1b".char_list()
  var terminal = open(example.two_blends(), (Int(columns) % 100, Int(rows) % 30))
  for choice in choices.first_items(60) { _ = terminal.press("{keys[choice % keys.size]}") }
}
