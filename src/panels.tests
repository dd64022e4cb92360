import ./fixtures { Place, at, draw, gradient_tree, inlet, long_tee, outlet, tee, uneven_tee }
import ./grid { Direction }
import ./screens { open, table_lines }
import ./slide { Sample, Well }

// Returns a channel with a short branch to each of these wells.
fn comb(wells: [Well]) -> Slide {
  var design = Slide()
  for index, well in wells {
    draw(edit design, [at(0, 4), at(2 * index, 6)])
    design.set_well(at(2 * index, 6), well)
  }

  design
}

// Four short, wide channels meet at the cursor, and lead to these wells.
fn short_star(wells: [Well; 4], arm: Int) -> Slide {
  var design = Slide()
  for direction in Direction.all {
    end = at(2 + arm * direction.dx, 2 + arm * direction.dy)
    draw(edit design, [at(2, 2), end], 400)
    design.set_well(end, wells[Int(direction)])
  }

  design
}

test "the panels follow the cursor and each edit" {
  var terminal = open(tee(25))
  expect terminal.press("").contains("out1  50.0%  2.01 s  target 25.0%")
  expect terminal.press("").contains("in1  100.0%  20.0 mbar")
  expect terminal.press("nnl").contains("Channel in1 → J1")
  expect terminal.press("hi\r50\r").contains("out1  25.0%  2.01 s  on target")
}

test "on a bare slide, the panel of wells says how to add them" {
  var terminal = open(Slide())
  text = terminal.press("")
  expect text.contains("Press i to add an inlet.") and text.contains("Press o to add an outlet.")
}

test "a ring that meets nothing is one still channel, from a node of its own" {
  var terminal = open(Slide())
  at_node = terminal.press(" lljjhhkk ")
  expect at_node.contains("ring1 at 0.0 mbar") and at_node.contains("No flow")
  beside = terminal.press("l")
  expect ["Channel ring1 – ring1", "4.0 mm long, 100 µm wide", "No flow"].all(
    line => beside.contains(line)
  )
}

test "an inlet that's pushed back is flagged, even with six outlets" {
  var design = Slide()
  draw(edit design, [at(2, 4), at(34, 4)])
  design.set_well(at(2, 4), inlet(50, 100))
  design.set_well(at(34, 4), inlet(0.1, 0))
  for x in 8..32 by 4 {
    draw(edit design, [at(x, 4), at(x, 9)], 30)
    design.set_well(at(x, 9), outlet(40))
  }

  var terminal = open(design)
  expect terminal.press("").contains("in2    0.0%  0.1 mbar  BACKFLOW")
}

test "however many wells there are, backflow is flagged and each well's line can be seen" (
  wells: [Well; 12],
  left_out: Place,
  sample: Sample,
) {
  var design = comb(wells[2 * left_out..])
  design.sample = sample
  var terminal = open(design)
  flow = terminal.screen.app.current.flow
  names = readout.node_names(flow.network)
  has_backflow = List.filled_by(names.size, index => flow.has_backflow(index)).has(true)
  for index in 0..names.size {
    line = readout.well_summary(flow, names, unmixed.says_unmixed(flow), index, 38) else continue
    terminal.screen.app.jump_to(flow.network.nodes[index].cell)
    text = terminal.press("")
    expect text.contains(line) and text.contains("BACKFLOW") == has_backflow
  }
}

test "the tables list channels and junctions, and Enter goes to one" {
  var terminal = open(tee())
  expect terminal.press("t")
    .words()
    .list()
    .join(" ")
    .contains("J1 out1 5.0 100 102.090 0.24 s 50.0%")
  expect terminal.press("\x1b[C").contains("30,16")
  expect terminal.press("\x1b[B\x1b[B\r").contains("J1 at 7.1 mbar")
  expect terminal.press("t\x1b[B\r").contains("Channel in2 → J1")
}

test "each row of the tables has its own figures, under their headings" {
  var terminal = open(uneven_tee())
  expect table_lines(terminal.press("t")) == [
    "From To Length mm Width µm Flow nL/s Travel Blend",
    "in1 J1 18.0 100 35.732 2.52 s 100.0%",
    "J1 out1 18.0 100 142.926 0.63 s 25.0%",
    "in2 J1 5.0 100 107.195 0.23 s 0.0%",
  ]
  expect table_lines(terminal.press("\x1b[C")) == [
    "Name Cell mbar In nL/s Out nL/s Arrival Blend",
    "in1 0,10 45.0 0.000 35.732 0 s 100.0%",
    "out1 0,22 0.0 142.926 0.000 1.43 s 25.0%",
    "J1 30,16 36.0 142.926 142.926 0.80 s 25.0%",
    "in2 40,16 43.5 0.000 107.195 0 s 0.0%",
  ]
}

test "a channel of one link between two junctions can't be picked, but it's in the table" {
  var design = Slide()
  for y in [4, 5] {
    draw(edit design, [at(2, y), at(20, y)])
    design.set_well(at(20, y), outlet())
  }

  draw(edit design, [at(10, 4), at(10, 5)])
  design.set_well(at(2, 4), inlet(20, 100))
  design.set_well(at(2, 5), inlet(10, 0))
  var terminal = open(design)
  terminal.screen.app.jump_to(at(10, 4))
  expect terminal.press("X").contains("Put the cursor on one channel first.")
  expect table_lines(terminal.press("t")).has("J1 J2 0.5 100 80.296 31.1 ms 100.0%")
}

test "all three flows into a junction can be read at 80 columns" {
  var terminal = open(short_star([inlet(100, 0), outlet(), inlet(100, 100), inlet(100, 0)], 2))
  text = terminal.press("")
  expect text.count("9596.030") == 3 and text.contains("28788.090") and text.contains("Arrival")
}

test "every word of the cursor's panel and the tables is whole at 80 columns" (
  wells: [Well; 4],
  has_junction: Bool,
  sample: Sample,
) {
  // A well in the middle has the largest flows that there can be.
  var design = short_star(wells, 1)
  design.sample = sample
  if not has_junction {
    design.set_well(at(2, 2), each(outlet(), inlet(10_000, 100)))
  }

  var terminal = open(design)
  flow = terminal.screen.app.current.flow
  names = readout.node_names(flow.network)

  screen = terminal.press("").lines().map(line => Text(line))
  top = screen.find_where(line => line.contains("At the cursor")) else panic("it has that panel")
  shown = screen[top + 1..].filter_map(line => line.split_text("│").get(1).map(part => Text(part)))
  expect shown.join(" ").words().list()
    == readout.describe(flow, names, at(2, 2)).join(" ").words().list()

  expect table_lines(terminal.press("t"))
    == [readout.channel_headings(flow).map(heading => heading.title).join(" ")]
      + List.filled_by(4, index => readout.channel_row(flow, names, index).join(" "))
  expect table_lines(terminal.press("\x1b[C"))
    == [readout.node_headings(flow).map(heading => heading.title).join(" ")]
      + List.filled_by(5, index => readout.node_row(flow, names, index).join(" "))
}

test "the cursor's panel and both tables give the spread, for a channel at its far end" {
  var terminal = open(long_tee())
  expect terminal.text_at(at(60, 25)).contains("Blend   50.0%, spread ±50.0")
  expect terminal.text_at(at(62, 25)).contains("Blend   50.0%, spread ±25.4 at end")
  expect terminal.text_at(at(90, 25)).contains("Blend   50.0%, spread ±25.4")
  _ = terminal.press(" l ")  // That's a dead end.
  expect table_lines(terminal.press("t")).map(line => line.words().list().last_items(2).join(" "))
    == ["Blend Spread", "100.0% ±0.0", "0.0% ±0.0", "50.0% ±25.4", "– –"]
  expect table_lines(terminal.press("\x1b[C"))
      .map(line => line.words().list().last_items(2).join(" "))
    == ["Blend Spread", "100.0% ±0.0", "0.0% ±0.0", "50.0% ±50.0", "50.0% ±25.4", "– –"]
}

test "the wells' size changes no figure, and a well doesn't join a channel that it covers" {
  var terminal = open(long_tee())
  figures = ["43.642 nL/s", "Arrival 9.85 s", "50.0%, spread ±25.4"]
  small = terminal.text_at(at(90, 25))
  large = terminal.press("p3\r")
  expect terminal.design().well_diameter == 3
  expect terminal.press("lK JJ kk").contains("No flow")
  expect terminal.design().links.size == long_tee().links.size + 10
  for text in [small, large, terminal.text_at(at(90, 25))] {
    expect figures.all(figure => text.contains(figure))
  }
}

test "the longest times and the highest pressures are whole beside a spread, at 80 columns" {
  // One narrow link holds back the flow through a long, wide channel.
  var design = Slide()
  design.sample.diffusivity = 1
  for y in 10..49 by 2 {
    draw(edit design, [at(0, y), at(149, y + 1), at(0, y + 2 - y / 48)], 400)
  }

  draw(edit design, [at(0, 0), at(0, 10)], 10)
  design.set_well(at(0, 0), inlet(10_000, 100))
  design.set_well(at(100, 49), inlet(9_999.9, 100))
  var terminal = open(design)
  flow = terminal.screen.app.current.flow
  names = readout.node_names(flow.network)
  expect table_lines(terminal.press("t"))[1] == readout.channel_row(flow, names, 0).join(" ")
  expect table_lines(terminal.press("\x1b[C"))[1..]
    == List.filled_by(names.size, index => readout.node_row(flow, names, index).join(" "))
}

test "an unmixed outlet says so in both panels, until the limit allows what it shows" {
  var terminal = open(long_tee())
  expect not terminal.text_at(at(60, 25)).contains("±50.0  UNMIXED")
  text = terminal.text_at(at(90, 25))
  expect text.contains("±25.4  UNMIXED") and text.contains("out1  50.0%  UNMIXED  9.85 s")
  expect terminal.press("d2000\r\r").contains("±1.7  UNMIXED")
  expect not terminal.press("d\r1.7\r").contains("UNMIXED")
  expect terminal.press("d\r1.6\r").count("UNMIXED") == 2
  hidden = terminal.press("dnone\r")
  expect not hidden.contains("UNMIXED") and not hidden.contains("±")
  expect terminal.press("u").count("UNMIXED") == 2
}

test "UNMIXED leaves room for a target, and takes the arrival time's place only if it must" {
  var narrow = open(long_tee(target: 100)), wide = open(long_tee(target: 100), (100, 24))
  expect narrow.press("").contains("out1  50.0%  UNMIXED  target 100.0% ")
  expect wide.press("").contains(" s  target 100.0%") and wide.press("").contains("UNMIXED")
}

test "a gradient tree's middle outlets say UNMIXED, even when only their split is" {
  var terminal = open(gradient_tree())
  expect terminal.text_at(at(70, 25)).contains("±38.3  UNMIXED")
  for y in [17, 33] {
    expect terminal.text_at(at(140, y)).contains("±24.3  UNMIXED")
  }

  for y in [4, 46] { expect terminal.text_at(at(140, y)).contains("±0.0    ") }
  text = terminal.press(each("", "d\r30\r"))
  expect text.contains("out2  66.5%  UNMIXED") and text.contains("out3  33.5%  UNMIXED")
  expect text.count("UNMIXED") == 2
  expect text.find_bytes("out1 100.0%") is some(first)
    and text.find_bytes("out2  66.5%") is some(second)
    and first < second
}

test "an unmixed outlet isn't crowded out of the panel by others" {
  var design = long_tee()
  for x in 10..40 by 5 {
    draw(edit design, [at(x, 12), at(x, 8)], 10)
    design.set_well(at(x, 8), outlet(100))
  }

  var terminal = open(design)
  expect terminal.press("").lines().any(line => line.contains("out7") and line.contains("UNMIXED"))
}
