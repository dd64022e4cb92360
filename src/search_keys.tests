// What z, f and s do and say on the screen. The searches themselves have their own tests.
import extra/tui { Style }
import ./fixtures { at, draw, head_on, long_tee, plain_tee, pushed_back, tee }
import ./screens { Terminal, open }
import ./slide_file

// Marks the area around a long tee's last channel, and puts the cursor on that.
fn Terminal.mark_outlet_channel(edit self) {
  for corner in [at(61, 0), at(89, 49)] {
    @screen.app.jump_to(corner)
    _ = @press("m")
  }

  @screen.app.jump_to(at(75, 25))
}

test "z folds the marked area to meet a target, and u takes it back" {
  var terminal = open(tee(25))
  expect terminal.press("z").contains("Mark an area first")
  expect terminal.press("mLLLLJJ").contains("opposite corner")
  folded = terminal.press("mz")
  expect folded.contains("Folded in 36.0 mm. Every target is met.")
    and folded.contains("out1  25.0%")
  expect terminal.press("g12\r").contains("A zigzag would") and terminal.design().gap == 1
  expect terminal.press("u\x1bz").contains("Mark an area first") and terminal.design() == tee(25)
}

test "p refuses a size that would crowd a zigzag, and z then folds clear of that size" {
  var terminal = open(tee(25))
  _ = terminal.press("mLLLLJJmz")
  folded = terminal.design()
  expect terminal.press("p3\r").contains("A well of that size would be too close to a zigzag.")
  expect terminal.design() == folded
  expect terminal.press("up3\rz").contains("Folded in 36.0 mm. Every target is met.")
  expect terminal.design().zigzags[0].path.all(cell => cell.distance(at(0, 10)) > 4)
}

test "z says what it changed, and whether that was enough" {
  var terminal = open(tee(25))
  expect terminal.press("mLLLLJJmzz").contains("Every outlet is already on target.")
  expect terminal.press("no40\rz").contains("Let out 27.0 mm. Every target is met.")
  expect terminal.press("o1\rz").contains("Press z again to try to get closer.")
}

test "two zigzags from one press of z are one step to undo and redo" {
  var terminal = open(pushed_back(15))
  expect terminal.press("Jm" + "L".repeat(11) + "lllJjjjm").contains("BACKFLOW")
  text = terminal.press("z")
  folded = terminal.design()
  expect folded.zigzags.size == 2 and not text.contains("BACKFLOW") and text.contains("out1  74.9%")
  expect text.contains("Folded in 88.0 mm. Press z again to try to get closer.")
  expect terminal.press("z").contains("No zigzag in the marked area would bring the blends closer.")
  _ = terminal.press("u")
  expect terminal.design() == pushed_back(15)
  _ = terminal.press("r")
  expect terminal.design() == folded
}

test "f folds a channel until it mixes, and u takes it back" {
  var terminal = open(long_tee())
  terminal.mark_outlet_channel()
  text = terminal.press("f")
  expect text.contains("Folded in 30.0 mm. The spread is ±1.0, within the limit.")
  expect text.contains("out1  50.0%") and not text.contains("UNMIXED")
  folded = terminal.design()
  expect terminal.press("f").contains("already within the limit") and terminal.design() == folded
  expect terminal.text_at(at(90, 25)).contains("50.0%, spread ±1.0")
  expect terminal.press("u").contains("UNMIXED") and terminal.design() == long_tee()
}

test "f may move a blend, and z mends that without f's zigzag, even after reopening" {
  var terminal = open(long_tee(water: 18, target: 54.9))
  terminal.mark_outlet_channel()
  expect terminal.press("").contains("out1  54.9%  UNMIXED  on target")
  text = terminal.press("f")
  expect text.contains("Folded in 29.0 mm. The spread is ±0.9") and text.contains("out1  59.2%")
  folded = terminal.design()

  terminal = open(slide_file.decode(slide_file.encode(folded)))
  terminal.mark_outlet_channel()
  expect terminal.press("z").contains("No zigzag") and terminal.design() == folded
  _ = terminal.press("HK".repeat(20) + "m" + "LJ".repeat(30))
  while terminal.press("z").contains("Press z again") {}
  text_after = terminal.press("")
  expect ["54.6", "54.7", "54.8", "54.9", "55.0", "55.1", "55.2"].any(
    blend => text_after.contains("out1  {blend}%")
  )
  expect terminal.design().zigzags[0] == folded.zigzags[0]

  terminal.screen.app.jump_to(folded.zigzags[0].shape.start)
  expect terminal.press("x").contains("Unfolded the zigzag.")
  expect not terminal.design().zigzags.has(folded.zigzags[0])
}

test "f folds clear of a large outlet" {
  var terminal = open(long_tee())
  _ = terminal.press("p3\r")
  terminal.screen.app.jump_to(at(79, 20))
  _ = terminal.press("mLLJJmKH")
  expect terminal.press("f").contains("Folded in 15.0 mm.")

  // The outlet reaches to column 87.
  expect terminal.design().zigzags[0].path.map(cell => cell.x).max() == 85
}

test "f stops short of pushing an inlet back" {
  var terminal = open(long_tee(water: 7))
  terminal.mark_outlet_channel()
  text = terminal.press("d40\r\rf")
  expect text.contains("Folded in 4.0 mm. The spread is ±3.4, still over the limit.")
  expect text.contains("out1  99.8%  UNMIXED") and not text.contains("BACKFLOW")
  folded = terminal.design()
  expect terminal.press("f").contains("can't be improved") and terminal.design() == folded
}

test "f says what it lacks, and changes nothing" {
  var design = long_tee()
  draw(edit design, [at(70, 10), at(80, 10)])
  var terminal = open(design)
  expect terminal.press("dnone\rf").contains("press d")
  expect terminal.press("uf").contains("Mark an area first")
  expect terminal.press("mlmf").contains("Put the cursor on one channel")
  for (cell, words) in [
    (at(60, 25), "Put the cursor on one channel"),
    (at(75, 10), "Nothing flows in this channel"),
    (at(75, 25), "can't be improved: the marked area has no room"),
  ] {
    terminal.screen.app.jump_to(cell)
    expect terminal.press("f").contains(words) and terminal.design() == design
  }
}

test "having nothing to do is said in green, and being unable to help in bold red" {
  var terminal = open(plain_tee(50))
  _ = terminal.press("d400\r\rmLm")
  (green, red) = (Style { color: :green }, Style { color: :red, bold: true })
  no_room = "This channel can't be improved: the marked area has no room to lengthen it."
  for (cell, key, message, style) in [
    (at(7, 2), "z", "Every outlet is already on target.", green),
    (at(3, 12), "f", "This channel's spread is already within the limit.", green),
    (at(75, 25), "f", no_room, red),
  ] {
    terminal.screen.app.jump_to(cell)
    _ = terminal.press(key)
    status = terminal.render().runs()[23][0]
    expect status.text.trim_end() == message and status.style == style
  }
}

test "s slows both inlets until the outlet is mixed, and u takes it back" {
  var terminal = open(long_tee())
  expect terminal.press("dnone\rs").contains("press d")
  text = terminal.press("us")
  expect text.contains("Slowed to 3.5 mbar") and text.count("%  3.5 mbar") == 2
  expect text.contains("out1  50.0%") and not text.contains("UNMIXED")
  slowed = terminal.design()
  expect terminal.press("s").contains("Nothing is unmixed.") and terminal.design() == slowed
  expect terminal.press("u").count("20.0 mbar") == 2 and terminal.design() == long_tee()
}

test "where s can't help, it names a place that's unmixed" {
  var terminal = open(head_on())
  expect terminal.press("s").contains("J1 at 30,20 is unmixed.") and terminal.design() == head_on()
}
