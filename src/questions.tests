import ./example
import ./fixtures { at, inlet, long_tee, outlet, tee }
import ./screens { open }
import ./slide { Slide }

test "an inlet takes two numbers, and an empty answer keeps the old one" {
  var terminal = open(Slide())
  expect terminal.press("i12.5\r").contains("Inlet concentration")
  _ = terminal.press("80%\r")
  expect terminal.design().wells.get(at(2, 2)) == inlet(12.5, 80)
  _ = terminal.press("i\r7\r")
  expect terminal.design().wells.get(at(2, 2)) == inlet(12.5, 7)
}

test "an outlet's target can be set, kept and taken away" {
  var terminal = open(Slide())
  _ = terminal.press("o30\ro\r")
  expect terminal.design().wells.get(at(2, 2)) == outlet(30)
  _ = terminal.press("onone\r")
  expect terminal.design().wells.get(at(2, 2)) == outlet()
}

test "a bad number leaves the question open, and Esc changes nothing" {
  var terminal = open(Slide())
  keys = each("i-1", "i10000.1", "i1.25", "i5\r100.1", "oq", "w9", "w401", "w50.5", "g50", "g-1")
  expect terminal.press("{keys}\r").contains("Esc cancels")
  expect not terminal.press("\x1b").contains("Esc cancels")
  expect terminal.design() == Slide() and terminal.screen.app.pen_width == 100
}

test "d takes a diffusivity and a limit, which are undone as one step" {
  var terminal = open(Slide())
  expect terminal.press("d400\r").contains("Largest spread allowed")
  _ = terminal.press("\r")
  expect terminal.design().sample == Sample { diffusivity: 400, max_spread: 1 }
  _ = terminal.press("d10000\r50\rd1\r0.1\r")
  expect terminal.design().sample == Sample { diffusivity: 1, max_spread: 0.1 }
  _ = terminal.press("ud\r\rg2\r")
  expect terminal.design().sample == Sample { diffusivity: 10_000, max_spread: 50 }
}

test "a diffusivity of none takes no second question, and keeps the limit for next time" {
  var terminal = open(Slide())
  expect not terminal.press("d400\r2.5\rdnone\r").contains("Esc cancels")
  expect terminal.design().sample.diffusivity is none
  _ = terminal.press("d30\r\r")
  expect terminal.design().sample == Sample { diffusivity: 30, max_spread: 2.5 }
}

test "d refuses a bad number, and Esc at either question changes nothing" {
  var terminal = open(tee())
  (keys, title) = each(
    ("0", "diffusivity"),
    ("10001", "diffusivity"),
    ("2.5", "diffusivity"),
    ("400", "Largest spread"),
    ("400\r0", "Largest spread"),
    ("400\r50.1", "Largest spread"),
    ("400\r1.25", "Largest spread"),
    ("400\rnone", "Largest spread"),
  )
  expect terminal.press("d{keys}\r").contains(title)
  expect not terminal.press("\x1b").contains("Esc cancels") and terminal.design() == tee()
}

test "p offers the wells' present size, and each new size is one step to undo" {
  var terminal = open(each(Slide(), example.two_blends()))
  expect terminal.press("p").contains("│ 0.4 ")
  expect terminal.press("1.6\rp").contains("│ 1.6 ")
  for (keys, tenths) in [("\r", 16), ("p2\r", 20), ("u", 16), ("u", 4), ("r", 16)] {
    _ = terminal.press(keys)
    expect terminal.design().well_diameter.units == tenths
  }
}

test "p refuses a bad size, and Esc leaves the size as it was" {
  var terminal = open(long_tee())
  _ = terminal.press("p1.6\r")
  before = terminal.design()
  answer = each("0.3", "3.1", "1.25", "big")
  expect terminal.press("p{answer}\r").contains("Type 0.4 to 3.0 mm")
  expect not terminal.press("\x1b").contains("Esc cancels") and terminal.design() == before
}
