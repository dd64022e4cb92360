import ./example
import ./fixtures { at, plain_tee, tee }
import ./screens { open }
import ./slide { Slide }

test "the pen draws while it's down, and joins what it crosses" {
  var terminal = open(Slide())
  expect terminal.press(" lll").contains("PEN DOWN")
  expect terminal.press(" hk \x1b[B\x1b[B").contains("╶───┼─╴")
}

test "the picture scrolls to keep the cursor in view, and no further" {
  var terminal = open(Slide())
  _ = terminal.press("LJ".repeat(40))
  expect terminal.screen.app.cursor == at(149, 49)
  expect terminal.render().cursor is some((77, _))
  _ = terminal.press("H")
  expect terminal.render().cursor is some((67, _))
}

test "n goes through the wells from left to right, and then starts again" {
  var terminal = open(plain_tee())
  for well in [at(2, 12), at(2, 38), at(90, 25), at(2, 12)] {
    _ = terminal.press("n")
    expect terminal.screen.app.cursor == well
  }
}

test "on a bare slide n stays put, and Shift with an arrow leaps as far as the edge" {
  var terminal = open(Slide())
  (right, down, up) = ("\x1b[1;2C", "\x1b[1;2B", "\x1b[1;2A")
  for (key, cell) in [
    ("n", at(2, 2)),
    (right, at(7, 2)),
    (down, at(7, 7)),
    (up, at(7, 2)),
    (up, at(7, 0)),
  ] {
    _ = terminal.press(key)
    expect terminal.screen.app.cursor == cell
  }
}

test "x at a junction erases all of its links, and one u brings them back" {
  var terminal = open(plain_tee())
  terminal.screen.app.jump_to(at(60, 25))
  expect terminal.press("x").contains("out1      –  – ") and terminal.design().links.size == 169
  expect terminal.press("u").contains("out1  50.0%  9.85 s") and terminal.design().links.size == 172
}

test "the pen's width is used for new links, and W gives it to a whole channel" {
  var terminal = open(Slide())
  expect terminal.press(" llw250\rll ").contains("╶────━━━╸")
  expect terminal.press("W").contains("╺━━━━━━━╸")
  expect terminal.design().links.values() == [250, 250, 250, 250]
  expect terminal.press("jW").contains("Put the cursor on one channel")
  expect not terminal.press("j").contains("Put the cursor")
}

test "at a junction, neither W nor X picks a channel" {
  var terminal = open(tee())
  terminal.screen.app.jump_to(at(30, 16))
  expect terminal.press(each("w250\rW", "X")).contains("Put the cursor on one channel")
  expect terminal.design() == tee()
}

test "? lists the keys" {
  var terminal = open(Slide())
  text = terminal.press("?")
  expect help.lines().all(line => text.contains(line))
  expect ["p", "d", "f", "s"].all(key => text.contains("│ {key}      "))
  expect text.contains("Undo and redo")
  expect not terminal.press("\x1b").contains("Undo and redo")
}

test "no keys cause a panic, at any size" (choices: List<u8>, columns: u8, rows: u8) {
  keys = "hjklHJKLn wWiopxXmzfsgdvtur?150.\r\r\t\x1b".char_list()
  var terminal = open(example.two_blends(), (Int(columns) % 100, Int(rows) % 30))
  for choice in choices.first_items(60) { _ = terminal.press("{keys[choice % keys.size]}") }
}
