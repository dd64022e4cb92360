// A Session runs the view with no terminal.
import ./fixtures { at, tee }
import ./slide { Slide }

type Terminal { screen: Screen, session: ui.Session }

fn open(design: Slide, size: (Int, Int) = (80, 24)) -> Terminal {
  var terminal = Terminal { screen: Screen(App(design)), session: ui.Session.new(size) }
  _ = terminal.press("")
  terminal
}

fn Terminal.render(edit self) -> tui.Frame {
  @session.render((edit provider) => with ui.View = edit provider { show(edit @screen) })
}

// Returns the text on the screen after these keys.
fn Terminal.press(edit self, keys: Str) -> Text {
  @session.send_keys(keys, uses_alt: false)
  @render().text()
}

test "the pen draws while it's down, and joins what it crosses" {
  var terminal = open(Slide())
  expect terminal.press(" lll").contains("PEN DOWN")
  expect terminal.press(" hk \x1b[B\x1b[B").contains("╶───┼─╴")
}

test "arrows point downstream" {
  var terminal = open(tee(), (100, 40))
  text = terminal.press("")
  expect text.contains("●───▸──") and text.contains("├───▸──")
  expect text.find_bytes("▾") is some(down) and text.find_bytes("▴") is some(up) and down < up
}

test "the picture scrolls to keep the cursor in view, and no further" {
  var terminal = open(Slide())
  _ = terminal.press("LJ".repeat(40))
  expect terminal.screen.app.cursor == at(149, 49)
  expect terminal.render().cursor is some((77, _))
  _ = terminal.press("H")
  expect terminal.render().cursor is some((67, _))
}
