// Runs the view with no terminal and no files, so that tests can press keys and read the screen.
import extra/term_ui as ui
import extra/tui
import ./app { App }
import ./grid { Cell }
import ./slide { Slide }
import ./view { Screen }

pub type Terminal { pub screen: Screen, session: ui.Session }

pub fn open(design: Slide, size: (Int, Int) = (80, 24)) -> Terminal {
  var terminal = Terminal { screen: Screen(App(design)), session: ui.Session.new(size) }
  _ = terminal.press("")
  terminal
}

pub fn Terminal.render(edit self) -> tui.Frame {
  @session.render((edit provider) => with ui.View = edit provider {
    view.show(edit @screen, (edit _, _) => {})
  })
}

// Returns the text on the screen after these keys.
pub fn Terminal.press(edit self, keys: Str) -> Text {
  @session.send_keys(keys, uses_alt: false)
  @render().text()
}

pub fn Terminal.text_at(edit self, cell: Cell) -> Text {
  @screen.app.jump_to(cell)
  @press("")
}

pub fn Terminal.design(self) -> Slide { @screen.app.current.design }

// Returns a table's headings and rows, with one space between their columns.
pub fn table_lines(screen: Str) -> List<Text> {
  lines = screen.lines().map(line => line.replace("│", " ").words().list().join(" "))
  copy lines[2..lines.find("") else panic("the table is short")]
}
