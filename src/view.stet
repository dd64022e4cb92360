// What the screen shows, and what each key does.
import extra/term_ui as ui
import extra/tui { Key, Style }
import ./app { App }
import ./drawing { Scroll, draw_slide, faint }
import ./grid { Direction }

const cells_per_leap = 5

pub type Screen { pub app: App, scroll: Scroll = Scroll {} }

pub fn Screen.new(take app: App) -> Screen { Screen { app } }

// An arrow, a letter that does the same, and a letter that leaps.
table movement_keys(direction: Direction) -> (Key, Char, Char) {
  :left  => (:left, 'h', 'H')
  :down  => (:down, 'j', 'J')
  :up    => (:up, 'k', 'K')
  :right => (:right, 'l', 'L')
}

// This runs again after every key or timer, so it changes the app only inside a handler.
pub fn show(edit screen: Screen) {
  // A message lasts until the next key.
  ui.intercept_keys(_ => {
    screen.app.message = none
    false
  })

  slide_panel(edit screen)
  status_line(screen.app)
  drawing_keys(edit screen.app)
  if ui.is_pressed(:char('q')) { ui.quit() }
}

fn drawing_keys(edit app: App) {
  for direction in Direction.all {
    (arrow, letter, capital) = movement_keys(direction)
    if ui.is_pressed(arrow) or ui.is_pressed(:char(letter)) { app.move(direction, 1) }
    if ui.is_pressed(arrow, mods: :shift) or ui.is_pressed(:char(capital)) {
      app.move(direction, cells_per_leap)
    }
  }

  if ui.is_pressed(:char(' ')) { app.toggle_pen() }
  if ui.is_pressed(:char('x')) { app.erase_cell() }
  if ui.is_pressed(:char('X')) { app.erase_channel() }
  if ui.is_pressed(:char('u')) { app.undo() }
  if ui.is_pressed(:char('r')) { app.redo() }
}

fn slide_title(app: App) -> Text {
  pen = if app.pen is :up { "pen up" } else { "PEN DOWN" }
  "Slide · {app.cursor.x},{app.cursor.y} · {pen}, {app.pen_width} µm"
}

fn slide_panel(edit screen: Screen) {
  ui.panel(slide_title(screen.app), height: :fill, () => ui.canvas((edit frame) => {
    screen.scroll.follow(screen.app.cursor, frame)
    draw_slide(edit frame, screen.scroll, screen.app)
    frame.cursor = screen.scroll.place(screen.app.cursor)
  }))
}

fn status_line(app: App) {
  match app.message {
    some(:notice(text)) => ui.text(text, style: Style { color: :green })
    some(:warning(text)) => ui.text(text, style: Style { color: :red, bold: true })
    none => ui.label("Space pen  x erase  u undo  q quit", style: faint)
  }
}
