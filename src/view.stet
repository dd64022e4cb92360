// What the screen shows, and what each key does.
import extra/term_ui as ui
import extra/tui { Event, Key, Style }
import ./app { App }
import ./drawing { Scroll, alarm, draw_slide, faint, shade_wells }
import ./grid { Direction }
import ./labels { Figure, draw_labels }
import ./panels { Tables }
import ./questions { Question, wording }

const cells_per_leap = 5

const question_keys: List<(Char, Question)> = [
  ('i', :pressure),
  ('o', :target),
  ('p', :well_diameter),
  ('w', :width),
  ('g', :gap),
  ('d', :diffusivity),
]

const help = """
  Arrows, h j k l   Move a cell, or five with Shift. n finds the next well
  Space             Lower or lift the pen. Lines that cross are joined
  w, W              Set the pen's width. Give this channel that width
  i, o              Add or change an inlet, or an outlet and its target
  p                 Set the diameter of every inlet and outlet
  x, X              Erase a well, a zigzag or a cell. Erase this channel
  m                 Mark a corner of an area. Esc clears the mark
  z                 Fold a zigzag in that area, to approach the targets
  g                 Set the gap that zigzags keep from other channels
  d                 Set the sample's diffusivity, and the spread allowed
  f                 Fold this channel in the marked area, until it mixes
  s                 Slow the inlets together, until nothing is unmixed
  v, t              Change what the labels show. List everything in tables
  u, r              Undo and redo
  e                 Export the channel paths as SVG
  q                 Quit. The slide is saved as you work

  ● is an inlet and ◎ an outlet. Arrows point downstream. Water is blue,
  the strongest inlet is orange, and a channel with no flow has no color.
  A red block marks where liquid is split or collected before it's mixed.
  Dots and shading mark the cells that a large inlet or outlet takes up.
  """

type Prompt { question: Question, typed: Text = "", was_refused: Bool = false }

pub type Screen {
  pub app: App,
  pub save_problem: Text? = none,
  pub readonly scroll: Scroll = Scroll {},
  figure: Figure = :blend,
  shows_help: Bool = false,
  prompt: Prompt? = none,
  tables: Tables? = none,
}

pub fn Screen.new(take app: App) -> Screen { Screen { app } }

// The view never touches a file. It asks its caller to, who puts the outcome on the screen.
pub type FileRequest = save | export

// An arrow, a letter that does the same, and a letter that leaps.
table movement_keys(direction: Direction) -> (Key, Char, Char) {
  :left  => (:left, 'h', 'H')
  :down  => (:down, 'j', 'J')
  :up    => (:up, 'k', 'K')
  :right => (:right, 'l', 'L')
}

// This runs again after every key or timer, so it changes the app only inside a handler.
pub fn show(edit screen: Screen, request: fn(edit Screen, FileRequest)) {
  ui.intercept_keys(event => {
    screen.app.message = none  // A message lasts until the next key.
    if holds_up_saving(event) { request(edit screen, :save) }
    false
  })

  slide_panel(edit screen)
  panels.summary(screen.app.current.design, screen.app.current.flow, screen.app.cursor)
  if screen.save_problem is some(problem) { ui.text("Not saved: {problem}", style: alarm) }
  status_line(screen.app)
  drawing_keys(edit screen.app)
  if ui.is_pressed(:char('e')) { request(edit screen, :export) }
  if ui.is_pressed(:char('q')) { ui.quit() }
  if ui.is_pressed(:char('v')) { screen.figure = screen.figure.next(screen.app.current.flow) }
  if ui.is_pressed(:char('t')) { screen.tables = Tables {} }
  for (letter, question) in question_keys {
    if ui.is_pressed(:char(letter)) { screen.prompt = Prompt { question } }
  }

  if screen.prompt is some(prompt) { screen.prompt = ask(edit screen.app, prompt) }
  tables_dialog(edit screen)
  if ui.is_pressed(:char('?')) { screen.shows_help = true }
  if screen.shows_help {
    ui.dialog("help", "Keys (Esc closes this)", width: :fixed(76), () => {
      ui.text(help)
      if ui.is_pressed(:escape) or ui.is_pressed(:char('?')) { screen.shows_help = false }
    })
  }
}

fn tables_dialog(edit screen: Screen) {
  var tables = screen.tables else return
  ui.dialog("tables", "Tables", width: :fill, height: :fill, () => {
    picked = panels.tables(screen.app.current.flow, edit tables)
    if picked is some(cell) { screen.app.jump_to(cell) }
    is_closed = picked is not none or ui.is_pressed(:escape) or ui.is_pressed(:char('t'))
    screen.tables = if is_closed { none } else { tables }
  })
}

// Shows a prompt, and returns the one to show next, which is the same until it's answered.
fn ask(edit app: App, take prompt: Prompt) -> Prompt? {
  (title, allowed) = wording(prompt.question)
  var is_entered = false, is_canceled = false
  ui.dialog(title, title, () => {
    is_entered =
      ui.text_input("answer", edit prompt.typed, placeholder: prompt.question.default_answer(app))
    ui.text("Type {allowed}.", style: if prompt.was_refused { alarm } else { faint })
    ui.label("Enter accepts, and Esc cancels.", style: faint)
    is_canceled = ui.is_pressed(:escape)
  })

  if is_canceled { return none }
  if not is_entered { return prompt }
  next = prompt.question.answer(edit app, prompt.typed) catch _ {
    return Prompt { ..prompt, was_refused: true }
  }

  Prompt { question: try next }
}

// The keys that can keep the program busy for seconds.
table Search  | key: Char {
  fold        | 'z'
  fold_to_mix | 'f'
  slow_to_mix | 's'
}

fn Search.run(self, edit app: App) {
  match self {
    :fold => app.fold()
    :fold_to_mix => app.fold_to_mix()
    :slow_to_mix => app.slow_to_mix()
  }
}

// No timer can save the slide during a search, or while Ctrl-Z has suspended the program. An extra
// save does no harm, so a search's key counts with any modifier, and even in a dialog.
fn holds_up_saving(event: Event) -> Bool {
  :key(:char(letter), mods) = event else return false
  suspends = letter == 'z' and mods is :ctrl
  suspends or Search.all.any(search => search.key == letter)
}

fn drawing_keys(edit app: App) {
  for direction in Direction.all {
    (arrow, letter, capital) = movement_keys(direction)
    if ui.is_pressed(arrow) or ui.is_pressed(:char(letter)) { app.move(direction, 1) }
    if ui.is_pressed(arrow, mods: :shift) or ui.is_pressed(:char(capital)) {
      app.move(direction, cells_per_leap)
    }
  }

  if ui.is_pressed(:char('n')) { app.jump_to_next_well() }
  if ui.is_pressed(:char(' ')) { app.toggle_pen() }
  if ui.is_pressed(:char('x')) { app.erase_cell() }
  if ui.is_pressed(:char('X')) { app.erase_channel() }
  if ui.is_pressed(:char('W')) { app.apply_pen_width() }
  if ui.is_pressed(:char('m')) { app.mark_corner() }
  for search in Search.all {
    if ui.is_pressed(:char(search.key)) { search.run(edit app) }
  }

  if ui.is_pressed(:escape) { app.cancel() }
  if ui.is_pressed(:char('u')) { app.undo() }
  if ui.is_pressed(:char('r')) { app.redo() }
}

fn slide_title(screen: Screen) -> Text {
  app = screen.app
  pen = if app.pen is :up { "pen up" } else { "PEN DOWN" }
  parts: List<Text> = [
    "Cell {app.cursor.x},{app.cursor.y}",
    "{pen}, {app.pen_width} µm",
    "gap {app.current.design.gap}",
    screen.figure.shown_for(app.current.flow).title,
  ]
  parts.join(" · ")
}

fn slide_panel(edit screen: Screen) {
  ui.panel(slide_title(screen), height: :fill, () => ui.canvas((edit frame) => {
    screen.scroll.follow(screen.app.cursor, frame)
    draw_slide(edit frame, screen.scroll, screen.app)
    flow = screen.app.current.flow
    draw_labels(edit frame, screen.scroll, flow, screen.figure.shown_for(flow))
    shade_wells(edit frame, screen.scroll, screen.app.current.design)
    frame.cursor = screen.scroll.place(screen.app.cursor)
  }))
}

fn status_line(app: App) {
  match app.message {
    some(:notice(text)) => ui.text(text, style: Style { color: :green })
    some(:warning(text)) => ui.text(text, style: alarm)
    none if app.mark is :from_corner(_) =>
      ui.label("Go to the opposite corner, and press m to mark or z to fold.")
    none => ui.label(
      "Space pen  i inlet  o outlet  x erase  m mark  z fold  ? all keys  q quit",
      style: faint,
    )
  }
}
