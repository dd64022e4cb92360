// mixer FILE
//
// Edits the slide in FILE on the terminal, and saves it as it changes.
import cli
import io
import screen_io { ScreenIo }
import terminal
import extra/term_ui as ui
import ./app { App, Message }
import ./example
import ./export_file
import ./failure { Failure }
import ./rescue
import ./saving { SaveRecord, Saves }
import ./slide { Slide }
import ./view { Screen }

// Designs a slide whose tiny channels mix a sample with water, and keeps it in FILE.
data Options {
  file: cli.File,
  example: Bool,      // start a new FILE with an example
  export: cli.File?,  // where the e key writes the channel paths, if not channels.svg
}

Options is cli.Cli { file as "FILE" }

// How long the program has to finish after a signal such as SIGTERM. The slide can't be rescued
// until a search has ended, and on a very large slide one can take most of a minute.
const time_to_stop = 5m
const save_interval = 1s

const screen_options = ui.Options { uses_mouse: false, uses_alt: false }

fn load(options: Options) -> (Screen, SaveRecord) {
  (found, record) = saving.open(options.file.path())
  if options.example and found is not none {
    fail Failure { message: "--example needs a file that doesn't exist yet" }
  }

  design = if options.example { example.two_blends() } else { found else Slide() }
  (Screen(App(design)), record)
}

// Saves the slide in the way that's given. The screen warns for as long as the last try failed.
fn save_or_warn(edit screen: Screen, save: fn(Slide) fails io.Error) {
  screen.save_problem = none
  save(screen.app.current.design) catch e { screen.save_problem = "{e}" }
}

fn save_changes(path: Path, edit screen: Screen) {
  save_or_warn(edit screen, design => saving.save_changes(path, design))
}

fn export_paths(options: Options, edit screen: Screen) {
  own = options.file.path()

  // The export can be sure to keep clear of the slide's file only once that exists.
  if Saves.may_have_no_file() {
    save_or_warn(edit screen, design => saving.save(own, design))
  }

  path: Path = if options.export is some(file) { file.path() } else { "channels.svg" }
  screen.app.message = export_file.write(path, own, screen.app.current) catch e {
    Message.warning("Not exported: {e}")
  }
}

fn show(options: Options, edit screen: Screen) {
  path = options.file.path()
  view.show(edit screen, (edit shown, request) => match request {
    :save => save_changes(path, edit shown)
    :export => export_paths(options, edit shown)
  })

  if ui.every("save", save_interval) { save_changes(path, edit screen) }
}

// Calls `each_pass` to draw the screen and to handle each event, until the user or a signal ends
// it.
fn run_on_terminal(
  edit screen: Screen,
  each_pass: concurrent fn(edit Screen, edit ui.ViewProvider),
) -> ui.Ending {
  (ending, received) = terminal.full_screen(time_to_stop, full => with ScreenIo = full.io() {
    ui.run(edit screen, screen_options, each_pass)
  }) catch e {
    fail Failure { message: "can't use the terminal: {e}" }
  }

  // If a signal stopped the program, it exits by that signal once main has returned.
  if received is some(signal) { Signals.exit_with_signal(signal) }
  ending
}

fn edit_slide(options: Options, take screen: Screen) -> ui.Ending {
  ending = run_on_terminal(edit screen, (edit draft, edit provider) => {
    with ui.View = edit provider { show(options, edit draft) }
  })

  rescue.save_or_rescue(options.file.path(), screen.app.current.design)
  ending
}

fn run(options: Options) -> ui.Ending {
  (screen, record) = load(options)
  with Saves = take record { edit_slide(options, screen) }
}

pub fn main() -> u8 {
  options = cli.read<Options>("mixer") catch e { return cli.report(e) }
  ending = run(options) catch failure { return io.report(1, "mixer: {failure.message}") }
  match ending {
    :quit => 0
    :interrupted => 130  // as a shell reports Ctrl-C
  }
}
