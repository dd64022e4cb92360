// mixer FILE
//
// Edits the slide in FILE on the terminal, and saves it as it changes.
import cli
import file_changes { Snapshot }
import io
import json
import screen_io { ScreenIo }
import system
import terminal
import extra/term_ui as ui
import ./app { App, Message }
import ./example
import ./export
import ./slide { Refusal, Slide }
import ./slide_file
import ./view { Screen }

// Designs a slide whose tiny channels mix a sample with water, and keeps it in FILE.
data Options {
  file: cli.File,
  example: Bool,      // start a new FILE with an example
  export: cli.File?,  // where the e key writes the channel paths, if not channels.svg
}

Options is cli.Cli { file as "FILE" }

// How long the program has to finish after a signal such as SIGTERM.
const time_to_stop = 5s
const save_interval = 1s

const screen_options = ui.Options { uses_mouse: false, uses_alt: false }

type Failure { message: LogLine }

// The file held `on_disk` when it was last read or written, and that's the slide `saved`. After a
// failed save, no slide counts as saved.
type State { screen: Screen, on_disk: Snapshot, saved: Slide? }

fn load(options: Options) -> State {
  on_disk = file_changes.snapshot(options.file.path()) catch e {
    fail Failure { message: "can't read the slide: {e}" }
  }

  saved = if on_disk.bytes is some(bytes) { parse(bytes) } else { Slide() }
  if options.example and on_disk.bytes is not none {
    fail Failure { message: "--example needs a file that doesn't exist yet" }
  }

  design = if options.example { example.two_blends() } else { saved }
  State { screen: Screen(App(design)), on_disk, saved }
}

fn parse(bytes: [u8]) -> Slide {
  slide_file.decode(bytes) catch e {
    reason: LogLine = match e {
      json.Error(problem) => "{problem}"
      Refusal(refusal) => "{system.unquoted_line(refusal.message)}"
    }

    fail Failure { message: "that file doesn't hold a valid slide: {reason}" }
  }
}

// Fails rather than overwrite what another program has put in the file.
fn save_changes(path: Path, edit state: State) {
  design = state.screen.app.current.design
  if state.saved == design { return }
  bytes = slide_file.encode(design).into_bytes()
  state.saved = none
  state.on_disk.replace_if_unchanged(path, bytes) catch e {
    // A save can fail after it has replaced the file. The next mustn't take that for another's
    // work.
    if io.exists(path) and io.read(path) == bytes { state.on_disk.bytes = bytes }
    fail e
  }

  state.on_disk.bytes = bytes
  state.saved = design
}

fn save_or_warn(path: Path, edit state: State) {
  state.screen.save_problem = none
  save_changes(path, edit state) catch e { state.screen.save_problem = "{e}" }
}

fn export_paths(options: Options, edit state: State) -> Message {
  // Only a file that exists can be recognized under another name, such as a link's.
  if state.on_disk.bytes is none {
    state.saved = none
    save_or_warn(options.file.path(), edit state)
  }

  path: Path = if options.export is some(file) { file.path() } else { "channels.svg" }
  if io.is_within(path, options.file.path()) or io.is_same_file(path, options.file.path()) {
    return :warning("Not exported, since that would overwrite the slide.")
  }

  current = state.screen.app.current
  io.save(path, export.svg(current.design, current.flow.network))
  :notice("Exported to {path.display()}.")
}

fn show(options: Options, edit state: State) {
  path = options.file.path()

  // The timer can't save while Ctrl-Z has suspended the program, or while z, f or s is searching.
  ui.intercept_keys(event => {
    if event is :key(:char('z' | 'f' | 's'), _) { save_or_warn(path, edit state) }
    false
  })

  view.show(edit state.screen)
  if ui.is_pressed(:char('e')) {
    outcome = export_paths(options, edit state) catch e { Message.warning("Not exported: {e}") }
    state.screen.app.message = outcome
  }

  if ui.every("save", save_interval) { save_or_warn(path, edit state) }
}

fn run(options: Options) -> ui.Ending {
  var state = load(options)
  (ending, received) = terminal.full_screen(time_to_stop, screen => with ScreenIo = screen.io() {
    ui.run(edit state, screen_options, (edit draft, edit provider) => with ui.View = edit provider {
      show(options, edit draft)
    })
  }) catch e {
    fail Failure { message: "can't use the terminal: {e}" }
  }

  // If a signal stopped the program, it exits by that signal once main has returned.
  if received is some(signal) { Signals.exit_with_signal(signal) }

  save_changes(options.file.path(), edit state) catch e {
    Console.print(slide_file.encode(state.screen.app.current.design).trim_end())
    fail Failure { message: "can't save the slide, so it's printed above: {e}" }
  }

  ending
}

pub fn main() -> u8 {
  options = cli.read<Options>("mixer") catch e { return cli.report(e) }
  ending = run(options) catch failure { return io.report(1, "mixer: {failure.message}") }
  match ending {
    :quit => 0
    :interrupted => 130  // as a shell reports Ctrl-C
  }
}
