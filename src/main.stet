// mixer FILE
//
// Edits the slide in FILE on the terminal, and saves it as it changes.
import cli
import file_changes { Snapshot }
import io
import json
import screen_io { ScreenIo }
import system
import terminal
import extra/term_ui as ui
import ./app { App, Message }
import ./example
import ./export
import ./reach
import ./slide { Refusal, Slide }
import ./slide_file
import ./view { Screen }

// Designs a slide whose tiny channels mix a sample with water, and keeps it in FILE.
data Options {
  file: cli.File,
  example: Bool,      // start a new FILE with an example
  export: cli.File?,  // where the e key writes the channel paths, if not channels.svg
}

Options is cli.Cli { file as "FILE" }

// How long the program has to finish after a signal such as SIGTERM. The slide can't be rescued
// until a search has ended, and on a very large slide one can take most of a minute.
const time_to_stop = 5m
const save_interval = 1s

const screen_options = ui.Options { uses_mouse: false, uses_alt: false }

type Failure { message: LogLine }

// Unless another program has touched the file, it has one of these contents, where none stands for
// no file. There are two after a save that was stopped, and then no slide counts as saved.
type SaveRecord { contents: List<List<u8>?>, saved: Slide? }

// A panic puts the screen's state back, but not the file, so this has to be kept apart from it.
shared port Saves = SaveRecord { is_saved, expects, forget_saved, begin, finish }

fn SaveRecord.is_saved(self, design: Slide) -> Bool { @saved == design }

fn SaveRecord.expects(self, found: Snapshot) -> Bool { @contents.has(found.bytes) }

fn SaveRecord.forget_saved(edit self) { @saved = none }

fn SaveRecord.begin(edit self, found: Snapshot, bytes: [u8]) {
  @contents = [found.bytes, copy bytes]
}

fn SaveRecord.finish(edit self, design: Slide, bytes: [u8]) {
  @contents = [copy bytes]
  @saved = design
}

fn load(options: Options) -> (Screen, SaveRecord) {
  on_disk = file_changes.snapshot(options.file.path()) catch e {
    fail Failure { message: "can't read the slide: {e}" }
  }

  saved = if on_disk.bytes is some(bytes) { parse(bytes) } else { Slide() }
  if options.example and on_disk.bytes is not none {
    fail Failure { message: "--example needs a file that doesn't exist yet" }
  }

  design = if options.example { example.two_blends() } else { saved }
  (Screen(App(design)), SaveRecord { contents: [on_disk.bytes], saved })
}

fn parse(bytes: [u8]) -> Slide {
  slide_file.decode(bytes) catch e {
    reason: LogLine = match e {
      json.Error(problem) => "{problem}"
      Refusal(refusal) => "{system.unquoted_line(refusal.message)}"
    }

    fail Failure { message: "that file doesn't hold a valid slide: {reason}" }
  }
}

// Fails if another program has changed, made or deleted the file.
fn read_untouched(path: Path) -> Snapshot {
  // Reading a pipe or a device might never end.
  if io.stat(path) is some(stat) and stat.kind is not :file { fail io.error(path, :changed) }
  found = file_changes.snapshot(path)
  if not Saves.expects(found) { fail io.error(path, :changed) }
  found
}

// Fails rather than overwrite what another program has put in the file.
fn save_changes(path: Path, design: Slide) {
  if Saves.is_saved(design) { return }
  Saves.forget_saved()
  found = read_untouched(path)
  bytes = slide_file.encode(design).into_bytes()
  Saves.begin(found, bytes)
  found.replace_if_unchanged(path, bytes)
  Saves.finish(design, bytes)
}

fn save_or_warn(path: Path, edit screen: Screen) {
  screen.save_problem = none
  save_changes(path, screen.app.current.design) catch e { screen.save_problem = "{e}" }
}

// Writes a copy under the first name that's free, and returns that. The slide's own name isn't
// free, even if its file has been deleted.
fn rescue(own: Path, text: Str) -> Path {
  var number = 0
  loop {
    number += 1
    path: Path = "rescued-{number}.json"

    // The slide's own path may lead nowhere by now, which mustn't cost it the copy.
    is_own = io.is_within(own, path) catch _ { false }
    if is_own { continue }
    io.save_new(path, text) catch io.Error { reason: :exists, .. } { continue }
    return path
  }
}

// Fails unless the slide ends up in its own file, and then says where it is instead.
fn save_or_rescue(path: Path, design: Slide) {
  {
    if Saves.is_saved(design) { _ = read_untouched(path) } else { save_changes(path, design) }
  } catch problem {
    text = slide_file.encode(design)
    rescued = rescue(path, text) catch e {
      Console.print(text.trim_end())
      fail Failure {
        message: "can't save the slide or a copy, so it's printed above: {problem}; {e}",
      }
    }

    fail Failure { message: "can't save the slide, so it's in {rescued.display()}: {problem}" }
  }
}

fn export_paths(options: Options, edit screen: Screen) -> Message {
  // Only a file that exists can be recognized under another name, such as a link's.
  if Saves.expects(Snapshot { bytes: none }) {
    Saves.forget_saved()
    save_or_warn(options.file.path(), edit screen)
  }

  path: Path = if options.export is some(file) { file.path() } else { "channels.svg" }
  if io.is_within(path, options.file.path()) or io.is_same_file(path, options.file.path()) {
    return :warning("Not exported, since that would overwrite the slide.")
  }

  current = screen.app.current
  io.save(path, export.svg(current))
  if reach.first_overreaching_well(current.design) is some(well) {
    return :warning("Exported, but the well at {well.x},{well.y} reaches another channel or well.")
  }

  :notice("Exported to {path.display()}.")
}

fn show(options: Options, edit screen: Screen) {
  path = options.file.path()

  // The timer can't save while Ctrl-Z has suspended the program, or while z, f or s is searching.
  ui.intercept_keys(event => {
    if event is :key(:char('z' | 'f' | 's'), _) { save_or_warn(path, edit screen) }
    false
  })

  view.show(edit screen)
  if ui.is_pressed(:char('e')) {
    outcome = export_paths(options, edit screen) catch e { Message.warning("Not exported: {e}") }
    screen.app.message = outcome
  }

  if ui.every("save", save_interval) { save_or_warn(path, edit screen) }
}

fn edit_slide(options: Options, take screen: Screen) -> ui.Ending {
  (ending, received) = terminal.full_screen(time_to_stop, full => with ScreenIo = full.io() {
    ui.run(
      edit screen,
      screen_options,
      (edit draft, edit provider) => with ui.View = edit provider { show(options, edit draft) },
    )
  }) catch e {
    fail Failure { message: "can't use the terminal: {e}" }
  }

  // If a signal stopped the program, it exits by that signal once main has returned.
  if received is some(signal) { Signals.exit_with_signal(signal) }

  save_or_rescue(options.file.path(), screen.app.current.design)
  ending
}

fn run(options: Options) -> ui.Ending {
  (screen, record) = load(options)
  with Saves = take record { edit_slide(options, screen) }
}

pub fn main() -> u8 {
  options = cli.read<Options>("mixer") catch e { return cli.report(e) }
  ending = run(options) catch failure { return io.report(1, "mixer: {failure.message}") }
  match ending {
    :quit => 0
    :interrupted => 130  // as a shell reports Ctrl-C
  }
}
