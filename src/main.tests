// These start and end the real main.
import ./fixtures { keys_for_two_loops }

with main

// Runs the editor with a bug in every key that has something to say, and returns the last slide.
// The save on exit is left out, since it would hide a timer that had stopped saving.
pub fn run_with_planted_bug() -> Slide {
  options = cli.read<Options>("mixer")
  (first, record) = load(options)
  var screen = first
  with Saves = take record {
    _ = run_on_terminal(edit screen, (edit draft, edit provider) => {
      with ui.View = edit provider { show(options, edit draft) }
      if draft.app.message is not none { panic("a planted bug") }
    })
  }

  screen.app.current.design
}

test "q quits, and the terminal is put back" {
  // If the q were lost, the program would rightly keep running.
  run_as_written()
  type_after(1s, " ")
  type_after(2s, "q")
  expect main() == 0 and is_terminal_put_back()
  expect printed().contains("PEN DOWN")
}

test "Ctrl-C isn't a success" {
  run_as_written()
  type_after(1s, "\x03")
  expect main() == 130
}

test "the terminal is put back after SIGTERM" {
  run_as_written()  // If the signal were lost, the program would rightly keep running.
  terminate_after(1s)
  _ = main()
  expect is_terminal_put_back() and has_exited_by_sigterm()
}

test "it says so if there's no terminal" {
  detach_terminal()
  expect main() == 1 and logged().any(line => line.contains("can't use the terminal"))
}

test "z says that nothing would help, on a slide with two loops that have no well" {
  run_as_written()
  set_arguments(["chip.json", "--example"])
  type_after(1s, keys_for_two_loops)
  type_after(2s, "z")
  type_after(3s, "q")
  expect main() == 0 and logged().is_empty()
  expect printed().contains("No zigzag in the marked area would bring the blends closer.")
  expect slide_on_disk().zigzags.size == 1
}

test "the example only goes in a new file" {
  run_as_written()
  set_arguments(["chip.json", "--example"])
  type_after(1s, "q")
  expect main() == 0 and slide_on_disk() == example.two_blends()
  expect main() == 1
}
