// These tests run the real main on a fake terminal. Time is simulated, so waiting takes no time.
import file_details
import sim
import sockets { FakeSignals }
import system { FakeDisk, FakeEnv, FakeLog, FakeStdin, FakeStdout }
import tasks
import unix { FakeTerminal }
import ./export
import ./fixtures {
  Stroke, at, draw, inlet, keys_for_two_loops, long_tee, outlet, plain_tee, pushed_back, scribble,
  tee,
}
import ./grid { Cell, Link }
import ./slide { Diameter, Tenths }
import ./slide_file
import ./version { version_of }
import ./zigzag { Shape }

with Env = FakeEnv { vars: Map(), arguments: ["chip.json"] },
  Fs, Disk, FileInfo, FileControl = FakeDisk.new(),
  Log = FakeLog.new(),
  Signals = FakeSignals.new(),
  Stdin = FakeStdin { input: [], stays_open: true },
  Stdout, Console = FakeStdout.new(),
  Terminal = FakeTerminal.new()

test "q quits, and the terminal is put back" {
  // If the q were lost, the program would rightly keep running.
  run_as_written()
  Stdin.after(1s, " ")
  Stdin.after(2s, "q")
  expect main() == 0 and Terminal.mode is :normal
  expect Stdout.out.contains("PEN DOWN")
}

test "Ctrl-C isn't a success" {
  run_as_written()
  Stdin.after(1s, "\x03")
  expect main() == 130
}

test "the terminal is put back after SIGTERM" {
  run_as_written()  // If the signal were lost, the program would rightly keep running.
  Signals.after(1s, :term)
  _ = main()
  expect Terminal.mode is :normal and Signals.exit_signal == :term
}

test "it says so if there's no terminal" {
  Terminal.attached = false
  expect main() == 1 and Log.lines.any(line => line.contains("can't use the terminal"))
}

fn saved_slide() -> Slide { slide_file.decode(Fs.files["chip.json"]) }

fn saved_links() -> Int { saved_slide().links.size }

test "work is saved at a signal, and carried on in the next run" {
  run_as_written()
  Stdin.after(1100ms, " lll")
  Signals.after(1200ms, :term)
  _ = main()
  expect saved_links() == 3
  Stdin.after(1s, " jjq")
  expect main() == 0 and saved_links() == 5
}

test "two zigzags from one press of z are both in the file" {
  run_as_written()
  Fs.files["chip.json"] = slide_file.encode(pushed_back(15)).into_bytes()
  Stdin.after(1s, "Jm" + "L".repeat(11) + "lllJjjjzurq")
  expect main() == 0 and saved_slide().zigzags.size == 2
}

test "the diffusivity and the limit are there in the next run" {
  run_as_written()
  Fs.files["chip.json"] = slide_file.encode(plain_tee()).into_bytes()
  Stdin.after(1s, "d400\r2\rq")
  expect main() == 0 and saved_slide().sample.max_spread == 2
  expect not Stdout.out.contains("±25.4")
  Stdin.after(1s, "nnn")
  Stdin.after(2s, "q")
  expect main() == 0 and Stdout.out.contains("±25.4")
}

// Runs the program with these keys, and returns what it then exports.
fn export_after(keys: Str) -> Text {
  Stdin.after(1s, "{keys}eq")
  expect main() == 0
  Fs.files["channels.svg"].utf8_lossy()
}

test "every well is exported at the size that was set, even one that's added later" {
  run_as_written()
  Fs.files["chip.json"] = slide_file.encode(long_tee()).into_bytes()
  (small, large) = (export_after(""), export_after("p1.6\r"))
  expect large.count("r='800'") == 3 and large.contains("cx='45250' cy='12750' r='800'")
  expect large == small.replace("r='200'", "r='800'")
  added = export_after("L".repeat(23) + "lllJjjjo\r")
  expect added.count("r='800'") == 4 and added.contains("cx='60250' cy='5250' r='800'")
}

test "the wells' size outlasts other edits, and is there in the next run" {
  run_as_written()
  Fs.files["chip.json"] = slide_file.encode(long_tee()).into_bytes()
  Stdin.after(1s, "p1.6\rg2\rd400\r\rsq")
  expect main() == 0
  saved = saved_slide()
  expect saved.gap == 2 and saved.highest_pressure() == 3.5

  // An empty answer takes the size that p offers.
  expect export_after("p\r").count("r='800'") == 3
}

// Presses e with wells of this size, and returns what it says. It has to write the file regardless.
fn message_of_export(take design: Slide, diameter: Diameter) -> Text {
  design.set_well_diameter(diameter)
  Fs.files["chip.json"] = slide_file.encode(design).into_bytes()
  Stdin.after(1s, "e")
  Stdin.after(2s, "q")
  expect main() == 0
  expect Fs.files["channels.svg"].utf8_lossy() == export.svg(version_of(design))
  before_quitting = Stdout.out.utf8_lossy().cut_text("Exported").1 else panic("it said nothing")
  "Exported{before_quitting.cut('\x1b').0.trim_end()}"
}

fn warning_about(well: Str) -> Text {
  "Exported, but the well at {well} reaches another channel or well."
}

const no_warning = "Exported to channels.svg."

test "e doesn't warn of the largest wells on the tee or the example" {
  run_as_written()
  expect message_of_export(each(long_tee(), example.two_blends()), 3) == no_warning
}

test "e warns of a well that covers another channel, or overlaps another well" {
  run_as_written()
  var design = long_tee()
  draw(edit design, [at(91, 20), at(91, 30)])
  design.set_well(at(91, 20), inlet(50, 100))
  design.set_well(at(91, 30), outlet())
  tenths = each(5..=30)
  expect message_of_export(design, Tenths.units(tenths)) == match tenths {
    5 => no_warning
    6..=25 => warning_about("90,25")
    else => warning_about("91,20")
  }

  expect Stdout.out.contains("50.0%")
}

test "wells may touch, and a well may come right up to its own channel's way back" {
  run_as_written()
  straight: List<Cell> = [at(10, 10), at(14, 10)]
  hairpin: List<Cell> = [at(10, 10), at(20, 10), at(20, 12), at(2, 12)]
  (corners, largest_safe) = each((straight, 20), (hairpin, 15))
  var design = Slide()
  draw(edit design, corners)
  design.set_well(corners[0], inlet(20, 100))
  design.set_well(corners[corners.size - 1], outlet())
  (tenths, message) = each((largest_safe, no_warning), (largest_safe + 1, warning_about("10,10")))
  expect message_of_export(design, Tenths.units(tenths)) == message
}

// A plain model, which looks at every link and every other well. Lengths are in µm.
fn reaches_something_else(design: Slide, well: Cell, diameter: Diameter) -> Bool {
  across = 100 * diameter.units
  taken = Set.of(design.links.keys().flat_map(link => [link.first, link.second]).filter(cell => {
    x = (500 * well.x + 250).clamp(500 * cell.x, 500 * cell.x + 500) - (500 * well.x + 250)
    y = (500 * well.y + 250).clamp(500 * cell.y, 500 * cell.y + 500) - (500 * well.y + 250)
    4 * (x * x + y * y) < across * across
  }))

  inside = design.links.keys().filter(link => taken.has(link.first) and taken.has(link.second))
  var joined = Set.of([well])
  for _ in inside {
    for link in inside {
      if joined.has(link.first) or joined.has(link.second) {
        joined.extend([link.first, link.second])
      }
    }
  }

  not joined.has_all(taken) or design.wells.any((other, _) => {
    (x, y) = (500 * (other.x - well.x), 500 * (other.y - well.y))
    other != well and x * x + y * y < across * across
  })
}

type Scale = Int where 1 <= it <= 3
type DiameterTenths = Int where 4 <= it <= 30

test "e names the topmost and then leftmost well that reaches something else, if any does" (
  strokes: List<Stroke>,
  scale: Scale,
  tenths: DiameterTenths,
) {
  run_as_written()
  (design, diameter) = (scribble(strokes.first_items(8), scale), Tenths.units(tenths))
  first = design.wells.keys()
    .sorted_by(well => (well.y, well.x))
    .first_where(well => reaches_something_else(design, well, diameter))
  expect message_of_export(design, diameter)
    == if first is some(well) { warning_about("{well.x},{well.y}") } else { no_warning }
}

test "a well at the slide's corner is exported as a whole circle" {
  run_as_written()
  expect export_after("p3.0\rHKi\r\r").contains("<circle id='in1' cx='250' cy='250' r='1500'/>")
}

test "a file from before the wells had a size exports as it did" {
  run_as_written()
  line = `{"from":{"x":0,"y":5},"to":{"x":9,"y":5},"width":100}`
  well = `{"cell":{"x":9,"y":5},"well":{"outlet":{"target":null}}}`
  Fs.files["chip.json"] =
    concat([`{"gap":1,"lines":[`, line, `],"wells":[`, well, `],"zigzags":[]}`])
  expect export_after("").lines() == [
    "<svg xmlns='http://www.w3.org/2000/svg' viewBox='0 0 75000 25000'",
    "  width='75mm' height='25mm'>",
    "<g id='channels' fill='none' stroke='black' stroke-linecap='square'>",
    "<polyline stroke-width='100' points='250,2750 4750,2750'/>",
    "</g>",
    "<g id='wells'>",
    "<circle id='out1' cx='4750' cy='2750' r='200'/>",
    "</g>",
    "</svg>",
  ]
}

test "a zigzag that z folds is exported as part of its channel's one line" {
  run_as_written()
  Fs.files["chip.json"] = slide_file.encode(plain_tee(40)).into_bytes()
  Stdin.after(1s, "Llll" + "jjjm" + "LLLLJjjmz")
  Stdin.after(2s, "eq")
  expect main() == 0 and Stdout.out.contains("39.9%")
  expect Stdout.out.contains("Folded in 18.0 mm. Press z again to try to get closer.")
  corners = [
    (2, 12),
    (10, 12),
    (10, 5),
    (12, 5),
    (12, 12),
    (14, 12),
    (14, 5),
    (16, 5),
    (16, 12),
    (18, 12),
    (18, 8),
    (20, 8),
    (20, 12),
    (60, 12),
    (60, 25),
  ]
  points = corners.map(((x, y)) => "{500 * x + 250},{500 * y + 250}").join(" ")
  expect Fs.files["channels.svg"].contains("points='{points}'")
}

test "--export replaces a file that isn't a drawing, and writes no other" {
  run_as_written()
  Env.arguments = ["chip.json", "--export", "notes.txt"]
  Fs.files["chip.json"] = slide_file.encode(plain_tee()).into_bytes()
  Fs.files["notes.txt"] = copy "some notes".bytes
  Stdin.after(1s, "e")
  Stdin.after(2s, "q")
  expect main() == 0 and Stdout.out.contains("Exported to notes.txt.")
  expect Fs.files["notes.txt"].utf8_lossy() == export.svg(version_of(plain_tee()))
  expect not Fs.files.has("channels.svg")
}

test "a slide that can't be saved is flagged, and printed at the end if a copy fails too" {
  run_as_written()
  Fs.free_bytes = 0
  Stdin.after(1s, " l")
  Stdin.after(3s, "q")
  expect main() == 1
  expect Stdout.out.contains("Not saved") and Stdout.out.contains(`"width":100`)
}

test "a save that fails at any step is made good, whether the edit is kept or undone" {
  run_as_written()
  Fs.files["chip.json"] = slide_file.encode(Slide()).into_bytes()
  Fs.failing_changes = [each(0..8)]
  (keys, links) = each(("", 3), ("l", 4), ("u", 0))
  Stdin.after(100ms, " lll")
  Stdin.after(1500ms, keys)
  Stdin.after(3500ms, "q")
  expect main() == 0 and saved_links() == links
}

test "z says that nothing would help, on a slide with two loops that have no well" {
  run_as_written()
  Env.arguments = ["chip.json", "--example"]
  Stdin.after(1s, keys_for_two_loops)
  Stdin.after(2s, "z")
  Stdin.after(3s, "q")
  expect main() == 0 and Log.lines.is_empty()
  expect Stdout.out.contains("No zigzag in the marked area would bring the blends closer.")
  expect saved_slide().zigzags.size == 1
}

test "saving carries on after z between two quick edits, on a slide with two bare loops" {
  run_as_written()
  Env.arguments = ["chip.json", "--example"]
  Stdin.after(100ms, keys_for_two_loops)
  Stdin.after(2500ms, "p1.6\rzu")
  Stdin.after(4s, "LLLLLL ll ")
  Stdin.after(6s, "q")
  expect main() == 0 and not Stdout.out.contains("Not saved")
  saved = saved_slide()
  expect saved.well_diameter == 0.4
  expect [40, 41].all(x => saved.links.has(Link(at(x, 16), at(x + 1, 16))))
}

table Step | keys: Str {
  draw     | " ll "
  erase    | "x"
  undo     | "u"
  fold     | "z"
  mix      | "f"
  slow     | "s"
  export   | "e"
  rest     | ""
}

type Steps = List<Step> where it.size <= 8

// There's a bug in every key that has something to say. The save on exit is left out, since it
// would hide a timer that had stopped saving.
test "saving carries on, whichever changes a bug stops" (steps: Steps, is_new: Bool) {
  run_as_written()
  sim.allow_panics(steps.size)
  if not is_new {
    Fs.files["chip.json"] = slide_file.encode(tee()).into_bytes()
  }

  var time = 100ms
  for step in steps + [:draw, :rest, :rest] {
    Stdin.after(time, step.keys)
    time += if step is :rest { 900ms } else { 10ms }
  }

  Stdin.after(time, "q")
  options = cli.read<Options>("mixer")
  (first, record) = load(options)
  var screen = first
  with Saves = take record {
    _ = run_on_terminal(edit screen, (edit draft, edit provider) => {
      with ui.View = edit provider { show(options, edit draft) }
      if draft.app.message is not none { panic("a planted bug") }
    })
  }

  expect saved_slide() == screen.app.current.design
  expect not Stdout.out.contains("Not saved")
}

test "a file that isn't a slide is left alone" {
  run_as_written()
  Fs.files["chip.json"] = copy "shopping list".bytes
  expect main() == 1 and Fs.files["chip.json"] == "shopping list"
}

test "so is one whose zigzag doesn't keep the gap" {
  run_as_written()
  design = tee().folded(Shape { start: at(10, 10), axis: :horizontal, pitch: 2, swings: [10] })
  text = slide_file.encode(design).replace("[10]", "[11]")
  Fs.files["chip.json"] = copy text.bytes
  expect main() == 1 and Fs.files["chip.json"] == text.bytes
  expect Log.lines.any(line => line.contains("too close"))
}

test "the example only goes in a new file" {
  run_as_written()
  Env.arguments = ["chip.json", "--example"]
  Stdin.after(1s, "q")
  expect main() == 0 and saved_slide() == example.two_blends()
  expect main() == 1
}

test "an export doesn't follow a link to a slide that has no file yet" {
  run_as_written()
  file_details.make_symlink("chip.json", "channels.svg")
  Stdin.after(100ms, "e")
  Stdin.after(200ms, " lq")
  expect main() == 0 and saved_links() == 1
  expect Stdout.out.contains("Not exported")
}

test "an export that fails says so, and the slide is still saved" {
  run_as_written()
  Env.arguments = ["chip.json", "--export", "missing/mask.svg"]
  Stdin.after(100ms, " le")
  Stdin.after(200ms, "q")
  expect main() == 0 and saved_links() == 1
  expect Stdout.out.contains("Not exported: ")
}
