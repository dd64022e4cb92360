// These run the whole program, and press e.
import file_details
import server/scenarios { read_file, start_command, write_file }
import ./fixtures { long_tee, plain_tee, tee }
import ./main as mixer {
  printed, put_slide_on_disk, put_text_on_disk, saved_slide, set_arguments, slide_on_disk,
  text_on_disk, type_after,
}
import ./slide_file
import ./version { version_of }

// Runs the program with these keys, and returns what it then exports.
fn export_after(keys: Str) -> Text {
  type_after(1s, "{keys}eq")
  expect mixer.main() == 0
  text_on_disk("channels.svg") else panic("nothing was exported")
}

test "a zigzag that z folds is exported as part of its channel's one line" with mixer {
  run_as_written()
  put_slide_on_disk(plain_tee(40))
  type_after(1s, "Llll" + "jjjm" + "LLLLJjjmz")
  type_after(2s, "eq")
  expect mixer.main() == 0 and printed().contains("39.9%")
  expect printed().contains("Folded in 18.0 mm. Press z again to try to get closer.")
  corners = [
    (2, 12),
    (10, 12),
    (10, 5),
    (12, 5),
    (12, 12),
    (14, 12),
    (14, 5),
    (16, 5),
    (16, 12),
    (18, 12),
    (18, 8),
    (20, 8),
    (20, 12),
    (60, 12),
    (60, 25),
  ]
  points = corners.map(((x, y)) => "{500 * x + 250},{500 * y + 250}").join(" ")
  expect text_on_disk("channels.svg") is some(drawing) and drawing.contains("points='{points}'")
}

test "every well is exported at the size that was set, even one that's added later" with mixer {
  run_as_written()
  put_slide_on_disk(long_tee())
  (small, large) = (export_after(""), export_after("p1.6\r"))
  expect large.count("r='800'") == 3 and large.contains("cx='45250' cy='12750' r='800'")
  expect large == small.replace("r='200'", "r='800'")
  added = export_after("L".repeat(23) + "lllJjjjo\r")
  expect added.count("r='800'") == 4 and added.contains("cx='60250' cy='5250' r='800'")
}

test "the wells' size outlasts other edits, and is there in the next run" with mixer {
  run_as_written()
  put_slide_on_disk(long_tee())
  type_after(1s, "p1.6\rg2\rd400\r\rsq")
  expect mixer.main() == 0
  saved = slide_on_disk()
  expect saved.gap == 2 and saved.highest_pressure() == 3.5

  // An empty answer takes the size that p offers.
  expect export_after("p\r").count("r='800'") == 3
}

test "a well at the slide's corner is exported as a whole circle" with mixer {
  run_as_written()
  expect export_after("p3.0\rHKi\r\r").contains("<circle id='in1' cx='250' cy='250' r='1500'/>")
}

test "a file from before the wells had a size exports as it did" with mixer {
  run_as_written()
  line = `{"from":{"x":0,"y":5},"to":{"x":9,"y":5},"width":100}`
  well = `{"cell":{"x":9,"y":5},"well":{"outlet":{"target":null}}}`
  put_text_on_disk(
    "chip.json",
    `{"gap":1,"lines":[` + line + `],"wells":[` + well + `],"zigzags":[]}`,
  )
  expect export_after("").lines() == [
    "<svg xmlns='http://www.w3.org/2000/svg' viewBox='0 0 75000 25000'",
    "  width='75mm' height='25mm'>",
    "<g id='channels' fill='none' stroke='black' stroke-linecap='square'>",
    "<polyline stroke-width='100' points='250,2750 4750,2750'/>",
    "</g>",
    "<g id='wells'>",
    "<circle id='out1' cx='4750' cy='2750' r='200'/>",
    "</g>",
    "</svg>",
  ]
}

test "--export replaces a file that isn't a drawing, and writes no other" with mixer {
  run_as_written()
  set_arguments(["chip.json", "--export", "notes.txt"])
  put_slide_on_disk(plain_tee())
  put_text_on_disk("notes.txt", "some notes")
  type_after(1s, "e")
  type_after(2s, "q")
  expect mixer.main() == 0 and printed().contains("Exported to notes.txt.")
  expect text_on_disk("notes.txt") == export.svg(version_of(plain_tee()))
  expect text_on_disk("channels.svg") is none
}

test "e exports the paths, but never over the slide" with scenarios {
  scenarios.run(mixer.main, autostart: false, () => {
    write_file("chip.json", slide_file.encode(tee()))
    for option in ["", " --export mask.svg", " --export ./chip.json"] {
      program = start_command("chip.json{option}", has_terminal: true)
      program.type_text("eq")
      expect program.wait_for_exit(5s) == 0
    }

    expect read_file("channels.svg") is some(drawing) and drawing.count("<polyline") == 3
    expect read_file("mask.svg") == read_file("channels.svg") and saved_slide() == tee()
  })
}

test "an export doesn't take the place of a slide that has no file yet" with scenarios {
  scenarios.run(mixer.main, autostart: false, () => {
    (arguments, name) =
      each(("chip.json --export ./chip.json", "chip.json"), ("./channels.svg", "channels.svg"))

    program = start_command(arguments, has_terminal: true)
    program.type_text("e lq")
    expect program.wait_for_exit(5s) == 0
    expect saved_slide(name).links.size == 1
  })
}

test "an export doesn't follow a link to a slide that has no file yet" with mixer {
  run_as_written()
  file_details.make_symlink("chip.json", "channels.svg")
  type_after(100ms, "e")
  type_after(200ms, " lq")
  expect mixer.main() == 0 and slide_on_disk().links.size == 1
  expect printed().contains("Not exported")
}

test "an export that fails says so, and the slide is still saved" with mixer {
  run_as_written()
  set_arguments(["chip.json", "--export", "missing/mask.svg"])
  type_after(100ms, " le")
  type_after(200ms, "q")
  expect mixer.main() == 0 and slide_on_disk().links.size == 1
  expect printed().contains("Not exported: ")
}
