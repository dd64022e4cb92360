// These run the whole program, and look at what it leaves in the slide's own file.
import sim
import extra/tui
import server/scenarios { main_host, power_loss, read_file, start_command, wait, write_file }
import ./fixtures { at, draw, keys_for_two_loops, plain_tee, pushed_back, tee }
import ./grid { Link }
import ./main as mixer {
  fail_one_change_after, logged, printed, put_slide_on_disk, put_text_on_disk, saved_slide,
  set_arguments, slide_on_disk, terminate_after, text_on_disk, type_after,
}
import ./zigzag { Shape }

table Edit | keys: Str {
  across   | " ll "
  down     | " jj "
  inlet    | "i\r\r"
  outlet   | "o30\r"
  erase    | "x"
  undo     | "u"
  rest     | ""
}

type Edits = List<Edit> where it.size <= 6

// Returns the slide that's in the file after these edits, a last key and a power loss.
fn slide_after(edits: [Edit], last_key: Str) -> Slide {
  write_file("chip.json", slide_file.encode(tee(25)))
  program = start_command("chip.json", has_terminal: true)
  for step in edits {
    program.type_text(step.keys)
    wait(if step is :rest { 900ms } else { 10ms })
  }

  program.type_text(last_key)
  wait(50ms)
  power_loss()
  saved_slide()
}

table Step | keys: Str {
  draw     | " ll "
  erase    | "x"
  undo     | "u"
  fold     | "z"
  mix      | "f"
  slow     | "s"
  export   | "e"
  rest     | ""
}

type Steps = List<Step> where it.size <= 8

test "work is saved at a signal, and carried on in the next run" with mixer {
  run_as_written()
  type_after(1100ms, " lll")
  terminate_after(1200ms)
  _ = mixer.main()
  expect slide_on_disk().links.size == 3
  type_after(1s, " jjq")
  expect mixer.main() == 0 and slide_on_disk().links.size == 5
}

test "two zigzags from one press of z are both in the file" with mixer {
  run_as_written()
  put_slide_on_disk(pushed_back(15))
  type_after(1s, "Jm" + "L".repeat(11) + "lllJjjjzurq")
  expect mixer.main() == 0 and slide_on_disk().zigzags.size == 2
}

test "the diffusivity and the limit are there in the next run" with mixer {
  run_as_written()
  put_slide_on_disk(plain_tee())
  type_after(1s, "d400\r2\rq")
  expect mixer.main() == 0 and slide_on_disk().sample.max_spread == 2
  expect not printed().contains("±25.4")
  type_after(1s, "nnn")
  type_after(2s, "q")
  expect mixer.main() == 0 and printed().contains("±25.4")
}

test "a file that isn't a slide is left alone" with mixer {
  run_as_written()
  put_text_on_disk("chip.json", "shopping list")
  expect mixer.main() == 1 and text_on_disk("chip.json") == "shopping list"
}

test "so is one whose zigzag doesn't keep the gap" with mixer {
  run_as_written()
  design = tee().folded(Shape { start: at(10, 10), axis: :horizontal, pitch: 2, swings: [10] })
  text = slide_file.encode(design).replace("[10]", "[11]")
  put_text_on_disk("chip.json", text)
  expect mixer.main() == 1 and text_on_disk("chip.json") == text
  expect logged().any(line => line.contains("too close"))
}

test "a second copy doesn't overwrite what the first has saved" with scenarios {
  scenarios.run(mixer.main, autostart: false, () => {
    first = start_command("chip.json", has_terminal: true)
    second = start_command("chip.json", has_terminal: true)
    wait(1s)
    first.type_text(" lll")
    wait(2s)
    second.type_text(" jq")
    first.type_text("q")
    expect first.wait_for_exit(5s) == 0 and second.wait_for_exit(5s) == 1
    expect saved_slide().links.size == 3
    expect read_file("rescued-1.json") is some(text) and text.contains(`"to":{"x":2,"y":3}`)
  })
}

test "a crash or a bad disk leaves the old slide or the new one" with scenarios {
  scenarios.run(mixer.main, autostart: false, () => {
    write_file("chip.json", slide_file.encode(tee()))
    var edited = tee(), has_succeeded = false
    draw(edit edited, [at(2, 2), at(3, 2)])
    simulate(() => {
      program = start_command("chip.json", has_terminal: true)
      program.type_text(" l")
      wait(2s)
      program.type_text("q")
      has_succeeded = program.wait_for_exit(1m) == 0
    })

    expect saved_slide() == edited or (not has_succeeded and saved_slide() == tee())
  })
}

test "a change that's a second old survives a power loss" with scenarios {
  scenarios.run(mixer.main, autostart: false, () => {
    program = start_command("chip.json", has_terminal: true)
    wait(each(100ms, 950ms, 1050ms, 1900ms))
    program.type_text(" lll")
    wait(1050ms)
    power_loss()
    expect saved_slide().links.size == 3
  })
}

// A simulated program is never suspended, and folds in no time. So these tests cut the power before
// its timer is due, since a real program's timer wouldn't run.
test "a change is saved before Ctrl-Z suspends the program" with scenarios {
  scenarios.run(mixer.main, autostart: false, () => {
    write_file("chip.json", slide_file.encode(Slide()))
    program = start_command("chip.json", has_terminal: true)
    program.type_text(" lll\x1a")
    wait(100ms)
    power_loss()
    expect saved_slide().links.size == 3
  })
}

test "each key that stops the timer leaves in the file what quitting would" (edits: Edits)
    with scenarios {
  scenarios.run(mixer.main, autostart: false, () => {
    expected = slide_after(edits, "q")
    for key in ["\x03", "\x1a", "z", "f", "s"] { expect slide_after(edits, key) == expected }
  })
}

test "the warning about a full disk goes away once the slide is saved" with scenarios {
  scenarios.run(mixer.main, autostart: false, () => {
    program = start_command("chip.json", has_terminal: true)
    program.type_text(" lll")
    for has_room in [false, true] {
      main_host().edit_disk((edit disk) => disk.free_bytes = if has_room { 1_000_000 } else { 0 })
      wait(2s)
      var screen = tui.Pane.new(80, 24, 0)
      _ = screen.push(program.terminal_output())
      expect screen.frame(0).text().contains("Not saved") == not has_room
    }

    expect saved_slide().links.size == 3
  })
}

test "saving carries on after a save is stopped at any step, and so is the next look at the file"
    with scenarios {
  scenarios.run(mixer.main, autostart: false, () => {
    write_file("chip.json", slide_file.encode(Slide()))
    program = start_command("chip.json", has_terminal: true)
    program.type_text(" l")
    wait(100ms)
    failing: List<Int> = [each(0..48), 0]
    main_host().edit_disk((edit disk) => disk.failing_calls = failing)
    wait(1s)
    main_host().edit_disk((edit disk) => disk.failing_calls = [])
    program.type_text("lq")
    expect program.wait_for_exit(5s) == 0 and saved_slide().links.size == 2
  })
}

test "a save that fails at any step is made good, whether the edit is kept or undone" with mixer {
  run_as_written()
  put_slide_on_disk(Slide())
  fail_one_change_after(each(0..8))
  (keys, links) = each(("", 3), ("l", 4), ("u", 0))
  type_after(100ms, " lll")
  type_after(1500ms, keys)
  type_after(3500ms, "q")
  expect mixer.main() == 0 and slide_on_disk().links.size == links
}

test "saving carries on after z between two quick edits, on a slide with two bare loops"
    with mixer {
  run_as_written()
  set_arguments(["chip.json", "--example"])
  type_after(100ms, keys_for_two_loops)
  type_after(2500ms, "p1.6\rzu")
  type_after(4s, "LLLLLL ll ")
  type_after(6s, "q")
  expect mixer.main() == 0 and not printed().contains("Not saved")
  saved = slide_on_disk()
  expect saved.well_diameter == 0.4
  expect [40, 41].all(x => saved.links.has(Link(at(x, 16), at(x + 1, 16))))
}

test "saving carries on, whichever changes a bug stops" (steps: Steps, is_new: Bool) with mixer {
  run_as_written()
  sim.allow_panics(steps.size)
  if not is_new { put_slide_on_disk(tee()) }

  var time = 100ms
  for step in steps + [:draw, :rest, :rest] {
    type_after(time, step.keys)
    time += if step is :rest { 900ms } else { 10ms }
  }

  type_after(time, "q")
  shown = mixer.run_with_planted_bug()
  expect slide_on_disk() == shown
  expect not printed().contains("Not saved")
}
