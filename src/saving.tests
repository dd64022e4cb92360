// These tests run the whole program on a simulated machine.
import extra/tui
import server/scenarios {
  main_host, power_loss, read_file, remove_file, start_command, wait, write_file,
}
import ./fixtures { at, draw, long_tee, tee }
import ./main as mixer
import ./slide { Slide }
import ./slide_file

fn saved_slide(name: Str = "chip.json") -> Slide {
  slide_file.decode(read_file(name) else panic("the file is gone"))
}

test "a second copy doesn't overwrite what the first has saved" with scenarios {
  scenarios.run(mixer.main, autostart: false, () => {
    first = start_command("chip.json", has_terminal: true)
    second = start_command("chip.json", has_terminal: true)
    wait(1s)
    first.type_text(" lll")
    wait(2s)
    second.type_text(" jq")
    first.type_text("q")
    expect first.wait_for_exit(5s) == 0 and second.wait_for_exit(5s) == 1
    expect saved_slide().links.size == 3
    expect read_file("rescued-1.json") is some(text) and text.contains(`"to":{"x":2,"y":3}`)
  })
}

test "a crash or a bad disk leaves the old slide or the new one" with scenarios {
  scenarios.run(mixer.main, autostart: false, () => {
    write_file("chip.json", slide_file.encode(tee()))
    var edited = tee(), has_succeeded = false
    draw(edit edited, [at(2, 2), at(3, 2)])
    simulate(() => {
      program = start_command("chip.json", has_terminal: true)
      program.type_text(" l")
      wait(2s)
      program.type_text("q")
      has_succeeded = program.wait_for_exit(1m) == 0
    })

    expect saved_slide() == edited or (not has_succeeded and saved_slide() == tee())
  })
}

test "a change that's a second old survives a power loss" with scenarios {
  scenarios.run(mixer.main, autostart: false, () => {
    program = start_command("chip.json", has_terminal: true)
    wait(each(100ms, 950ms, 1050ms, 1900ms))
    program.type_text(" lll")
    wait(1050ms)
    power_loss()
    expect saved_slide().links.size == 3
  })
}

// A simulated program is never suspended, and folds in no time. So these tests cut the power before
// its timer is due, since a real program's timer wouldn't run.
test "a change is saved before Ctrl-Z suspends the program" with scenarios {
  scenarios.run(mixer.main, autostart: false, () => {
    write_file("chip.json", slide_file.encode(Slide()))
    program = start_command("chip.json", has_terminal: true)
    program.type_text(" lll\x1a")
    wait(100ms)
    power_loss()
    expect saved_slide().links.size == 3
  })
}

table Edit | keys: Str {
  across   | " ll "
  down     | " jj "
  inlet    | "i\r\r"
  outlet   | "o30\r"
  erase    | "x"
  undo     | "u"
  rest     | ""
}

type Edits = List<Edit> where it.size <= 6

// Returns the slide that's in the file after these edits, a last key and a power loss.
fn slide_after(edits: [Edit], last_key: Str) -> Slide {
  write_file("chip.json", slide_file.encode(tee(25)))
  program = start_command("chip.json", has_terminal: true)
  for step in edits {
    program.type_text(step.keys)
    wait(if step is :rest { 900ms } else { 10ms })
  }

  program.type_text(last_key)
  wait(50ms)
  power_loss()
  saved_slide()
}

test "each key that stops the timer leaves in the file what quitting would" (edits: Edits)
    with scenarios {
  scenarios.run(mixer.main, autostart: false, () => {
    expected = slide_after(edits, "q")
    for key in ["\x03", "\x1a", "z", "f", "s"] { expect slide_after(edits, key) == expected }
  })
}

test "the warning about a full disk goes away once the slide is saved" with scenarios {
  scenarios.run(mixer.main, autostart: false, () => {
    program = start_command("chip.json", has_terminal: true)
    program.type_text(" lll")
    for has_room in [false, true] {
      main_host().edit_disk((edit disk) => disk.free_bytes = if has_room { 1_000_000 } else { 0 })
      wait(2s)
      var screen = tui.Pane.new(80, 24, 0)
      _ = screen.push(program.terminal_output())
      expect screen.frame(0).text().contains("Not saved") == not has_room
    }

    expect saved_slide().links.size == 3
  })
}

test "saving carries on after a save is stopped at any step, and so is the next look at the file"
    with scenarios {
  scenarios.run(mixer.main, autostart: false, () => {
    write_file("chip.json", slide_file.encode(Slide()))
    program = start_command("chip.json", has_terminal: true)
    program.type_text(" l")
    wait(100ms)
    failing: List<Int> = [each(0..48), 0]
    main_host().edit_disk((edit disk) => disk.failing_calls = failing)
    wait(1s)
    main_host().edit_disk((edit disk) => disk.failing_calls = [])
    program.type_text("lq")
    expect program.wait_for_exit(5s) == 0 and saved_slide().links.size == 2
  })
}

test "e exports the paths, but never over the slide" with scenarios {
  scenarios.run(mixer.main, autostart: false, () => {
    write_file("chip.json", slide_file.encode(tee()))
    for option in ["", " --export mask.svg", " --export ./chip.json"] {
      program = start_command("chip.json{option}", has_terminal: true)
      program.type_text("eq")
      expect program.wait_for_exit(5s) == 0
    }

    expect read_file("channels.svg") is some(drawing) and drawing.count("<polyline") == 3
    expect read_file("mask.svg") == read_file("channels.svg") and saved_slide() == tee()
  })
}

test "an export doesn't take the place of a slide that has no file yet" with scenarios {
  scenarios.run(mixer.main, autostart: false, () => {
    (arguments, name) =
      each(("chip.json --export ./chip.json", "chip.json"), ("./channels.svg", "channels.svg"))

    program = start_command(arguments, has_terminal: true)
    program.type_text("e lq")
    expect program.wait_for_exit(5s) == 0
    expect read_file(name) is some(saved) and slide_file.decode(saved).links.size == 1
  })
}

test "a slide is rescued if its file is replaced and the terminal closes" with scenarios {
  scenarios.run(mixer.main, autostart: false, () => {
    write_file("chip.json", slide_file.encode(long_tee()))
    program = start_command("chip.json", has_terminal: true)
    wait(100ms)
    write_file("chip.json", slide_file.encode(tee()))
    program.type_text(" lll")
    wait(100ms)
    program.signal(:hup)
    expect program.wait_for_exit(5s) == 129

    var edited = long_tee()
    draw(edit edited, [at(2, 2), at(5, 2)])
    expect saved_slide() == tee() and saved_slide("rescued-1.json") == edited
  })
}

test "so it is if its file is deleted, even with no edit, and the copy can be carried on"
    with scenarios {
  scenarios.run(mixer.main, autostart: false, () => {
    write_file("rescued-1.json", "an earlier copy")
    write_file("chip.json", slide_file.encode(long_tee()))
    first = start_command("chip.json", has_terminal: true)
    wait(100ms)
    remove_file("chip.json")
    first.type_text("q")
    expect first.wait_for_exit(5s) == 1 and first.stderr().contains("rescued-2.json")
    expect read_file("rescued-1.json") == "an earlier copy" and read_file("chip.json") is none
    expect saved_slide("rescued-2.json") == long_tee()

    for (name, keys) in [("rescued-2.json", " lq"), ("new.json", "q")] {
      program = start_command(name, has_terminal: true)
      program.type_text(keys)
      expect program.wait_for_exit(5s) == 0
    }

    expect saved_slide("rescued-2.json").links.size == long_tee().links.size + 1
    expect read_file("rescued-3.json") is none and read_file("new.json") is none
  })
}
