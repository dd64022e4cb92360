// However the program ends, the slide is in its own file or in one new copy.
import server/scenarios {
  HostProcess, main_host, read_file, remove_file, set_disk_fault, start_command, wait, write_file,
}
import ./fixtures { at, draw, long_tee, tee }
import ./main as mixer { fill_disk, printed, saved_slide, type_after }

table Ending   | saved_code: Int | rescued_code: Int {
  quit         | 0               | 1
  ctrl_c       | 130             | 1
  end_of_input | 130             | 1
  hangup       | 129             | 129
  interrupt    | 130             | 130
  quit_signal  | 131             | 131
  terminate    | 143             | 143
}

fn end(program: HostProcess, ending: Ending) -> Int? {
  match ending {
    :quit => program.type_text("q")
    :ctrl_c => program.type_text("\x03")
    :end_of_input => program.close_input()
    :hangup => program.signal(:hup)
    :interrupt => program.signal(:int)
    :quit_signal => program.signal(:quit)
    :terminate => program.signal(:term)
  }

  program.wait_for_exit(10s)
}

type Step = draw | undo | rest | replace_file | delete_file | rewrite_file
type Steps = List<Step> where it.size <= 6

test "a slide is rescued if its file is replaced and the terminal closes" with scenarios {
  scenarios.run(mixer.main, autostart: false, () => {
    write_file("chip.json", slide_file.encode(long_tee()))
    program = start_command("chip.json", has_terminal: true)
    wait(100ms)
    write_file("chip.json", slide_file.encode(tee()))
    program.type_text(" lll")
    wait(100ms)
    program.signal(:hup)
    expect program.wait_for_exit(5s) == 129

    var edited = long_tee()
    draw(edit edited, [at(2, 2), at(5, 2)])
    expect saved_slide() == tee() and saved_slide("rescued-1.json") == edited
  })
}

test "so it is if its file is deleted, even with no edit, and the copy can be carried on"
    with scenarios {
  scenarios.run(mixer.main, autostart: false, () => {
    write_file("rescued-1.json", "an earlier copy")
    write_file("chip.json", slide_file.encode(long_tee()))
    first = start_command("chip.json", has_terminal: true)
    wait(100ms)
    remove_file("chip.json")
    first.type_text("q")
    expect first.wait_for_exit(5s) == 1 and first.stderr().contains("rescued-2.json")
    expect read_file("rescued-1.json") == "an earlier copy" and read_file("chip.json") is none
    expect saved_slide("rescued-2.json") == long_tee()

    for (name, keys) in [("rescued-2.json", " lq"), ("new.json", "q")] {
      program = start_command(name, has_terminal: true)
      program.type_text(keys)
      expect program.wait_for_exit(5s) == 0
    }

    expect saved_slide("rescued-2.json").links.size == long_tee().links.size + 1
    expect read_file("rescued-3.json") is none and read_file("new.json") is none
  })
}

test "the slide ends up in its file if it can, and otherwise in the first free copy" (
  steps: Steps,
  ending: Ending,
  is_new: Bool,
  is_taken: [Bool; 3],
) with scenarios {
  scenarios.run(mixer.main, autostart: false, () => {
    var history: List<Slide> = [if is_new { Slide() } else { tee() }], x = 2
    var others: List<Text?> =
      is_taken.map(taken => if taken { "taken" } else { none }) + [none, none]
    for index, other in others {
      if other is some(text) { write_file("rescued-{index + 1}.json", text) }
    }

    if not is_new { write_file("chip.json", slide_file.encode(tee())) }
    program = start_command("chip.json", has_terminal: true)
    wait(50ms)

    // What the program last read or wrote, and what another has left there since.
    var own = read_file("chip.json"), left = own
    for step in steps {
      if left == own {
        (own, left) = (read_file("chip.json"), read_file("chip.json"))
      }

      match step {
        :draw => {
          var design = history[history.size - 1]
          draw(edit design, [at(x, 2), at(x + 1, 2)])
          history.push(design)
          x += 1
          program.type_text(" l ")
        }
        :undo => {
          history.truncate(max(history.size - 1, 1))
          program.type_text("u")
        }
        :rest => wait(1s)
        :replace_file => left = slide_file.encode(long_tee())
        :delete_file => left = none
        :rewrite_file => {}
      }

      if step is :replace_file | :delete_file | :rewrite_file {
        if left is some(text) { write_file("chip.json", text) }
        if left is none and read_file("chip.json") is not none { remove_file("chip.json") }
      }

      wait(10ms)
    }

    exit_code = end(program, ending)
    design = history[history.size - 1]
    if left == own {
      expect exit_code == ending.saved_code and program.stderr().is_empty()
      kept = if read_file("chip.json") is some(text) { slide_file.decode(text) } else { Slide() }
      expect kept == design
    } else {
      free = others.find(none) else panic("the last two are free")
      others[free] = slide_file.encode(design)
      expect exit_code == ending.rescued_code and read_file("chip.json") == left
      expect program.stderr().contains("rescued-{free + 1}.json")
    }

    for index, other in others { expect read_file("rescued-{index + 1}.json") == other }
    expect not program.stdout().contains(`"lines"`)
  })
}

test "every ending rescues a slide whose own file can't be written" with scenarios {
  scenarios.run(mixer.main, autostart: false, () => {
    program = start_command("missing/chip.json", has_terminal: true)
    program.type_text(" l")
    wait(100ms)
    ending = each(Ending.all)
    expect end(program, ending) == ending.rescued_code
    expect saved_slide("rescued-1.json").links.size == 1
  })
}

test "a signal that comes during a save makes no copy" with scenarios {
  scenarios.run(mixer.main, autostart: false, () => {
    program = start_command("chip.json", has_terminal: true)
    set_disk_fault(:slow(200ms))
    program.type_text(" l")
    wait(950ms + 100ms * each(0..6))
    expect end(program, :terminate) == 143 and read_file("rescued-1.json") is none
    expect saved_slide().links.size == 1
  })
}

test "the copy doesn't take the place of the slide's own file" with scenarios {
  scenarios.run(mixer.main, autostart: false, () => {
    write_file("rescued-1.json", slide_file.encode(tee()))
    program = start_command(each("rescued-1.json", "./rescued-1.json"), has_terminal: true)
    wait(100ms)
    remove_file("rescued-1.json")
    expect end(program, :quit) == 1 and read_file("rescued-1.json") is none
    expect read_file("rescued-2.json") == slide_file.encode(tee())
  })
}

test "programs that end together each get a copy of their own" with scenarios {
  scenarios.run(mixer.main, autostart: false, () => {
    write_file("chip.json", slide_file.encode(Slide()))
    programs = List.filled_by(3, _ => start_command("chip.json", has_terminal: true))
    wait(100ms)
    remove_file("chip.json")
    for index, program in programs { program.type_text(" " + "l".repeat(index + 1)) }
    simulate(only: [], () => {
      for program in programs { program.type_text("q") }
      for program in programs { expect program.wait_for_exit(1m) == 1 }
    })

    for index, program in programs {
      name = program.stderr().words().first_where(word => word.starts_with("./rescued-"))
        else panic("no copy was named")
      text = read_file(name.trim_prefix("./").trim_suffix(":")) else panic("the copy is missing")
      expect slide_file.decode(text).links.size == index + 1
    }
  })
}

test "a slide that can't be saved is flagged, and printed at the end if a copy fails too"
    with mixer {
  run_as_written()
  fill_disk()
  type_after(1s, " l")
  type_after(3s, "q")
  expect mixer.main() == 1
  expect printed().contains("Not saved") and printed().contains(`"width":100`)
}
