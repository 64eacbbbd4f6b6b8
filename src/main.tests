// These tests run the real main on a simulated machine.
import extra/tui
import server/scenarios {
  HostProcess, becomes_true, read_file, remove_file, run_command, start_command, write_file,
}
import ./helpers { draft_path, note_path }
import ./keyboard { ctrl_c, ctrl_z, escape }

fn screen(program: HostProcess) -> Text {
  var pane = tui.Pane.new(80, 24, 0)
  _ = pane.push(program.terminal_output().bytes)
  pane.frame(0).text()
}

// Types the keys, and waits for the screen to show the text.
fn press(program: HostProcess, keys: Str, expected: Str) {
  program.type_text(keys)
  expect becomes_true(5s, () => screen(program).contains(expected))
}

fn start_as(name: Str) -> HostProcess {
  program = start_command("notes", has_terminal: true)
  press(program, "", "Who is coming on duty?")
  press(program, "{name}\r\r", "· {name} · nothing overdue")
  program
}

test "the last keys are saved, however the program is asked to stop" with scenarios {
  scenarios.run(main, autostart: false, () => {
    program = start_as("Ann")
    press(program, "aFlare is lit{escape}", "Flare is lit")
    press(program, "", "confirm")
    press(program, "e again", "lit again")
    press(program, escape, "confirm")
    match each(0, 1, 2) {
      0 => {
        program.type_text("q")
        expect program.wait_for_exit(5s) == 0
      }
      1 => {
        program.type_text(ctrl_c)
        expect program.wait_for_exit(5s) == 130
      }
      else => {
        program.signal(:term)
        expect program.wait_for_exit(5s) == 143
      }
    }

    expect screen(start_as("Ann")).contains("Flare is lit again")
  })
}

test "Esc finishes a paragraph even if the next key arrives with it" with scenarios {
  scenarios.run(main, autostart: false, () => {
    program = start_as("Ann")
    press(program, "aFlare is lit{escape}sY", "Shift 1 is signed.")
  })
}

test "a second window is refused while the first carries on" with scenarios {
  scenarios.run(main, autostart: false, () => {
    first = start_as("Ann")
    second = start_command("notes", has_terminal: true)
    press(first, "aStill mine", "Still mine")
    expect second.wait_for_exit(5s) == 1 and second.terminal_output().contains("another window")
  })
}

test "a draft that can't be saved is printed" with scenarios {
  scenarios.run(main, autostart: false, () => {
    program = start_as("Ann")
    scenarios.set_disk_fault(:full)
    press(program, "aFlare is lit", "NOT SAVED")
    press(program, escape, "confirm")
    program.type_text("q")
    expect program.wait_for_exit(5s) == 1
    expect program.terminal_output().contains("Safety: Flare is lit")
  })
}

// Ann signs shift 1, and the program is left at the sign-in screen.
fn after_ann() -> HostProcess {
  program = start_as("Ann")
  press(program, "aGas detector GD-4 is inhibited{escape}jjaPump A is running\r", "Pump A")
  press(program, "Valve 7 is locked shut{escape}sY", "Shift 1 is signed.")
  program
}

// Begins a shift, adds a paragraph, and lets that be saved.
fn report_leak(program: HostProcess, name: Str) {
  press(program, "{name}\r\raLeak at flange 3{escape}", "Leak at flange 3")
  scenarios.wait(1s)
}

test "a draft whose file is deleted or replaced is saved again, however the program ends"
    with scenarios {
  scenarios.run(main, autostart: false, () => {
    program = after_ann()
    backup = read_file(draft_path) else panic("it has a copy of Ann's note")
    report_leak(program, "Bob")
    if each(true, false) { remove_file(draft_path) } else { write_file(draft_path, backup) }
    match each(0..5) {
      0 => program.type_text("q")
      1 => program.type_text(ctrl_c)
      2 => program.signal(:term)
      3 => program.signal(:hup)
      else => {
        scenarios.wait(2s)
        program.signal(:kill)
      }
    }

    expect program.wait_for_exit(5s) is not none
    expect screen(start_as("Bob")).contains("Leak at flange 3")
  })
}

test "if a folder takes the draft's place, it warns unasked, and prints the draft" with scenarios {
  scenarios.run(main, autostart: false, () => {
    program = after_ann()
    report_leak(program, "Bob")
    remove_file(draft_path)
    write_file("{draft_path}/inside", "")
    scenarios.wait(2s)
    expect screen(program).contains("NOT SAVED")
    program.type_text("q")
    expect program.wait_for_exit(5s) == 1
    expect program.terminal_output().contains("Safety: Leak at flange 3")
  })
}

fn quit(program: HostProcess, key: Str = "q") {
  program.type_text(key)
  expect program.wait_for_exit(5s) == 0
}

fn folder_contents() -> List<Text?> {
  notes = List.filled_by(3, at => read_file(note_path(at + 1).display()))
  notes + [read_file(draft_path), read_file("notes/sections.json")]
}

test "the only note is put back, and Esc at sign-in then changes no file" with scenarios {
  scenarios.run(main, autostart: false, () => {
    quit(after_ann(), escape)
    before = folder_contents()
    remove_file(note_path(1).display())

    program = start_command("notes", has_terminal: true)
    press(program, "", "shift-000001.json was missing, and has been put back as it was filed.")
    expect folder_contents() == before
    quit(program, escape)
    expect folder_contents() == before
  })
}

test "a draft from before the last note is refused, though its own note is missing" with scenarios {
  scenarios.run(main, autostart: false, () => {
    program = after_ann()
    report_leak(program, "Bob")
    bobs_draft = read_file(draft_path) else panic("it has been saved")
    press(program, "sYCy\r\rsY", "Shift 3 is signed.")
    quit(program, escape)
    remove_file(note_path(2).display())
    write_file(draft_path, bobs_draft)

    before = folder_contents()
    refused = start_command("notes", has_terminal: true)
    expect refused.wait_for_exit(5s) == 1 and folder_contents() == before
    expect ["draft.json", "shift-000003.json"].all(name => refused.terminal_output().contains(name))
  })
}

test "a restored note doesn't cost the draft that was begun under its number" with scenarios {
  scenarios.run(main, autostart: false, () => {
    first = after_ann()
    press(first, "Bob\r\raFlare pilot relit{escape}sYCy\r\r", "Shift 3 · Cy")
    quit(first)
    bobs_note = read_file(note_path(2).display()) else panic("he signed it")
    remove_file(note_path(2).display())
    remove_file(draft_path)

    second = start_as(each("Cy", "Bob"))
    press(second, "aLeak at flange 3{escape}", "Leak at flange 3")
    scenarios.wait(1s)
    quit(second)
    write_file(note_path(2).display(), bobs_note)

    before = folder_contents()
    refused = start_command("notes", has_terminal: true)
    expect refused.wait_for_exit(5s) == 1
    expect ["draft.json", "shift-000002.json"].all(name => refused.terminal_output().contains(name))
    expect folder_contents() == before
    expect read_file(draft_path) is some(kept) and kept.contains("Leak at flange 3")

    remove_file(draft_path)
    shown = screen(start_as("Cy"))
    expect shown.contains("Shift 3 · Cy") and shown.contains("Flare pilot relit")
  })
}

test "a damaged draft is named and left alone" with scenarios {
  scenarios.run(main, autostart: false, () => {
    write_file(draft_path, "shopping list")
    result = run_command("notes")
    expect result.exit_code == 1 and result.stderr.contains("draft.json can't be read")
    expect read_file(draft_path) == "shopping list"
  })
}

test "it says so if there's no terminal" with scenarios {
  scenarios.run(main, autostart: false, () => {
    result = run_command("notes")
    expect result.exit_code == 1 and result.stderr.contains("can't use the terminal")
  })
}

test "a crash during steady typing loses only the last moment of it" with scenarios {
  scenarios.run(main, autostart: false, () => {
    program = start_as("Ann")
    press(program, "aCount:", "Count:")

    // The keys come faster than the saves, so a save that waited for a pause would never happen.
    typed = "abcdefghijklmnopqrstuvwxyz"[..each(20..=25)]
    for char in typed.chars {
      program.type_text("{char}")
      scenarios.wait(100ms)
    }

    if each(true, false) {
      scenarios.power_loss()
    } else {
      program.signal(:kill)
      _ = program.wait_for_exit(5s)
    }

    // Five keys are half a second's worth.
    expect screen(start_as("Ann")).contains("Count:{typed[..typed.size - 5]}")
  })
}

test "a power cut loses neither a signed note nor the next shift's words" with scenarios {
  scenarios.run(main, autostart: false, () => {
    program = start_as("Ann")
    press(program, "aFlare is lit{escape}sY", "Shift 1 is signed.")
    signed = read_file(note_path(1).display())
    press(program, "Bob\r\raPilot is out", "Pilot is out")
    scenarios.wait(1s)
    scenarios.power_loss()

    shown = screen(start_as("Bob"))
    expect shown.contains("Flare is lit") and shown.contains("Pilot is out")
    expect signed is not none and read_file(note_path(1).display()) == signed
  })
}

test "Ctrl-Z in a past suspends the program, and undoes nothing" with scenarios {
  scenarios.run(main, autostart: false, () => {
    program = start_as("Ann")
    press(program, "aFlare is lit{escape}w", "This paragraph's past")
    program.type_text(ctrl_z)
    scenarios.wait(1s)
    press(program, escape, "now Flare is lit")
  })
}
