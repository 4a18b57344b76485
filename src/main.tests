// These tests run the real main on a simulated machine.
import extra/tui
import server/scenarios {
  HostProcess, becomes_true, read_file, remove_file, run_command, start_command, wait, write_file,
}

fn screen(program: HostProcess) -> Text {
  var pane = tui.Pane.new(80, 24, 0)
  _ = pane.push(program.terminal_output().bytes)
  pane.frame(0).text()
}

// Types the keys, and waits for the screen to show the text.
fn press(program: HostProcess, keys: Str, expected: Str) {
  program.type_text(keys)
  expect becomes_true(5s, () => screen(program).contains(expected))
}

fn start() -> HostProcess {
  program = start_command("lab", has_terminal: true)
  press(program, "", "quit")
  program
}

fn quit(program: HostProcess) {
  program.type_text("q")
  expect program.wait_for_exit(5s) == 0
}

test "what was on the screen is still there after a kill" with scenarios {
  scenarios.run(main, autostart: false, () => {
    first = start()
    press(first, "aAsh\rN1..3\r", "N3")
    first.signal(:kill)
    _ = first.wait_for_exit(5s)

    second = start()
    press(second, "", "N3")
    quit(second)
  })
}

test "a second copy is kept out of the folder" with scenarios {
  scenarios.run(main, autostart: false, () => {
    first = start()
    second = start_command("lab", has_terminal: true)
    expect second.wait_for_exit(5s) == 1 and screen(second).contains("another copy")
    quit(first)
    quit(start())
  })
}

test "a damaged file is left alone" with scenarios {
  scenarios.run(main, autostart: false, () => {
    write_file("lab/lab.json", "shopping list")
    result = run_command("lab")
    expect result.exit_code == 1 and result.stderr.contains("lab.json is damaged")
    expect read_file("lab/lab.json") == "shopping list"
  })
}

test "Ctrl-C isn't a success" with scenarios {
  scenarios.run(main, autostart: false, () => {
    program = start()
    program.type_text("\x03")
    expect program.wait_for_exit(5s) == 130
  })
}

test "the terminal is put back after SIGTERM" with scenarios {
  scenarios.run(main, autostart: false, () => {
    program = start()
    program.signal(:term)
    expect program.wait_for_exit(10s) == 143
    expect program.terminal_output().contains("\x1b[?1049l")
  })
}

test "it says so if there's no terminal" with scenarios {
  scenarios.run(main, autostart: false, () => {
    result = run_command("lab")
    expect result.exit_code == 1 and result.stderr.contains("can't use the terminal")
  })
}

test "after any fault while readings are recorded, the queue and the files agree" with scenarios {
  scenarios.run(main, autostart: false, () => {
    first = start()
    press(first, "aAsh\rN1\rsy", "Started.")
    quit(first)
    write_file("lab/readings/out.csv", "id,reading\nR1-T1-A1,70\n")

    simulate(() => {
      program = start_command("lab", has_terminal: true)
      for keys in ["2l", "\r", "y"] {
        wait(1s)
        program.type_text(keys)
      }

      wait(1s)
      program.signal(:kill)
      _ = program.wait_for_exit(60s)
    })

    last = start()
    is_queued = screen(last).contains("rerun")
    press(last, "2", if is_queued { "0 accepted, 1 to rerun" } else { "waiting for readings" })
    rerun_list = read_file("lab/runs/run-001-rerun.csv")
    expect (rerun_list is some(text) and text.contains("N1,check failed")) == is_queued
    expect (read_file("lab/runs/run-001-results.csv") is not none) == is_queued
    quit(last)
  })
}

test "results aren't removed when lab.json is from before they were recorded" with scenarios {
  scenarios.run(main, autostart: false, () => {
    first = start()
    press(first, "aAsh\rN1\rsy", "Started.")
    backup = read_file("lab/lab.json") else panic("it has been saved")
    write_file("lab/readings/out.csv", "id,reading\nR1-T1-A1,70\n")
    press(first, "l\ry", "Recorded")
    quit(first)

    write_file("lab/lab.json", backup)
    result = run_command("lab")
    expect read_file("lab/runs/run-001-results.csv") is not none
    expect result.exit_code == 1 and result.stderr.contains("lab.json is missing or out of date")
  })
}

const waiting_reports: List<Text> = ["lab/runs/run-001-tray.txt", "lab/runs/run-001-cups.csv"]

// Types the keys that set up a run, starts it and quits. Returns what lab.json then has.
fn start_one_run(keys: Str) -> Text {
  program = start()
  press(program, "{keys}sy", "Started.")
  quit(program)
  read_file("lab/lab.json") else panic("it has been saved")
}

test "a lab.json that's put back is refused if its run 1 isn't the folder's" with scenarios {
  scenarios.run(main, autostart: false, () => {
    mislaid = start_one_run("aAsh Farm\rN1..N3\r")
    remove_file("lab/lab.json")
    for path in waiting_reports { remove_file(path) }
    latest = start_one_run("aBirch Farm\r{each("B1..B3", "N1..N3")}\r")
    before = waiting_reports.map(path => read_file(path))

    write_file("lab/lab.json", mislaid)
    result = run_command("lab")
    expect result.exit_code == 1 and result.stderr.contains("runs/run-001-cups.csv")
    expect result.stderr.contains("put this folder's latest one back")
    expect waiting_reports.map(path => read_file(path)) == before
    expect read_file("lab/lab.json") == mislaid

    write_file("lab/lab.json", latest)
    program = start()
    press(program, "2", "Run 1 of 1: waiting for readings")
    quit(program)
  })
}
