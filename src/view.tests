// These tests type into the whole interface, with no terminal.
import extra/tui { Frame }

const escape = "\x1b"
const right = "\x1b[C"

type Bench { state: App, session: ui.Session }

fn Bench.new() -> Bench { Bench { state: App {}, session: ui.Session.new((80, 24)) } }

fn Bench.frame(edit self) -> Frame {
  @session.render((edit provider) => with ui.View = edit provider { show(edit @state) })
}

// Types the keys, and returns the screen with single spaces between its words.
fn Bench.press(edit self, keys: Str) -> Text {
  @session.send_keys(keys)
  @frame().text().lines().map(line => line.words().list().join(" ")).join("\n")
}

fn Bench.order(self) -> Text {
  @state.lab.queue.samples.map(sample => sample.name).join(" ")
}

test "a batch is listed with its checks and blanks" {
  var bench = Bench.new()
  _ = bench.press("aAsh Farm\rheap\t{right}\r")
  screen = bench.press("aBirch\rN1..2\r")
  expect screen.contains("Added 2 samples for Birch.")
  for line in ["Check", "Blank", "heap #1 Ash Farm rich", "heap (dup)", "N2 #2 Birch"] {
    expect screen.contains(line)
  }

  expect ui.highlighted_text(bench.frame()).contains("N1")
}

test "a rush job goes first" {
  var bench = Bench.new()
  expect bench.press("aAsh\rN1\rABirch\rX\r").contains("X #2 Birch rush")
  expect bench.order() == "X N1"
}

test "a mistake keeps the form open, and Escape adds nothing" {
  var bench = Bench.new()
  expect bench.press("a\rN1\r").contains("Name the customer.")
  _ = bench.press(escape)
  expect bench.press("aAsh\rN1,N1\r").contains("N1 is listed twice.")
  expect bench.press(escape).contains("Nothing is waiting.")
}
