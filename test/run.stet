// Runs the built program, PROGRAM, on a terminal of its own. It goes through the four stages with
// 100,000 stars from a file, types during a survey, and walks a million from a file and a million
// that are generated. Whole screens are tested in src/, by way of screens.tests.
import exec
import io
import net
import random
import tasks
import extra/tui

// Plays the program's output on `screen`, which is a terminal emulator, until that shows `text`.
fn wait_for(terminal: net.Conn, edit screen: tui.Pane, text: Str) {
  while not screen.frame(0).text().contains(text) {
    output = tasks.limit_waits(60s, () => terminal.next()) catch _ { none }
    _ = screen.push(output else panic("it didn't show {text}, but {screen.frame(0).text()}"))
  }
}

// The stars are in meters and kilograms.
fn save_galaxy() {
  var rng = random.new(1), text = "x,y,mass\n"
  for _ in 0..100_000 {
    text.add("{3e20 * rng.normal()},{3e20 * rng.normal()},{2e30 * (0.5 + rng.float())}\n")
  }

  io.save("galaxy.csv", text)
}

// A million stars in a grid of tenths, far from the origin.
fn save_far_grid() {
  lines = List.filled_by(1_000_000, at => "{260_000 + at / 1000}e-1 {-80_000 - at % 1000}e-1")
  io.save("grid.txt", lines.join("\n"))
}

// Types each turn's keys and waits for its text, and then quits. Once the first turn has opened the
// screen, each turn and the quitting may take up to `limit`.
fn play(command: exec.Command, limit: Duration, turns: [(Str, Str)]) {
  options = exec.Start {
    input: :terminal,
    output: :terminal,
    rows: 24,
    columns: 80,
    input_permit: exec.any_input(),
  }

  :started(child) = exec.start(command, options) else panic("it didn't start")
  terminal = Exec.stream(child, :input) else panic("it has no terminal")
  var screen = tui.Pane.new(80, 24, 0)
  for at, (keys, text) in turns {
    typed = Clock.monotonic()
    terminal.add(keys.bytes)
    wait_for(terminal, edit screen, text)
    if at > 0 and Clock.monotonic() - typed > limit { panic("it took over {limit} to show {text}") }
  }

  quitting = Clock.monotonic()
  terminal.add("q".bytes)

  // Read to the end, since it can't end while the terminal's buffer is full.
  while tasks.limit_waits(60s, () => terminal.next()) is not none {}
  if not exec.wait_for_end(child) is :exited(0) { panic("it didn't end cleanly") }
  if Clock.monotonic() - quitting > limit { panic("it took over {limit} to quit") }
}

fn main() {
  program = Env.get("PROGRAM") else panic("PROGRAM isn't set")
  save_galaxy()
  play("{program} galaxy.csv", 60s, [
    ("", "100,000 stars · galaxy.csv"),
    ("\x1b[F", "The tree is finished"),
    ("2\x1b[F", "So far 99,999 of 99,999"),
    ("#100000\r", "#100000  θ = 0.50"),
    ("3----------", "Work: 99,999 pulls, not 99,999"),
    ("4", "Work: 99,999,000 pulls, not 99,999,000"),
  ])

  save_far_grid()
  play("{program} grid.txt", 60s, [("", "Level 0 of 10"), ("2\x1b[F", "So far 999,999 of 999,999")])

  // If t had changed θ, + wouldn't reach 0.55.
  play("{program} --stars 100000", 1s, [
    ("", "100,000 stars · clumps"),
    ("4", "of 1,000 done"),
    ("t+", "θ = 0.55"),
    ("2", "Step 1 of"),
    ("    ", "10,160 stars, s="),
    ("", "Shortcut not taken"),
    ("4", "of 1,000 done"),
    ("b", "The budget is 0.1%"),
  ])

  play("{program} --stars 1000000", 60s, [
    ("", "1,000,000 stars · clumps"),
    ("2    ", "94,994 stars, s="),
    ("", "Shortcut not taken"),
    ("\x1b[F", "So far 999,999 of 999,999"),
    ("----------", "999,999 pulls"),
    ("#1000000\r++4", "A sample of 1,000 of 1,000,000 stars"),
    ("", "#1000000  θ = 0.10  saved"),
  ])
}
