// The keys that step, play, generate stars and choose one, and then the layout of the whole screen.
// Each pane, the map, the zoom, the help and the walk's place are tested beside their own code.
import ./catalog
import ./gravity { Stars }
import ./samples
import ./scatter { Recipe }
import ./screens { Screen, clumps, end_key, generated, left_key, loaded, showing }
import ./source { Source, StarFile }

test "the arrows and Home step as Space does, in each stage" {
  stage = each("1", "2", "3")
  (keys, steps) = each(
    ("\x1b[C\x1b[C", 2),
    ("\x1b[B\x1b[B", 2),
    ("   \x1b[A", 2),
    ("   {left_key}", 2),
    ("   \x1b[H", 0),
  )

  var screen = generated(clumps), spaced = generated(clumps)
  expect screen.press("{stage}{keys}") == spaced.press("{stage}{" ".repeat(steps)}")
  expect screen.app.level + screen.app.step() + screen.app.rank == steps
}

test "play goes on until a step by hand or the end, and then starts again" {
  var screen = generated(clumps)
  expect screen.press("p").contains("p pause")
  expect screen.wait(13).contains("Level 2 of")
  _ = screen.press(left_key)
  expect screen.wait(13).contains("Level 1 of")
  _ = screen.press("p")
  finished = screen.wait(70)
  expect finished.contains("The tree is finished") and finished.contains("p play")
  expect screen.press("p").contains("Level 0 of")
}

test "= raises θ as + does, and Backspace steps back" {
  var screen = loaded(samples.three_in_line)
  raised = screen.press("2======")
  expect raised.contains("#1  θ = 0.80") and raised.contains("error 25.0%")
  expect screen.press(end_key).contains("Step 3 of 3")
  expect screen.press("\x7f").contains("Step 2 of 3")
}

test "going to a stage marks its tab, and pauses" {
  (key, tab) = each(("1", "1 Tree"), ("2", "2 Walk"), ("3", "3 Threshold"), ("4", "4 Survey"))
  var screen = generated(clumps)
  header = screen.look("p{key}").header
  expect screens.Row { cells: header.cells.filter(cell => cell.style.reverse) }.words() == tab
  expect not screen.app.is_playing
}

test "new stars start a new walk at the same threshold" {
  var screen = generated(clumps)
  text = screen.press("2+#200\r{end_key}gr[")
  expect text.contains("100 stars · spiral, seed 2") and text.contains("#1  θ = 0.55")
  expect text.contains("Step 1 of") and text.contains("0 of 99")
}

test "] and [ change the number of stars" {
  var screen = generated(clumps)
  expect screen.press("]").contains("500 stars") and screen.press("]").contains("1,000 stars")
  expect screen.press("[[[").contains("100 stars")
}

test "g goes from a file through the shapes, with the options' count and seed, and back" {
  file = StarFile.new("mine.txt", catalog.parse("0 0\n1 1"))
  var screen = Screen(App(Source(Recipe { shape: :spiral, count: 33, seed: 7 }, file)))
  first = screen.press("")
  expect first.contains("2 stars · mine.txt")
  expect screen.press("r") == first and screen.press("]") == first
  for shape in ["clumps", "spiral", "even"] {
    expect screen.press("g").contains("33 stars · {shape}, seed 7")
  }

  expect screen.press("g") == first
}

test "a star is chosen by its number, and a wrong number changes nothing" {
  var screen = generated(clumps)
  expect screen.press("2  #201\r").contains("Type a number from 1 to 200")
  expect screen.app.walk().chosen == 0
  chosen = screen.press("\x7f0\r")
  expect chosen.contains("#200  θ")
    and chosen.contains("Step 1 of")
    and not chosen.contains("Type a")
  expect screen.press("n").contains("#1  θ")
}

test "Esc leaves the star as it was" {
  var screen = generated(clumps)
  plain = screen.press("")
  _ = screen.press("#7\x1b")
  expect screen.wait(5) == plain
}

test "w, a, s and d move to a star in that direction" {
  var screen = generated(clumps)
  start = screen.app.walk().star()
  (key, x, y) = each(("w", 0.0, 1.0), ("a", -1.0, 0.0), ("s", 0.0, -1.0), ("d", 1.0, 0.0))
  _ = screen.press(key)
  end = screen.app.walk().star()
  expect (end.x - start.x) * x + (end.y - start.y) * y > 0.0
}

const readme: [u8] = embed "../README.md"

test "README.md's first walk runs as shown" {
  file = StarFile.new("self-pull.txt", catalog.parse(samples.self_pull))
  var screen = Screen(App(Source(clumps, file)))
  shown = screen.press("2 ").lines().map(line => line.trim_end()).join("\n")
  expect readme.contains("```\n{shown}\n```")
  lowered = screen.press("---")
  for quoted in ["s/d = 0.373 ≥ θ = 0.35: fails", "Open it: too wide for its distance."] {
    expect lowered.contains(quoted) and readme.contains(quoted)
  }
}

test "the third tab is shortened where the top line would be cut, and not on a wider screen" {
  var screen = showing(samples.at([(0.0, 0.0), (1.0, 0.0), (1e4, 0.0), (10_001.0, 0.0)]))
  _ = screen.press("")
  screen.session.resize((each(72, 80, 100), 24))
  header = screen.look("").header
  third = if header.cells.size < 80 { "θ" } else { "Threshold" }
  expect header.words() == "1 Tree 2 Walk 3 {third} 4 Survey #1 θ = 0.50 saved 33.3% error <0.001%"
}

test "every stage can be drawn at the limits of a number, on a terminal of any size" {
  var screen = loaded(
    each(
      "1e-50 1e-50 1e50\n1.0000000000000002e-50 1e-50 1e50\n1e50 1e50 1e-50",
      "1e50 1e50\n1e50 1e50",
      "1e50 0\n1e50 1e-50\n1e50 1",
      "1 1\n1.0000000000000002 1",
      "0 0\n1 0\n-1 0\n0 1\n0 -1",
    )
  )
  screen.session.resize(each((0, 0), (1, 1), (44, 5), (47, 6), (80, 24), (300, 90)))
  for key in [
    "1",
    end_key,
    "2",
    " ",
    end_key,
    "\x1b[5~",
    "zz",
    "3",
    "+",
    "n",
    "\x1b[<0;2;3M",
    "c",
    "\r",
    "4",
    end_key,
    "bt",
    "\r",
  ] {
    expect not screen.press_and_wait(key).contains("NaN")
  }
}

test "nothing in a pane or the top line is cut short, for any stars that can be loaded" (
  stars: Stars,
) {
  set_time_limit(120s)
  var screen = showing(stars)
  for keys in ["1{end_key}", "2", " ", end_key, "3{"+".repeat(10)}", "\r", "4", end_key, "bt"] {
    _ = screen.press_and_wait(keys)
    parts = screen.look("")
    for row in [parts.header] + parts.pane { expect not row.text().contains("…") }
  }
}
