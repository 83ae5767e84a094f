// What the keys do. What each pane and the map show is tested beside them.
import ./catalog
import ./findings { Findings, Reading }
import ./gravity { Coordinate, Star, Stars }
import ./ledger { Ledger }
import ./model
import ./samples
import ./scatter { Recipe }
import ./screens { Screen, clumps, end_key, generated, left_key, loaded, map_of, showing }
import ./source { Source, StarFile }
import ./walk { Walk }

test "changing the threshold changes the decision on the same square" {
  var screen = generated(clumps)
  expect screen.press("2    ").contains("s/d = 0.448 < θ = 0.50: passes")
  expect screen.press("--").contains("s/d = 0.448 ≥ θ = 0.40: fails")
  expect screen.press("+").contains("s/d = 0.448 < θ = 0.45: passes")
}

test "+ and then - come back to a square that was the last step in between" {
  var screen = loaded(samples.three_in_line)
  expect screen.press("2  ").contains("Step 3 of 5")
  expect screen.press("++++++").contains("Step 3 of 3")
  text = screen.press("-")
  expect text.contains("Step 3 of 5") and text.contains("Shortcut not taken")
}

test "+ and then - leave a walk at its end, if that's where it was taken" {
  var screen = loaded(samples.three_in_line)
  expect screen.press("2{end_key}").contains("Step 5 of 5")
  expect screen.press("++++++").contains("Step 3 of 3")
  expect screen.press("-").contains("Step 5 of 5")
}

test "+ and then - go from a star to the square of the group that took it in" {
  var screen = loaded(samples.three_in_line)
  alone = screen.press("2   ")
  expect alone.contains("Step 4 of 5") and alone.contains("Star 2, mass")
  grouped = screen.press("++++++")
  expect grouped.contains("Step 3 of 3") and grouped.contains("treat it as one mass")
  expect screen.press("-").contains("Step 3 of 5")
}

test "playing to the last step finishes the walk" {
  var screen = loaded(samples.three_in_line)
  _ = screen.press("2++++++p")
  played = screen.wait(13)
  expect played.contains("Step 3 of 3") and played.contains("p play")
  expect screen.press("-").contains("Step 5 of 5")
}

test "a last step that θ or Enter led to only finishes the walk once the student steps on" {
  var screen = loaded(samples.three_in_line)
  expect screen.press(each("2  ++++++", "2{end_key}++++++3\r")).contains("Step 3 of 3")
  (key, step) =
    each(("", 3), (" ", 5), ("\x1b[B", 5), ("\x1b[6~", 5), (end_key, 5), ("?{end_key}?", 3))
  expect screen.press("{key}-").contains("Step {step} of 5")
}

type Move = shift(i8) | next | down | back | end | other_star

// Returns whether the student has now taken the walk to its end.
fn Screen.expect_place_kept(edit self, move: Move, is_finished: Bool) -> Bool {
  before = copy @app.walk().steps[@app.step()]
  match move {
    :shift(change) => @app.shift_threshold(change)
    :next => _ = @press(" ")
    :down => _ = @press("\x1b[B")
    :back => _ = @press(left_key)
    :end => _ = @press(end_key)
    :other_star => _ = @press("n")
  }

  is_last = @app.step() == @app.walk().steps.size - 1
  after = @app.walk().steps[@app.step()]
  if move is :next | :down | :back | :end { return is_last }
  if is_finished {
    expect is_last
  } else if move is :other_star {
    expect @app.step() == 0
  } else if after.decision is :group(_) {
    expect before.node.members.all(id => after.node.members.has(id))
  } else {
    expect after.node == before.node
    expect after.decision == before.decision or before.decision.opening() is not none
  }

  is_finished
}

type TwoToFiveGridStars = List<samples.GridStar> where 2 <= it.size <= 5
type Moves = List<Move> where it.size <= 3

test "only stepping finishes a walk, and θ keeps any other on its square or the group around it" (
  grid: TwoToFiveGridStars,
  moves: Moves,
) {
  set_time_limit(120s)

  // Star 1 is in the northwest, so the walk's last steps are ones that a group can take in.
  var opened = showing(samples.at([(-12.0, 12.0)]) + samples.from_grid(grid))
  _ = opened.press("2{"-".repeat(10)}")
  last = opened.app.walk().steps.size - 1
  for start in 0..=last {
    var screen = copy opened, is_finished = start == last
    screen.app.go_to(start)
    for move in [Move.shift(30)] + moves + [Move.shift(-10), Move.shift(-20)] {
      is_finished = screen.expect_place_kept(move, is_finished)
    }
  }
}

test "the threshold stops at 0 and at 2, and a finished walk stays finished" {
  var screen = generated(clumps)
  exact = screen.press("2{end_key}{"-".repeat(11)}")
  expect exact.contains("θ = 0.00  saved 0.0%  error 0%")
    and exact.contains("199 of 199 in 199 pulls")
  loose = screen.press("+".repeat(41))
  expect loose.contains("θ = 2.00") and loose.contains("199 of 199")
}

test "the worst group is on the map, and Enter goes to its step in the walk" {
  var screen = generated(clumps)
  text = screen.press("3")
  expect text.contains("Work: 37 pulls, not 199") and text.contains("Error: 0.77% of the net")
  expect map_of(text).contains("1")
  worst =
    screen.app.ledger().entries.max_by(entry => entry.added.error.length()) else panic("no steps")
  share = numbers.percent(screen.app.ledger().total.share(worst.added.error))
  expect screen.press("\r").contains("of its pull, {share} of the net")
}

test "Enter goes to the selected group's step, and does nothing in the other stages" {
  var screen = generated(clumps)
  third = model.worst(model.visits(screen.app.tree().stars, 0, 10))[2]
  expect screen.press("3  \r").contains("treat it as one mass")
  expect screen.app.walk().steps[screen.app.step()].node.members == third.members
  elsewhere = screen.press(each("1", " "))
  expect screen.press("\r") == elsewhere
}

test "another star or threshold has its own worst group selected" {
  change = each("n", "+", "-", "r")
  expect generated(clumps).press("3{end_key}{change}") == generated(clumps).press("3{change}")
}

test "another star starts the walk again unless it was finished, and the same star doesn't" {
  var screen = generated(clumps)
  partway = screen.press("2   ")
  expect screen.press("#1\r") == partway
  restarted = screen.press("n")
  expect restarted.contains("#2  θ") and restarted.contains("Step 1 of")
  finished = screen.press("{end_key}n")
  expect finished.contains("#3  θ") and finished.contains("So far 199 of 199")
}

test "the arrows and Home step as Space does, in each stage" {
  stage = each("1", "2", "3")
  (keys, steps) = each(
    ("\x1b[C\x1b[C", 2),
    ("\x1b[B\x1b[B", 2),
    ("   \x1b[A", 2),
    ("   {left_key}", 2),
    ("   \x1b[H", 0),
  )

  var screen = generated(clumps), spaced = generated(clumps)
  expect screen.press("{stage}{keys}") == spaced.press("{stage}{" ".repeat(steps)}")
  expect screen.app.level + screen.app.step() + screen.app.rank == steps
}

test "= raises θ as + does, and Backspace steps back" {
  var screen = loaded(samples.three_in_line)
  raised = screen.press("2======")
  expect raised.contains("#1  θ = 0.80") and raised.contains("error 25.0%")
  expect screen.press(end_key).contains("Step 3 of 3")
  expect screen.press("\x7f").contains("Step 2 of 3")
}

test "going to a stage marks its tab, and pauses" {
  (key, tab) = each(("1", "1 Tree"), ("2", "2 Walk"), ("3", "3 Threshold"), ("4", "4 Survey"))
  var screen = generated(clumps)
  header = screen.look("p{key}").header
  expect screens.Row { cells: header.cells.filter(cell => cell.style.reverse) }.words() == tab
  expect not screen.app.is_playing
}

test "the third tab is shortened where the top line would be cut, and not on a wider screen" {
  var screen = showing(samples.at([(0.0, 0.0), (1.0, 0.0), (1e4, 0.0), (10_001.0, 0.0)]))
  _ = screen.press("")
  screen.session.resize((each(72, 80, 100), 24))
  header = screen.look("").header
  third = if header.cells.size < 80 { "θ" } else { "Threshold" }
  expect header.words() == "1 Tree 2 Walk 3 {third} 4 Survey #1 θ = 0.50 saved 33.3% error <0.001%"
}

test "] and [ change the number of stars" {
  var screen = generated(clumps)
  expect screen.press("]").contains("500 stars") and screen.press("]").contains("1,000 stars")
  expect screen.press("[[[").contains("100 stars")
}

test "g goes from a file through the shapes, with the options' count and seed, and back" {
  file = StarFile.new("mine.txt", catalog.parse("0 0\n1 1"))
  var screen = Screen(App(Source(Recipe { shape: :spiral, count: 33, seed: 7 }, file)))
  first = screen.press("")
  expect first.contains("2 stars · mine.txt")
  expect screen.press("r") == first and screen.press("]") == first
  for shape in ["clumps", "spiral", "even"] {
    expect screen.press("g").contains("33 stars · {shape}, seed 7")
  }

  expect screen.press("g") == first
}

test "Esc leaves the star as it was" {
  var screen = generated(clumps)
  plain = screen.press("")
  _ = screen.press("#7\x1b")
  expect screen.wait(5) == plain
}

test "with no groups there's nothing to rank or to go to" {
  var screen = generated(clumps)
  expect screen.press("3  {"-".repeat(10)} \r").contains("There are no groups")
}

test "a star is chosen by its number, and a wrong number changes nothing" {
  var screen = generated(clumps)
  expect screen.press("2  #201\r").contains("Type a number from 1 to 200")
  expect screen.app.walk().chosen == 0
  chosen = screen.press("\x7f0\r")
  expect chosen.contains("#200  θ")
    and chosen.contains("Step 1 of")
    and not chosen.contains("Type a")
  expect screen.press("n").contains("#1  θ")
}

test "w, a, s and d move to a star in that direction" {
  var screen = generated(clumps)
  start = screen.app.walk().star()
  (key, x, y) = each(("w", 0.0, 1.0), ("a", -1.0, 0.0), ("s", 0.0, -1.0), ("d", 1.0, 0.0))
  _ = screen.press(key)
  end = screen.app.walk().star()
  expect (end.x - start.x) * x + (end.y - start.y) * y > 0.0
}

test "new stars start a new walk at the same threshold" {
  var screen = generated(clumps)
  text = screen.press("2+#200\r{end_key}gr[")
  expect text.contains("100 stars · spiral, seed 2") and text.contains("#1  θ = 0.55")
  expect text.contains("Step 1 of") and text.contains("0 of 99")
}

test "play goes on until a step by hand or the end, and then starts again" {
  var screen = generated(clumps)
  expect screen.press("p").contains("p pause")
  expect screen.wait(13).contains("Level 2 of")
  _ = screen.press(left_key)
  expect screen.wait(13).contains("Level 1 of")
  _ = screen.press("p")
  finished = screen.wait(70)
  expect finished.contains("The tree is finished") and finished.contains("p play")
  expect screen.press("p").contains("Level 0 of")
}

test "the help fits the screen, and closes" {
  var screen = generated(clumps)
  plain = screen.press("")
  text = screen.press("?")
  expect text.contains("1 2 3 4")
    and text.contains("take the advised θ")
    and text.contains("G is 1.")
    and text.contains("s is the side of the heavy square.")
    and text.contains("center of mass +.")
  expect screen.press("?") == plain
}

test "q closes the help, and only quits once that's closed" {
  var screen = generated(clumps)
  plain = screen.press("")
  expect screen.press("?") != plain
  expect screen.press("q") == plain and not screen.session.has_quit()
  _ = screen.press("q")
  expect screen.session.has_quit()
}

const any_key: List<Text> = [
  "1",
  "2",
  "3",
  "4",
  "4b",
  "4t",
  " ",
  "     ",
  left_key,
  end_key,
  "\x1b[B",
  "\x1b[H",
  "\r",
  "p",
  "+",
  "++++++",
  "-",
  "------",
  "w",
  "a",
  "s",
  "d",
  "n",
  "#2\r",
  "g",
  "r",
  "]",
  "[",
  "z",
  "zzzzzz",
  "x",
  "c",
  "?",
  "\x1b[<0;9;9M\x1b[<0;9;9m",
]

type Choices = List<u8> where it.size <= 12

// After each key, what's shown has to be what a fresh start would work out.
fn Screen.explore(edit self, choices: Choices) {
  for choice in choices {
    @session.advance(1s)
    text = @press(any_key[Int(choice) % any_key.size])
    shown = @app.walk()
    fresh =
      Ledger.new(Walk.new(samples.tree_of(@app.source.stars()), shown.chosen, shown.threshold))
    expect @app.ledger().entries == fresh.entries and @app.levels == fresh.walk.tree.levels()
    expect text.contains("#{shown.chosen + 1}  θ = {shown.threshold}") and not text.contains("NaN")
    if @app.findings() is some(found) {
      readings = List.filled_by(fresh.walk.tree.stars.size, star => {
        Reading { star, total: Ledger.new(Walk.new(fresh.walk.tree, star, shown.threshold)).total }
      })

      expect found == Findings.new(readings)
    }
  }
}

test "any keys in a whole survey" (grid: samples.GridStars, choices: Choices) {
  set_time_limit(120s)
  var screen = showing(samples.from_grid(grid))
  _ = screen.press_and_wait("4")
  screen.explore(choices)
}

test "any keys, on stars that tie and coincide" (grid: samples.GridStars, choices: Choices) {
  set_time_limit(120s)
  showing(samples.from_grid(grid)).explore(choices)
}

test "any keys, on any stars that can be loaded" (stars: Stars, choices: Choices) {
  set_time_limit(120s)
  showing(stars).explore(choices)
}

test "every stage can be drawn at the limits of a number, on a terminal of any size" {
  var screen = loaded(
    each(
      "1e-50 1e-50 1e50\n1.0000000000000002e-50 1e-50 1e50\n1e50 1e50 1e-50",
      "1e50 1e50\n1e50 1e50",
      "1e50 0\n1e50 1e-50\n1e50 1",
      "1 1\n1.0000000000000002 1",
      "0 0\n1 0\n-1 0\n0 1\n0 -1",
    )
  )
  screen.session.resize(each((0, 0), (1, 1), (44, 5), (47, 6), (80, 24), (300, 90)))
  for key in [
    "1",
    end_key,
    "2",
    " ",
    end_key,
    "\x1b[5~",
    "zz",
    "3",
    "+",
    "n",
    "\x1b[<0;2;3M",
    "c",
    "\r",
    "4",
    end_key,
    "bt",
    "\r",
  ] {
    expect not screen.press_and_wait(key).contains("NaN")
  }
}

test "nothing in a pane or the top line is cut short, for any stars that can be loaded" (
  stars: Stars,
) {
  set_time_limit(120s)
  var screen = showing(stars)
  for keys in ["1{end_key}", "2", " ", end_key, "3{"+".repeat(10)}", "\r", "4", end_key, "bt"] {
    _ = screen.press_and_wait(keys)
    parts = screen.look("")
    for row in [parts.header] + parts.pane { expect not row.text().contains("…") }
  }
}
