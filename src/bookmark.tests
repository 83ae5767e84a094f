// The walk's place, and whether it's finished, as the student changes θ or the star by keys.
import ./samples
import ./screens { Screen, clumps, end_key, generated, left_key, loaded, showing }

test "changing the threshold changes the decision on the same square" {
  var screen = generated(clumps)
  expect screen.press("2    ").contains("s/d = 0.448 < θ = 0.50: passes")
  expect screen.press("--").contains("s/d = 0.448 ≥ θ = 0.40: fails")
  expect screen.press("+").contains("s/d = 0.448 < θ = 0.45: passes")
}

test "+ and then - come back to a square that was the last step in between" {
  var screen = loaded(samples.three_in_line)
  expect screen.press("2  ").contains("Step 3 of 5")
  expect screen.press("++++++").contains("Step 3 of 3")
  text = screen.press("-")
  expect text.contains("Step 3 of 5") and text.contains("Shortcut not taken")
}

test "+ and then - leave a walk at its end, if that's where it was taken" {
  var screen = loaded(samples.three_in_line)
  expect screen.press("2{end_key}").contains("Step 5 of 5")
  expect screen.press("++++++").contains("Step 3 of 3")
  expect screen.press("-").contains("Step 5 of 5")
}

test "+ and then - go from a star to the square of the group that took it in" {
  var screen = loaded(samples.three_in_line)
  alone = screen.press("2   ")
  expect alone.contains("Step 4 of 5") and alone.contains("Star 2, mass")
  grouped = screen.press("++++++")
  expect grouped.contains("Step 3 of 3") and grouped.contains("treat it as one mass")
  expect screen.press("-").contains("Step 3 of 5")
}

test "playing to the last step finishes the walk" {
  var screen = loaded(samples.three_in_line)
  _ = screen.press("2++++++p")
  played = screen.wait(13)
  expect played.contains("Step 3 of 3") and played.contains("p play")
  expect screen.press("-").contains("Step 5 of 5")
}

test "a last step that θ or Enter led to only finishes the walk once the student steps on" {
  var screen = loaded(samples.three_in_line)
  expect screen.press(each("2  ++++++", "2{end_key}++++++3\r")).contains("Step 3 of 3")
  (key, step) =
    each(("", 3), (" ", 5), ("\x1b[B", 5), ("\x1b[6~", 5), (end_key, 5), ("?{end_key}?", 3))
  expect screen.press("{key}-").contains("Step {step} of 5")
}

test "the threshold stops at 0 and at 2, and a finished walk stays finished" {
  var screen = generated(clumps)
  exact = screen.press("2{end_key}{"-".repeat(11)}")
  expect exact.contains("θ = 0.00  saved 0.0%  error 0%")
    and exact.contains("199 of 199 in 199 pulls")
  loose = screen.press("+".repeat(41))
  expect loose.contains("θ = 2.00") and loose.contains("199 of 199")
}

test "another star starts the walk again unless it was finished, and the same star doesn't" {
  var screen = generated(clumps)
  partway = screen.press("2   ")
  expect screen.press("#1\r") == partway
  restarted = screen.press("n")
  expect restarted.contains("#2  θ") and restarted.contains("Step 1 of")
  finished = screen.press("{end_key}n")
  expect finished.contains("#3  θ") and finished.contains("So far 199 of 199")
}

type Move = shift(i8) | next | down | back | end | other_star

// Returns whether the student has now taken the walk to its end.
fn Screen.expect_place_kept(edit self, move: Move, is_finished: Bool) -> Bool {
  before = copy @app.walk().steps[@app.step()]
  match move {
    :shift(change) => @app.shift_threshold(change)
    :next => _ = @press(" ")
    :down => _ = @press("\x1b[B")
    :back => _ = @press(left_key)
    :end => _ = @press(end_key)
    :other_star => _ = @press("n")
  }

  is_last = @app.step() == @app.walk().steps.size - 1
  after = @app.walk().steps[@app.step()]
  if move is :next | :down | :back | :end { return is_last }
  if is_finished {
    expect is_last
  } else if move is :other_star {
    expect @app.step() == 0
  } else if after.decision is :group(_) {
    expect before.node.members.all(id => after.node.members.has(id))
  } else {
    expect after.node == before.node
    expect after.decision == before.decision or before.decision.opening() is not none
  }

  is_finished
}

type TwoToFiveGridStars = List<samples.GridStar> where 2 <= it.size <= 5
type Moves = List<Move> where it.size <= 3

test "only stepping finishes a walk, and θ keeps any other on its square or the group around it" (
  grid: TwoToFiveGridStars,
  moves: Moves,
) {
  set_time_limit(120s)

  // Star 1 is in the northwest, so the walk's last steps are ones that a group can take in.
  var opened = showing(samples.at([(-12.0, 12.0)]) + samples.from_grid(grid))
  _ = opened.press("2{"-".repeat(10)}")
  last = opened.app.walk().steps.size - 1
  for start in 0..=last {
    var screen = copy opened, is_finished = start == last
    screen.app.go_to(start)
    for move in [Move.shift(30)] + moves + [Move.shift(-10), Move.shift(-20)] {
      is_finished = screen.expect_place_kept(move, is_finished)
    }
  }
}
