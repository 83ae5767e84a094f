// Stage 4, as it's read off the screen. The cases with figures are the owner's.
import ./samples
import ./scatter { Recipe }
import ./screens { Screen, clumps, generated, surveyed }

// Returns the pane's lines after these keys, and any wait that they bring.
fn Screen.lines_after(edit self, keys: Str) -> List<Text> {
  _ = @press_and_wait(keys)
  @look("").pane.map(row => row.words())
}

const case_3 = "2 0 1\n4 0 2\n6 0 1"
const case_4 = "2 3\n9 5\n8 6\n4 7\n2 4"

test "the opening scatter's work and errors" {
  lines = generated(clumps).lines_after("4")
  expect lines[..5] == [
    "Survey of 200 stars",
    "Work: 8,382 pulls, not 39,800",
    "That saves 78.9%",
    "Error: median 0.40%, worst 6.09%",
    "99th percentile: 4.16%",
  ]
  expect not lines.any(line => line.contains("no net force"))
}

test "a star with no net force counts in the work, and not among the errors" {
  lines = surveyed(case_3).lines_after("++++++")
  expect lines.has("Work: 5 pulls, not 6") and lines.has("1 star has no net force")
  expect lines.has("Error: median 0%, worst 25.0%") and lines.has("99th percentile: 25.0%")
}

test "the 99th percentile can fall as θ grows" {
  var screen = surveyed(case_4)
  expect screen.lines_after("---").has("99th percentile: 0.074%")
  for twentieths in 8..=40 {
    expect screen.lines_after("+")
      .has("99th percentile: {if twentieths <= 17 { "3.53%" } else { "0.83%" }}")
  }
}

test "with no net force at all, the errors are n/a" {
  (stars, count) = each(("0 0", "1 star has"), ("3 3\n3 3", "2 stars have"))
  lines = surveyed(stars).lines_after("")
  expect lines.has("Error: median n/a, worst n/a") and lines.has("99th percentile: n/a")
  expect lines.has("{count} no net force")
}

test "2,500 stars are sampled" {
  set_time_limit(120s)
  lines = screens.showing(samples.powers(2500)).lines_after("4")
  expect lines[..2] == ["A sample of 1,000 of 2,500 stars", "Work: 110,873 pulls, not 2,499,000"]
  expect lines.has("Error: median 0.94%, worst 29.9%") and lines.has("99th percentile: 13.4%")
}

// These take several batches.
const crowd = Recipe { ..clumps, count: 1000 }

test "the survey only runs in its own stage, and shows just its count until it's whole" {
  var screen = generated(crowd)
  for stage in ["1", "2", "3"] { _ = screen.press(stage) + screen.tick() }
  expect screen.press("4").contains("Surveying: 0 of 1,000 done")
  text = screen.tick()
  done = screen.app.survey.done()
  expect 0 < done < 1000 and text.contains("Surveying: {done} of 1,000 done")
  expect not text.contains("Work") and not text.contains("median")

  expect screen.press("+2").contains("θ = 0.55") and screen.tick().contains("Step 1 of")
  expect screen.press("4").contains("Surveying: {done} of 1,000 done")
  expect screen.press_and_wait("") == generated(crowd).press_and_wait("+4")
}

test "a whole survey is kept for another θ, star or stage, but not for other stars" {
  var screen = generated(clumps)
  _ = screen.press_and_wait("4")
  expect screen.press(each("+", "n", "#7\r", "14", "2-n4")).contains("median")
  change = each("r", "g", "]", "[")
  expect screen.press(change).contains("Surveying: 0 of")
}
