// Stage 4, as it's read off the screen. Figures that are written out came with the requirements,
// unless their test says otherwise, so don't update them from what the program shows.
import ./findings { Reading }
import ./ledger { Tally }
import ./model
import ./samples
import ./scatter { Recipe }
import ./screens { Screen, bar_heights, cases, clumps, end_key, generated, left_key, surveyed }
import ./vector { Vector }

// Returns the pane's lines after these keys, and any wait that they bring.
fn Screen.lines_after(edit self, keys: Str) -> List<Text> {
  _ = @press_and_wait(keys)
  @look("").pane.map(row => row.words())
}

// Returns the rows of the list that are in sight.
fn Screen.listed(edit self) -> List<Text> {
  lines = @lines_after("")
  titles = lines.find("star error pulls") else return []
  lines[titles + 1..].filter(line => not line.is_empty())
}

fn Screen.selected_after(edit self, keys: Str) -> Text {
  _ = @press_and_wait(keys)
  @look("").pane[15..].filter(row => row.is_selected()).map(row => row.words()).join("\n")
}

// Returns the advised θ for 1%, 0.1% and 10%.
fn Screen.advice_for_each_budget(edit self) -> List<Text> {
  var advised = List<Text>()
  for budget in ["1%", "0.1%", "10%"] {
    text = @press("")
    expect text.contains("over the budget of {budget}")
    (_, some(rest)) = text.cut_text("Advice: θ = ") else panic("there's no advice")
    advised.push(rest.first_bytes(4))
    _ = @press("b")
  }

  advised
}

// The 99th percentile of these stars is lower from θ = 0.90 up than it is at 0.85.
const falling_error = "2 3\n9 5\n8 6\n4 7\n2 4"

test "the opening scatter's work and errors" {
  lines = generated(clumps).lines_after("4")
  expect lines[..7] == [
    "Survey of 200 stars",
    "Work: 8,382 pulls, not 39,800",
    "That saves 78.9%",
    "Error: median 0.40%, worst 6.09%",
    "99th percentile: 4.16%",
    "45 stars are over the budget of 1%",
    "Advice: θ = 0.25, which saves 67.1%",
  ]
  expect not lines.any(line => line.contains("no net force"))
}

test "a star with no net force counts in the work, and not among the errors" {
  var screen = surveyed(samples.three_in_line)
  lines = screen.lines_after("++++++")
  expect screen.listed() == ["1 25.0% 1", "3 0% 2"]
  expect lines.has("Work: 5 pulls, not 6") and lines.has("1 star has no net force")
  expect lines.has("Error: median 0%, worst 25.0%") and lines.has("99th percentile: 25.0%")
}

test "a grid has the same figures and advice in tenths as in whole numbers" {
  prefix = each("", "0.")
  var screen = surveyed(List.filled_by(81, at => "{prefix}{at / 9} {prefix}{at % 9}").join("\n"))
  lines = screen.lines_after("")
  expect screen.look("").header.words().ends_with("error 0.84%")
  expect lines.has("Work: 2,991 pulls, not 6,480") and lines.has("Error: median 1.79%, worst 11.4%")
  expect lines.has("60 stars are over the budget of 1%") and lines.has("1 star has no net force")
  expect lines.any(line => line.starts_with("Advice: θ = 0.20"))
}

// Returns five stars that mirror each other around this many units and a tenth.
fn mirrored(middle: Int) -> Text {
  [-3, -2, 1, 4, 5].map(tenths => "{(F64(middle) + F64(tenths) / 10.0).to_fixed(1)} 0").join("\n")
}

test "a star between mirrored ones has no net force, near the origin or far from it" {
  var screen = surveyed(mirrored(each(0, 8000, 26_000)))
  lines = screen.lines_after("#3\r")
  expect screen.look("").header.words().ends_with("saved 25.0% error n/a")
  expect lines.has("Work: 15 pulls, not 20") and lines.has("Error: median 0.043%, worst 0.10%")
  expect lines.has("1 star has no net force")
  expect lines.any(line => line.starts_with("Advice: θ = 0.60"))
}

test "a small net force far from the origin is still a force" {
  var screen = screens.loaded(mirrored(26_000).replace("26000.5", "26000.501"))
  expect screen.look("#3\r").header.words().ends_with("error 3323%")
}

test "the 99th percentile can fall as θ grows" {
  var screen = surveyed(falling_error)
  expect screen.lines_after("---").has("99th percentile: 0.074%")
  for twentieths in 8..=40 {
    expect screen.lines_after("+")
      .has("99th percentile: {if twentieths <= 17 { "3.53%" } else { "0.83%" }}")
  }
}

test "with no net force at all, the errors are n/a, and there's no advice to take" {
  (stars, count) = each(("0 0", "1 star has"), ("3 3\n3 3", "2 stars have"))
  var screen = surveyed(stars)
  lines = screen.lines_after("")
  expect lines.has("Error: median n/a, worst n/a") and lines.has("99th percentile: n/a")
  expect lines.has("{count} no net force") and lines.has("So there's no chart or advice.")
  expect not lines.any(line => line.contains("Advice") or line.contains("scale"))
  before = screen.press("")
  expect screen.listed().is_empty() and screen.press("t\r \r") == before
}

// These figures are from a separate program, which took the sample by README.md's rule.
test "2,500 stars are sampled" {
  set_time_limit(120s)
  var screen = screens.showing(samples.powers(2500))
  lines = screen.lines_after("4")
  expect lines[..2] == ["A sample of 1,000 of 2,500 stars", "Work: 110,221 pulls, not 2,499,000"]
  expect lines.has("Error: median 0.98%, worst 24.5%") and lines.has("99th percentile: 10.4%")
  expect lines.has("492 stars are over the budget of 1%")
  expect screen.listed()[0] == "1530 24.5% 58"
  expect screen.advice_for_each_budget() == ["0.15", "0.05", "0.45"]
}

test "the sample finds the lone stars in a file that lists one after each binary" {
  set_time_limit(120s)
  var lines = List<Text>()
  for a in 0..=39_000 by 1000 {
    for b in 0..=24_000 by 1000 {
      lines.extend(["{a} {b}", "{a + 1} {b}", "{a + 500} {b + 500}"])
    }
  }

  moved = each(0, 1, 2)
  file = (lines[moved..] + lines[..moved]).join("\n")
  pane = surveyed(file).lines_after("")
  expect pane[0] == "A sample of 1,000 of 3,000 stars"
  expect pane[5].strip_suffix(" stars are over the budget of 1%")?.to_int() is some(over)
    and 230 <= over <= 340
  expect pane[6].starts_with("Advice: θ = 0.20") or pane[6].starts_with("Advice: θ = 0.25")
  if moved == 0 { expect surveyed(file).lines_after("") == pane }
}

test "t takes the advice, and b goes round the budgets without changing θ" {
  var screen = generated(clumps)
  _ = screen.press_and_wait("4")
  lines = screen.lines_after("t")
  expect lines.has("Work: 13,086 pulls, not 39,800") and lines.has("99th percentile: 0.64%")
  expect lines.has("2 stars are over the budget of 1%")
  expect screen.listed()[0].starts_with("109 3.56% ")
    and screen.listed()[1].starts_with("161 1.29% ")
  taken = screen.press("")
  expect taken.contains("#1  θ = 0.25")
  expect screen.advice_for_each_budget() == ["0.25", "0.10", "0.65"]
  expect screen.press("") == taken
}

test "b and t do nothing in the other stages" {
  var screen = generated(clumps)
  in_survey = screen.press_and_wait("4")
  elsewhere = screen.press(each("1", "2", "3"))
  expect screen.press("bt") == elsewhere and screen.press("4") == in_survey
}

test "the advice is the highest θ that meets the budget along with every lower one" {
  (stars, advised) = each(
    (samples.three_in_line, "0.75 0.75 0.75"),
    (falling_error, "0.35 0.35 2.00"),
    ("0 0\n1 0", "2.00 2.00 2.00"),
  )

  var screen = surveyed(stars)
  _ = screen.press(each("", "++++++", "+".repeat(30)))
  expect screen.advice_for_each_budget().join(" ") == advised
}

test "each θ's bar stands as high as its 99th percentile, and is hatched if that's over the budget" {
  set_time_limit(120s)
  case = each(cases)
  errors =
    List.filled_by(41, twentieths => model.percentile(model.survey(case.stars(), twentieths), 99))

  var screen = case.screen()
  _ = screen.press_and_wait("4")
  for (keys, budget) in [("", 0.01), ("b", 0.001), ("b", 0.1)] {
    pane = screen.look(keys).pane
    expect pane[8].words() == "Log scale, 0.001% to 100% ▒ over budget"
    expect bar_heights(pane[9..14]) == errors.map(error => screens.due_error_bar(error, rows: 5))
    for twentieths, cell in pane[13].cells {
      is_over = errors[twentieths] > budget
      color: Color = if twentieths == case.twentieths {
        :yellow
      } else if is_over {
        :red
      } else {
        :green
      }

      expect (cell.glyph == '▒', cell.style.color) == (is_over, color)
      expect pane[14].cells[twentieths].style.reverse == (twentieths == case.twentieths)
    }
  }
}

test "Space moves down the list, and Enter opens stage 3 on the selected star" {
  var screen = generated(clumps)
  figures = screen.lines_after("4")
  expect screen.listed()[..3] == ["169 6.09% 41", "71 5.66% 44", "74 4.16% 40"]
  expect screen.selected_after(" ") == "71 5.66% 44" and screen.press("").contains("#1  θ")
  text = screen.press("\r")
  expect text.contains("#71  θ") and text.contains("Work: 44 pulls, not 199")
  expect text.contains("Error: 5.66% of the net")
  expect screen.press("4").contains("median") and screen.lines_after("") == figures
}

test "equal errors are listed by number" {
  expect surveyed("0 0\n1 0").listed() == ["1 0% 1", "2 0% 1"]
}

test "each row is the model's, and has just what stage 3 shows for its star" {
  set_time_limit(120s)
  case = each(cases)
  var screen = case.screen()
  for row, star in model.survey(case.stars(), case.twentieths) {
    (number, error) = (star.star + 1, percent(star.error))
    expect screen.selected_after(if row == 0 { "4" } else { "4 " })
      == "{number} {error} {star.pulls}"
    text = screen.press("\r")
    expect text.contains("#{number}  θ") and text.contains("Work: {star.pulls} pull")
    expect text.contains("Error: {error} of the net")
  }
}

test "each stepping key moves through the list, and leaves the chosen star" {
  (keys, row) = each(
    ("\x1b[C\x1b[C", 2),
    ("\x1b[B\x1b[B", 2),
    ("   \x1b[A", 2),
    ("   {left_key}", 2),
    ("   \x1b[H", 0),
    ("{end_key} ", 199),
  )

  var screen = generated(clumps)
  _ = screen.press_and_wait("4")
  star = model.survey(scatter.generate(clumps), 10)[row].star
  expect screen.selected_after(keys).starts_with("{star + 1} ") and screen.app.walk().chosen == 0
}

test "another θ or other stars return the list to its top, and nothing else does" {
  var screen = generated(clumps)
  _ = screen.press_and_wait("4")
  last = screen.selected_after(end_key)
  expect screen.selected_after("bn3 4bb") == last
  change = each("+", "-", "t", "2+4", "r")
  var fresh = generated(clumps)
  _ = fresh.press_and_wait("4n")
  expect screen.press_and_wait(change) == fresh.press_and_wait(change)
}

test "t keeps the list's place if θ is already at the advice" {
  (keys, number, error) = each(("t t\r", 161, "1.29%"), (" t\r", 109, "3.56%"))
  var screen = generated(clumps)
  _ = screen.press_and_wait("4")
  text = screen.press(keys)
  expect text.contains("#{number}  θ = 0.25") and text.contains("Error: {error} of the net")
}

// These take several batches.
const crowd = Recipe { ..clumps, count: 1000 }

test "the survey only runs in its own stage, and shows just its count until it's whole" {
  var screen = generated(crowd)
  for stage in ["1", "2", "3"] { _ = screen.press(stage) + screen.tick() }
  expect screen.press("4").contains("Surveying: 0 of 1,000 done")
  text = screen.tick()
  done = screen.app.survey.done()
  expect 0 < done < 1000 and text.contains("Surveying: {done} of 1,000 done")
  expect not text.contains("Work") and not text.contains("median")

  expect screen.press("t\r {end_key}") == text
  expect screen.press("+2").contains("θ = 0.55") and screen.tick().contains("Step 1 of")
  expect screen.press("4").contains("Surveying: {done} of 1,000 done")
  expect screen.press_and_wait("") == generated(crowd).press_and_wait("+4")
}

test "a whole survey is kept for another θ, star or stage, but not for other stars" {
  var screen = generated(clumps)
  _ = screen.press_and_wait("4")
  expect screen.press(each("+", "n", "#7\r", "14", "2-n4")).contains("median")
  change = each("r", "g", "]", "[")
  expect screen.press(change).contains("Surveying: 0 of")
}

test "other stars in the middle of a survey get their own, with the same budget" {
  set_time_limit(120s)
  var screen = generated(Recipe { ..clumps, count: 5000 })
  expect screen.press("4b").contains("The budget is 0.1%")
  expect screen.tick().contains("Surveying") and screen.app.survey.done() > 0
  text = screen.press_and_wait("r")
  expect text.contains("over the budget of 0.1%")
  expect text == generated(Recipe { ..clumps, count: 5000, seed: 2 }).press_and_wait("4b")
}

test "a survey goes on behind a dialog, and its list then takes the arrows" {
  var screen = generated(clumps)
  _ = screen.press_and_wait("4{each("?", "#")}")
  _ = screen.press("\x1b")
  expect screen.selected_after("\x1b[B") == "71 5.66% 44"
}

test "no figure is cut for a thousand stars among a million, or among many more" {
  count = each(1_000_000, 100_000_000)
  pull = Vector { x: 1.0, y: 0.0 }
  total = Tally { exact: pull, error: pull.times(1e-9), stars: count - 1, singles: count - 1 }
  found = Findings.new(List.filled_by(1000, at => Reading { star: count - 1000 + at, total }))
  var session = ui.Session.new((widgets.pane_width, 22))
  text = session
    .render((edit provider) => with ui.View = edit provider {
      figures(found, :tight)
      _ = star_list(found, 999, :tight)
    })
    .text()

  pulls = (1000 * (count - 1)).with_commas()
  words = text.words().list().join(" ")
  expect words.starts_with("Work: {pulls} pulls, not {pulls} ") and not words.contains("…")
  expect words.contains("{count} <0.001% {(count - 1).with_commas()}")
}
