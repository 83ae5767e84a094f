// Stage 2. At every step, each row of the pane is compared with what the model works out. Cases
// whose answers are known come after that.
import ./catalog
import ./gravity { Star }
import ./model { Visit, size_of }
import ./samples
import ./scatter { Recipe }
import ./screens { Case, Parts, Row, cases, end_key }

fn due_force(name: Str, force: Vector) -> Text {
  "{name} {quantity(force.x)} {quantity(force.y)} {quantity(size_of(force))}"
}

fn due_shortcut(group: Visit, total: model.Sum) -> List<Text> {
  own_share = size_of(group.error()) / size_of(group.exact)
  [
    due_force("one mass", group.used),
    due_force("exact", group.exact),
    due_force("error", group.error()),
    "{percent(own_share)} of its pull, {percent(total.share(group.error()))} of the net",
  ]
}

const not_taken = "Shortcut not taken (force x, y, size):"

fn due_explanation(case: Case, visit: Visit, total: model.Sum) -> List<Text> {
  theta = F64(case.twentieths) * 0.05
  passes = model.passes(visit.area.side, visit.distance, theta)
  (sign, verdict) = if passes { ("<", "passes") } else { ("≥", "fails") }
  tested: List<Text> = [
    "{visit.members.size} stars, s={quantity(visit.area.side)}, d={quantity(visit.distance)}",
    "s/d = {numbers.ratio(visit.ratio())} {sign} θ = {theta.to_fixed(2)}: {verdict}",
  ]

  match visit.kind {
    :own => tested + ["Open it: it holds the chosen star."] + [
      if passes {
        "It passes the test, but as one mass it would make the star pull on itself."
      } else {
        "There's no shortcut: as one mass it would make the star pull on itself. {symbols}"
      },
    ]
    :opened => tested
      + ["Open it: too wide for its distance.", not_taken]
      + due_shortcut(visit.as_group(case.stars(), case.chosen), total)
    :group =>
      tested + ["Far enough: treat it as one mass.", "force x y size"] + due_shortcut(visit, total)
    :alone => [
      "Star {visit.members[0] + 1}, mass {quantity(case.stars()[visit.members[0]].mass)}",
      "at distance {quantity(visit.distance)}",
      "One star: add its pull, with no error.",
      "force x y size",
      due_force("exact", visit.exact),
    ]
    :itself => [
      "Star {case.chosen + 1} is the chosen star.",
      "Skip it: a star never pulls on itself.",
    ]
  }
}

fn due_list_row(visit: Visit, total: model.Sum) -> Text {
  tested = "{visit.members.size} {numbers.ratio(visit.ratio())}"
  match visit.kind {
    :own => "open own {tested}"
    :opened => "open {tested}"
    :group => "group {tested} {percent(total.share(visit.error()))}"
    :alone => "#{visit.members[0] + 1}"
    :itself => "itself"
  }
}

fn due_sum(taken: [Visit], star_count: Size) -> List<Text> {
  sum = model.sum(taken)
  pulls = (sum.groups + sum.singles).with_noun("pull", "pulls")
  [
    "So far {sum.stars} of {star_count - 1} in {pulls}",
    due_force("tree", sum.used),
    due_force("exact", sum.exact),
    due_force("error", sum.error),
  ]
}

test "each step shows its decision and forces, the steps around it, and the sum so far" {
  set_time_limit(120s)
  case = each(cases)
  visits = case.visits()
  total = model.sum(visits)
  var screen = case.screen()
  for at, visit in visits {
    pane = screen.look(if at == 0 { "2" } else { " " }).pane
    lines = pane.map(row => row.words())
    expect lines[0] == "Step {at + 1} of {visits.size}"
    expect lines[1..9].join(" ").trim() == due_explanation(case, visit, total).join(" ")
    expect lines[9] == "decision stars s/d error"
    selected = pane[10..18].find_where(row => row.is_selected()) else panic("no step is selected")
    for offset, row in pane[10..18] {
      listed = visits[at - selected + offset]
      expect row.words() == due_list_row(listed, total)
      expect row.text().starts_with(" ".repeat(min(listed.area.depth, 8)) + row.words()[..1])

      // The steps that haven't been taken are dim.
      expect row.cells.any(cell => cell.glyph != '┃' and cell.style.dim) == (offset > selected)
      if offset < selected {
        color = row.cells.first_where(cell => cell.glyph != ' ')?.style.color
        expect color == match listed.kind {
          :group => :cyan
          :alone => :green
          else => :yellow
        }
      }
    }

    expect lines[18..] == due_sum(visits[..=at], case.recipe.count)
  }
}

test "the cases have every kind of step, and an own square that passes" {
  kinds = each(cases).visits().map(visit => visit.kind)
  expect model.Kind.all.all(kind => kinds.has(kind))
  expect cases.any(case => case.visits().any(visit => {
    visit.kind is :own
      and model.passes(visit.area.side, visit.distance, F64(case.twentieths) * 0.05)
  }))
}

test "the walk ends with every other star counted" {
  var screen = screens.generated(screens.clumps)
  first = screen.press("2")
  expect first.contains("Step 1 of") and first.contains("Open it: it holds the chosen star")
  expect first.contains("So far 0 of 199 in 0 pulls")
  expect screen.press(end_key).contains("So far 199 of 199")
}

// Returns the number that follows `label`.
fn number_after(text: Str, label: Str) -> F64 {
  (_, some(rest)) = text.cut_text(label) else panic("{label} isn't on the screen")
  word = rest.words().first() else panic("nothing follows {label}")
  word.trim_chars(ascii_set(",:")).to_float() else panic("{word} isn't a number")
}

test "a square is one mass just when the test on the screen passes, unless it's the star's own" {
  var screen = screens.generated(Recipe { ..screens.clumps, shape: each(scatter.Shape.all) })
  var groups = 0
  var text = screen.press("2")
  for _ in screen.app.walk().steps {
    is_group = text.contains("treat it as one mass")
    groups += Int(is_group)
    if text.contains("s/d = ") {
      ratio = number_after(text, "s/d = ")
      expect (number_after(text, " s=") / number_after(text, ", d=")).is_near(
        ratio,
        0.002 * (1.0 + ratio),
      )
      expect text.contains(": passes") == (ratio < number_after(text, "θ = "))
      expect is_group == (text.contains(": passes") and not text.contains("holds the chosen star"))
    } else {
      expect not is_group
    }

    text = screen.press(" ")
  }

  expect groups > 0 and groups == screen.app.ledger().total.groups
}

test "a group's forces, worked out by hand" {
  // Two stars of mass 1 at distances 6 and 8 become a mass of 2 at distance 7.
  text = screens.loaded("0 0\n6 0\n8 0").press("2++{end_key}")
  expect text.contains("3 stars · mine.txt") and text.contains("2 stars, s=4.000, d=7.000")
  expect text.contains("s/d = 0.571 < θ = 0.60: passes")
  expect text.contains("one mass    0.04082          0    0.04082")
  expect text.contains("exact       0.04340          0    0.04340")
  expect text.contains("error     -0.002586          0   0.002586")
  expect text.contains("5.96% of its pull") and text.contains("saved 50.0%  error 5.96%")
}

test "a single star's force and the sum, worked out by hand" {
  // Star 2 pulls with 25/5². Stars 3 and 4 pull with 1/6² + 1/8², or as one mass with 2/7².
  var screen = screens.loaded("0 0 1\n0 -5 25\n6 0 1\n8 0 1")
  lines = screen.look("2++{end_key}").pane.map(row => row.words())
  expect lines[1..3] == ["Star 2, mass 25.00", "at distance 5.000"]
  expect lines[5] == "exact 0 -1.000 1.000"
  expect lines[18..] == [
    "So far 3 of 3 in 2 pulls",
    "tree 0.04082 -1.000 1.001",
    "exact 0.04340 -1.000 1.001",
    "error -0.002586 0 0.002586",
  ]
}

test "a tie reads as failing, and opens the square" {
  // The pair's square has side 4, and its center of mass is 8 from star 1.
  lines = screens.loaded("0 0\n8 0\n8 0").look("2  ").pane.map(row => row.words())
  expect lines[1..4] == [
    "2 stars, s=4.000, d=8.000",
    "s/d = 0.500 ≥ θ = 0.50: fails",
    "Open it: too wide for its distance.",
  ]
}

test "a lone star, and stars at one place" {
  expect screens.loaded("5 5").press("2").contains("a star never pulls on itself")
  var twins = screens.loaded("5 5\n5 5")
  expect twins.press("2").contains("s/d = ∞ ≥ θ")
  expect twins.press(end_key).contains("It's at the very same place")
}

test "the star's own square is opened even when it passes" {
  text = screens.loaded("0 0 1\n10 10 99").press("2+++++")
  expect text.contains("θ = 0.75: passes") and text.contains("Open it: it holds the chosen star")
}

test "in samples/self-pull.txt, the star's own square passes from θ = 0.80, and is still opened" {
  (raise, verdict) = each((5, "≥ θ = 0.75: fails"), (6, "< θ = 0.80: passes"))
  var screen = screens.showing(catalog.parse(samples.self_pull))
  own = screen.look("2{"+".repeat(raise)}")
  expect own.header.words().ends_with("saved 66.6% error 0.50%")
  expect own.pane[..4].map(row => row.words()) == [
    "Step 1 of 3",
    "4 stars, s=10.00, d=13.27",
    "s/d = 0.753 {verdict}",
    "Open it: it holds the chosen star.",
  ]

  group = screen.look(" ").pane.map(row => row.words())
  expect group[0] == "Step 2 of 3" and group[1].starts_with("3 stars")
  expect group[2].starts_with("s/d = 0.373 <") and group[3] == "Far enough: treat it as one mass."
}

test "a star that's on a dividing line in decimals goes north, and one just short of it doesn't" {
  var screen = screens.loaded("0 0\n1 0.1\n1 0.2")
  expect screen.press("").contains("Level 0 of 4")
  shown = screen.look("2 ")
  expect shown.pane[0].words() == "Step 2 of 3" and shown.pane[1].words().starts_with("2 stars")
  expect shown.pane[2].words() == "s/d = 0.494 < θ = 0.50: passes"
  expect shown.header.words().ends_with("saved 50.0% error 0.36%")

  south = screens.loaded("0 0\n1 0.0999\n1 0.2").look("2")
  expect south.pane[0].words() == "Step 1 of 4"
  expect south.header.words().ends_with("saved 0.0% error 0%")
}

test "a huge s/d keeps its power of ten in the list of steps" {
  // An asteroid moves the center of mass 6.205e-9 from the Sun.
  pane = screens.loaded("0 0 2e30\n1.7e11 0 7.3e10").look("2").pane
  expect pane[10].words() == "open own 2 2.74e19"
}

test "a tie that floats can't hold exactly is still a tie" {
  // The pair's square has side 2, and its center of mass is 8/3 from star 1.
  var screen = screens.loaded(samples.three_in_line)
  tied = screen.look("+++++2  ")
  expect tied.pane[..4].map(row => row.words()) == [
    "Step 3 of 5",
    "2 stars, s=2.000, d=2.667",
    "s/d = 0.750 ≥ θ = 0.75: fails",
    "Open it: too wide for its distance.",
  ]
  expect tied.header.words().ends_with("error 0%")
  expect screen.look(end_key).pane[18].words() == "So far 2 of 2 in 2 pulls"

  grouped_pair = screen.look("+")
  expect grouped_pair.pane[2].words() == "s/d = 0.750 < θ = 0.80: passes"
  expect grouped_pair.pane[12].words() == "group 2 0.750 25.0%"
  expect grouped_pair.header.words().ends_with("error 25.0%")
  expect screen.look("3").pane[12].words() == "1 2 0.750 25.0% 25.0%"
}

test "an s/d of 0.74999875 is no tie" {
  pane = screens.loaded("2 0 1\n4 0 2\n6 0 1.00001").look("+++++2  ").pane
  expect pane[0].words() == "Step 3 of 3"
  expect pane[2].words() == "s/d = 0.749 < θ = 0.75: passes"
  expect pane[18].words() == "So far 2 of 2 in 1 pull"
}

// Returns the rows that say what became of a square's shortcut, and give its figures.
fn shortcut_rows(parts: Parts) -> List<Text> { parts.pane[4..9].map(row => row.words()) }

test "an opened square shows the figures that it has once a higher θ makes it a group" {
  figures: List<Text> = [
    "one mass -9.846e-4 0.006616 0.006688",
    "exact -9.186e-4 0.006467 0.006532",
    "error -6.595e-5 1.489e-4 1.628e-4",
    "2.49% of its pull, 1.43% of the net",
  ]

  var screen = screens.generated(screens.clumps)
  shown = screen.look("2   ")
  expect shown.pane[0].words() == "Step 4 of 59" and shown.pane[1].words().starts_with("17 stars")
  expect shown.pane[2].words() == "s/d = 0.908 ≥ θ = 0.50: fails"
  expect shortcut_rows(shown) == [not_taken] + figures
  expect shown.pane[18].words() == "So far 1 of 199 in 1 pull"
  expect shown.pane[21].words() == "error 0 0 0"
  expect shown.header.words().ends_with("saved 81.4% error 0.77%")

  raised = screen.look("+".repeat(9))
  expect raised.pane[0].words().starts_with("Step 4 of")
  expect raised.pane[2].words() == "s/d = 0.908 < θ = 0.95: passes"
  expect shortcut_rows(raised) == ["force x y size"] + figures
  expect not screen.press("").contains("not taken")
}

test "a shortcut that wasn't taken adds no error and no group" {
  var screen = screens.loaded(samples.three_in_line)
  shown = screen.look("2  ")
  expect shown.pane[0].words() == "Step 3 of 5"
  expect shortcut_rows(shown) == [
    not_taken,
    "one mass 0.4219 0 0.4219",
    "exact 0.5625 0 0.5625",
    "error -0.1406 0 0.1406",
    "25.0% of its pull, 25.0% of the net",
  ]

  finished = screen.look(end_key).pane
  expect finished[18].words() == "So far 2 of 2 in 2 pulls"
  expect finished[21].words() == "error 0 0 0"
  expect screen.press("3").contains("There are no groups")
}

test "a square that no θ makes a group shows its shortcut" {
  (raise, theta) = each((0, "0.50"), (30, "2.00"))
  shown = screens.loaded("0 0 1\n3 0 1\n4 0 9\n8 0 1").look("2n    {"+".repeat(raise)}")
  if raise == 0 { expect shown.pane[0].words() == "Step 5 of 7" }
  expect shown.pane[2].words() == "s/d = 2.857 ≥ θ = {theta}: fails"
  expect shortcut_rows(shown) == [
    not_taken,
    "one mass 5.102 0 5.102",
    "exact 9.040 0 9.040",
    "error -3.938 0 3.938",
    "43.6% of its pull, 44.1% of the net",
  ]
}

test "nested squares of the same stars show the same shortcut, with no share of no net force" {
  (step, ratio) = each((2, "1.142"), (3, "0.571"))
  shown = screens.loaded("-4 0\n-3 0\n0 0\n3 0\n4 0").look("2nn{" ".repeat(step - 1)}")
  expect shown.pane[0].words() == "Step {step} of 9"
  expect shown.pane[2].words() == "s/d = {ratio} ≥ θ = 0.50: fails"
  expect shortcut_rows(shown) == [
    not_taken,
    "one mass -0.1633 0 0.1633",
    "exact -0.1736 0 0.1736",
    "error 0.01035 0 0.01035",
    "5.96% of its pull, n/a of the net",
  ]
}

test "the shortcut for stars at one place has no error" {
  shown = screens.loaded("0 0\n4 4\n4 4").look("----2 ")
  expect shown.pane[0].words() == "Step 2 of 5"
  expect shortcut_rows(shown) == [
    not_taken,
    "one mass 0.04419 0.04419 0.06250",
    "exact 0.04419 0.04419 0.06250",
    "error 0 0 0",
    "0% of its pull, 0% of the net",
  ]
}

test "the shortcut is shown at θ = 0, where the top line has no error" {
  shown = screens.loaded("0 0 2\n8 5 1\n5 8 3").look("{"-".repeat(10)}2 ")
  expect shown.pane[0].words() == "Step 2 of 5"
  expect shortcut_rows(shown) == [
    not_taken,
    "one mass 0.05806 0.07320 0.09343",
    "exact 0.05479 0.06908 0.08817",
    "error 0.003271 0.004124 0.005264",
    "5.97% of its pull, 5.97% of the net",
  ]
  expect shown.header.words().ends_with("θ = 0.00 saved 0.0% error 0%")
}

test "a center of mass that rounds onto the star, or all but, gives no false or infinite force" {
  // Star 3 has nearly all the square's mass, but its center is measured from star 2. Stars 1
  // and 3 are 2e-17 apart, on either side of the edge of the first dividing line's margin.
  (first, third) = ("-1.9984014443252818e-14 0", "-2.0004014443252818e-14 0")
  (file, exact) = each(
    ("{first} 1\n-1 0 1e-20\n{third} 1\n1 0 1", "exact -2.500e33 0 2.500e33"),
    (
      "{first} 1e50\n-1 0 1e-50\n{third} 1e50\n-1 1e-50 1e-50\n1 0 1",
      "exact -2.500e133 1.000e-50 2.500e133",
    ),
  )

  expect shortcut_rows(screens.loaded(file).look("2 ")) == [
    not_taken,
    exact,
    "Its center of mass is too near the star",
    "to work out its pull as one mass.",
    "",
  ]
}

type UpToSixStars = List<Star> where 1 <= it.size <= 6

test "every opened square says that its shortcut wasn't taken, with nothing cut, for any stars" (
  others: UpToSixStars,
) {
  set_time_limit(120s)

  // The corners put the first dividing lines through star 1, so other squares reach right up to it.
  var screen = screens.showing(catalog.parse("0 0 1e50\n-1e50 -1e50 1\n1e50 1e50 1") + others)
  _ = screen.press("2{"-".repeat(10)}")
  for at, step in copy screen.app.walk().steps {
    // Close stars are in hundreds of nested squares, which all have the innermost one's forces.
    if step.node.children.size == 1 { continue }
    screen.app.go_to(at)
    pane = screen.look("").pane
    expect pane.all(row => not row.text().contains("…"))
    expect (pane[4].words() == not_taken) == (step.decision is :open_near(_))
  }
}

// The longest count of each length, for up to a million stars.
const counts: List<Size> = [0, 1, 99, 999, 9999, 99_999, 999_999]

test "the heading of the sum fits for up to a million stars, in its usual words where they fit" {
  (pulls, counted, others) = (each(counts), each(counts), each(counts))
  if not pulls <= counted <= others { return }
  var session = ui.Session.new((pane_width, 4))
  frame = session.render((edit provider) => with ui.View = edit provider {
    so_far(Tally { stars: counted, singles: pulls }, Tally { stars: others })
  })

  shown = frame.text().lines()[0].replace("─", "").trim()
  start = "So far {counted.with_commas()} of {others.with_commas()}"
  end = pulls.with_noun("pull", "pulls")
  expect shown.starts_with(start) and shown.ends_with(" {end}")
  if "{start} in {end}".size <= pane_width { expect shown == "{start} in {end}" }
}
