// At every step, each row of the pane is compared with what the model works out.
import ./model { Visit, size_of }
import ./screens { Case, Row, cases, end_key }

fn due_force(name: Str, force: Vector) -> Text {
  "{name} {quantity(force.x)} {quantity(force.y)} {quantity(size_of(force))}"
}

fn due_explanation(case: Case, visit: Visit, total: model.Sum) -> List<Text> {
  theta = F64(case.twentieths) * 0.05
  passes = model.passes(visit.area.side, visit.distance, theta)
  (sign, verdict) = if passes { ("<", "passes") } else { ("≥", "fails") }
  tested: List<Text> = [
    "{visit.members.size} stars, s={quantity(visit.area.side)}, d={quantity(visit.distance)}",
    "s/d = {numbers.ratio(visit.ratio())} {sign} θ = {theta.to_fixed(2)}: {verdict}",
  ]

  own_share = size_of(visit.error()) / size_of(visit.exact)
  match visit.kind {
    :own => tested + ["Open it: it holds the chosen star."] + [
      if passes {
        "It passes the test, but as one mass it would make the star pull on itself."
      } else {
        symbols
      },
    ]
    :opened => tested + ["Open it: too wide for its distance.", symbols]
    :group => tested + [
      "Far enough: treat it as one mass.",
      "force x y size",
      due_force("one mass", visit.used),
      due_force("exact", visit.exact),
      due_force("error", visit.error()),
      "{percent(own_share)} of its pull, {percent(total.share(visit.error()))} of the net",
    ]
    :alone => [
      "Star {visit.members[0] + 1}, mass {quantity(case.stars()[visit.members[0]].mass)}",
      "at distance {quantity(visit.distance)}",
      "One star: add its pull, with no error.",
      "force x y size",
      due_force("exact", visit.exact),
    ]
    :itself => [
      "Star {case.chosen + 1} is the chosen star.",
      "Skip it: a star never pulls on itself.",
    ]
  }
}

fn due_list_row(visit: Visit, total: model.Sum) -> Text {
  tested = "{visit.members.size} {numbers.ratio(visit.ratio())}"
  match visit.kind {
    :own => "open own {tested}"
    :opened => "open {tested}"
    :group => "group {tested} {percent(total.share(visit.error()))}"
    :alone => "#{visit.members[0] + 1}"
    :itself => "itself"
  }
}

fn due_sum(taken: [Visit], star_count: Size) -> List<Text> {
  sum = model.sum(taken)
  pulls = (sum.groups + sum.singles).with_noun("pull", "pulls")
  [
    "So far {sum.stars} of {star_count - 1} in {pulls}",
    due_force("tree", sum.used),
    due_force("exact", sum.exact),
    due_force("error", sum.error),
  ]
}

test "each step shows its decision and forces, the steps around it, and the sum so far" {
  set_time_limit(120s)
  case = each(cases)
  visits = case.visits()
  total = model.sum(visits)
  var screen = case.screen()
  for at, visit in visits {
    pane = screen.look(if at == 0 { "2" } else { " " }).pane
    lines = pane.map(row => row.words())
    expect lines[0] == "Step {at + 1} of {visits.size}"
    expect lines[1..9].join(" ").trim() == due_explanation(case, visit, total).join(" ")
    expect lines[9] == "decision stars s/d error"
    selected = pane[10..18].find_where(row => row.is_selected()) else panic("no step is selected")
    for offset, row in pane[10..18] {
      listed = visits[at - selected + offset]
      expect row.words() == due_list_row(listed, total)
      expect row.text().starts_with(" ".repeat(min(listed.area.depth, 8)) + row.words()[..1])

      // The steps that haven't been taken are dim.
      expect row.cells.any(cell => cell.glyph != '┃' and cell.style.dim) == (offset > selected)
      if offset < selected {
        color = row.cells.first_where(cell => cell.glyph != ' ')?.style.color
        expect color == match listed.kind {
          :group => :cyan
          :alone => :green
          else => :yellow
        }
      }
    }

    expect lines[18..] == due_sum(visits[..=at], case.recipe.count)
  }
}

test "the cases have every kind of step, and an own square that passes" {
  kinds = each(cases).visits().map(visit => visit.kind)
  expect model.Kind.all.all(kind => kinds.has(kind))
  expect cases.any(case => case.visits().any(visit => {
    visit.kind is :own
      and model.passes(visit.area.side, visit.distance, F64(case.twentieths) * 0.05)
  }))
}

test "a single star's force and the sum, worked out by hand" {
  // Star 2 pulls with 25/5². Stars 3 and 4 pull with 1/6² + 1/8², or as one mass with 2/7².
  var screen = screens.loaded("0 0 1\n0 -5 25\n6 0 1\n8 0 1")
  lines = screen.look("2++{end_key}").pane.map(row => row.words())
  expect lines[1..3] == ["Star 2, mass 25.00", "at distance 5.000"]
  expect lines[5] == "exact 0 -1.000 1.000"
  expect lines[18..] == [
    "So far 3 of 3 in 2 pulls",
    "tree 0.04082 -1.000 1.001",
    "exact 0.04340 -1.000 1.001",
    "error -0.002586 0 0.002586",
  ]
}

test "a tie reads as failing, and opens the square" {
  // The pair's square has side 4, and its center of mass is 8 from star 1.
  lines = screens.loaded("0 0\n8 0\n8 0").look("2  ").pane.map(row => row.words())
  expect lines[1..4] == [
    "2 stars, s=4.000, d=8.000",
    "s/d = 0.500 ≥ θ = 0.50: fails",
    "Open it: too wide for its distance.",
  ]
}

test "a huge s/d keeps its power of ten in the list of steps" {
  // An asteroid moves the center of mass 6.205e-9 from the Sun.
  pane = screens.loaded("0 0 2e30\n1.7e11 0 7.3e10").look("2").pane
  expect pane[10].words() == "open own 2 2.74e19"
}

test "a tie that floats can't hold exactly is still a tie" {
  // The pair's square has side 2, and its center of mass is 8/3 from star 1.
  var screen = screens.loaded("2 0 1\n4 0 2\n6 0 1")
  tied = screen.look("+++++2  ")
  expect tied.pane[..4].map(row => row.words()) == [
    "Step 3 of 5",
    "2 stars, s=2.000, d=2.667",
    "s/d = 0.750 ≥ θ = 0.75: fails",
    "Open it: too wide for its distance.",
  ]
  expect tied.header.words().ends_with("error 0%")
  expect screen.look(end_key).pane[18].words() == "So far 2 of 2 in 2 pulls"

  grouped_pair = screen.look("+")
  expect grouped_pair.pane[2].words() == "s/d = 0.750 < θ = 0.80: passes"
  expect grouped_pair.pane[12].words() == "group 2 0.750 25.0%"
  expect grouped_pair.header.words().ends_with("error 25.0%")
  expect screen.look("3").pane[12].words() == "1 2 0.750 25.0% 25.0%"
}

test "an s/d of 0.74999875 is no tie" {
  pane = screens.loaded("2 0 1\n4 0 2\n6 0 1.00001").look("+++++2  ").pane
  expect pane[0].words() == "Step 3 of 3"
  expect pane[2].words() == "s/d = 0.749 < θ = 0.75: passes"
  expect pane[18].words() == "So far 2 of 2 in 1 pull"
}

// The longest count of each length, for up to a million stars.
const counts: List<Size> = [0, 1, 99, 999, 9999, 99_999, 999_999]

test "the heading of the sum fits for up to a million stars, in its usual words where they fit" {
  (pulls, counted, others) = (each(counts), each(counts), each(counts))
  if not pulls <= counted <= others { return }
  var session = ui.Session.new((pane_width, 4))
  frame = session.render((edit provider) => with ui.View = edit provider {
    so_far(Tally { stars: counted, singles: pulls }, Tally { stars: others })
  })

  shown = frame.text().lines()[0].replace("─", "").trim()
  start = "So far {counted.with_commas()} of {others.with_commas()}"
  end = pulls.with_noun("pull", "pulls")
  expect shown.starts_with(start) and shown.ends_with(" {end}")
  if "{start} in {end}".size <= pane_width { expect shown == "{start} in {end}" }
}
