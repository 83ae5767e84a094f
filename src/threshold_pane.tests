// The charts and the list are read off the screen, and compared with what the model works out.
import ./gravity { Star, Stars }
import ./model { size_of }
import ./samples
import ./scatter { Recipe }
import ./screens { Case, Row, bar_heights, cases, end_key }
import ./walk

fn sums_by_threshold(case: Case) -> List<model.Sum> {
  List.filled_by(41, twentieths => model.sum(Case { ..case, twentieths }.visits()))
}

test "each threshold's bar stands as high as its share of the direct sum's work" {
  case = each(cases)
  heights = bar_heights(case.screen().look("3").pane[1..4])
  expect heights[0] == 24
  expect heights
    == sums_by_threshold(case).map(sum => (24 * (sum.groups + sum.singles)).ceil_div(sum.stars))
}

test "each threshold's bar stands as high as its error, on a log scale from 0.001% to 100%" {
  case = each(cases)
  heights = bar_heights(case.screen().look("3").pane[5..8])
  for twentieths, sum in sums_by_threshold(case) {
    expect heights[twentieths] == screens.due_error_bar(sum.share(sum.error), rows: 3)
  }
}

test "the charts and the axis mark the current threshold" {
  case = each(cases)
  pane = case.screen().look("3").pane
  for row in pane[1..4] + pane[5..9] {
    expect row.cells.map(cell => cell.style.color == :yellow)
      == List.filled_by(41, column => column == case.twentieths)
  }

  // The last label ends at its column, and the others are centered on theirs.
  under = pane[8].cells
  for (column, label) in [(0, "0"), (9, "0.5"), (19, "1.0"), (29, "1.5"), (38, "2.0")] {
    expect Row { cells: under[column..column + label.size] }.text() == label
  }
}

test "the headings and the top line give the work and the error at this threshold" {
  case = each(cases)
  sum = model.sum(case.visits())
  pulls = sum.groups + sum.singles
  error = percent(sum.share(sum.error))
  parts = case.screen().look("3")
  expect parts.pane[0].words() == "Work: {pulls} pulls, not {case.recipe.count - 1}"
  expect parts.pane[4].words() == "Error: {error} of the net (log scale)"
  expect parts.pane[9].words() == "{sum.groups} groups + {sum.singles} alone, {sum.tests} tests"

  tenths = 1000 * (sum.stars - pulls) / sum.stars
  theta = (F64(case.twentieths) * 0.05).to_fixed(2)
  expect parts.header.words()
    .ends_with("#{case.chosen + 1} θ = {theta} saved {tenths / 10}.{tenths % 10}% error {error}")
}

test "each group is listed by its error, as a share of its own pull and then of the net" {
  case = each(cases)
  visits = case.visits()
  var screen = case.screen()
  for rank, group in model.worst(visits) {
    pane = screen.look(if rank == 0 { "3" } else { " " }).pane
    expect pane[11].words() == "stars s/d of pull of net"
    of_pull = percent(size_of(group.error()) / size_of(group.exact))
    of_net = percent(model.sum(visits).share(group.error()))
    expect pane[12..].filter(row => row.is_selected()).map(row => row.words())
      == ["{rank + 1} {group.members.size} {numbers.ratio(group.ratio())} {of_pull} {of_net}"]
  }
}

test "the two shares, worked out by hand" {
  // The pair's error is 1/6² + 1/8² - 2/7², beside its pull of 0.0434 and a net force of 1.001.
  pane = screens.loaded("0 0 1\n0 -5 25\n6 0 1\n8 0 1").look("3++").pane
  expect pane[12].words() == "1 2 0.571 5.96% 0.26%"
}

test "the worst group is on the map, and Enter goes to its step in the walk" {
  var screen = screens.generated(screens.clumps)
  text = screen.press("3")
  expect text.contains("Work: 37 pulls, not 199") and text.contains("Error: 0.77% of the net")
  expect screens.map_of(text).contains("1")
  worst =
    screen.app.ledger().entries.max_by(entry => entry.added.error.length()) else panic("no steps")
  share = numbers.percent(screen.app.ledger().total.share(worst.added.error))
  expect screen.press("\r").contains("of its pull, {share} of the net")
}

test "Enter goes to the selected group's step, and does nothing in the other stages" {
  var screen = screens.generated(screens.clumps)
  third = model.worst(model.visits(screen.app.tree().stars, 0, 10))[2]
  expect screen.press("3  \r").contains("treat it as one mass")
  expect screen.app.walk().steps[screen.app.step()].node.members == third.members
  elsewhere = screen.press(each("1", " "))
  expect screen.press("\r") == elsewhere
}

test "another star or threshold has its own worst group selected" {
  change = each("n", "+", "-", "r")
  expect screens.generated(screens.clumps).press("3{end_key}{change}")
    == screens.generated(screens.clumps).press("3{change}")
}

test "with no groups there's nothing to rank or to go to" {
  var screen = screens.generated(screens.clumps)
  expect screen.press("3  {"-".repeat(10)} \r").contains("There are no groups")
}

const no_chart = "The net force is zero, so the error can't be charted as a share of it."

fn paragraph(rows: [Row]) -> Text { rows.map(row => row.words()).join(" ").trim() }

test "where the pulls cancel, the error has no share, and a sentence stands for its bars" {
  pane = screens.loaded("0 0\n1 0\n-1 0").look("3").pane
  expect pane[4].words() == "Error: n/a of the net (log scale)"
  expect paragraph(pane[5..8]) == no_chart
}

test "the work and the worst groups stay where the pulls cancel, and another star has bars" {
  var screen = screens.loaded("0 0\n4 1\n5 1\n-4 -1\n-5 -1")
  pane = screen.look("3").pane
  expect paragraph(pane[5..8]) == no_chart
  expect pane[0].words() == "Work: 2 pulls, not 4" and bar_heights(pane[1..4])[10] == 12
  expect pane[12..].count(row => row.words().ends_with(" 3.31% n/a")) == 2

  expect not screen.press("n").contains("The net force is zero")
  expect bar_heights(screen.look("").pane[5..8]).any(height => height > 0)
}

// Star 1 is at the origin, and each of `half` has a twin opposite it.
fn balanced(half: Stars) -> Stars {
  samples.at([(0.0, 0.0)]) + half + half.map(star => Star { ..star, x: -star.x, y: -star.y })
}

fn expect_no_hidden_error(stars: Stars) {
  var screen = screens.showing(stars)
  pane = screen.look("3").pane
  if pane[4].words().contains("n/a") {
    expect paragraph(pane[5..8]) == no_chart
  } else {
    expect bar_heights(pane[5..8]).map(height => height > 0)
      == screen.app.study.sweep.map(total => size_of(total.error) > 0.0)
  }
}

test "each threshold that has an error has a bar, or the pane says why there are none" (
  grid: samples.GridStars,
) {
  stars = samples.from_grid(grid)
  expect_no_hidden_error(each(stars, balanced(stars)))
}

test "no bar is missing where the net force is only just told from zero" {
  // Each threshold adds up the same pulls in its own order, so their sums differ a little.
  stars = balanced(scatter.generate(Recipe { shape: :even, count: 12, seed: 1 }))
  gross = model.visits(stars, 0, 0).sum(visit => visit.gross)
  for nudge in -20..=20 {
    tipping = Star { x: 1.0, y: 0.0, mass: 1e-12 * gross * (1.0 + 1e-5 * F64(nudge)) }
    expect_no_hidden_error(stars + [tipping])
  }
}

const no_groups = "There are no groups, so the force is exact."

test "two stars are never told to raise the threshold, but three that it would group are" {
  pair = screens.loaded("0 0\n1 0").look("3{"+".repeat(each(0, 30))}").pane
  expect paragraph(pair[11..]) == no_groups
  tied = screens.loaded(samples.three_in_line).look("3+++++").pane
  expect paragraph(tied[11..]) == "{no_groups} Press + to raise θ."
}

type UpToFiveGridStars = List<samples.GridStar> where 1 <= it.size <= 5

test "the pane says to press + just when there's no group, and pressing it brings one" (
  grid: UpToFiveGridStars,
  at: walk.Threshold,
) {
  var screen = screens.showing(samples.from_grid(grid))
  text = paragraph(screen.look("3{screens.threshold_keys(at.twentieths)}").pane)
  has_groups = screen.app.ledger().total.groups > 0
  _ = screen.press("+".repeat(walk.max_twentieths))
  gains_groups = not has_groups and screen.app.ledger().total.groups > 0
  expect text.contains(no_groups) == not has_groups
  expect text.contains("Press + to raise θ.") == gains_groups
}
