import ./model
import ./screens { cases, end_key }

test "each level lists its side, its squares and the stars that it settles" {
  case = each(cases)

  // At a threshold of 0, the walk meets every square.
  squares = model.visits(case.stars(), 0, 0)
  deepest = squares.map(square => square.area.depth).max() else panic("there's a square")
  var screen = case.screen(), due = List<Text>()
  for level in 0..=deepest {
    here = squares.filter(square => square.area.depth == level)
    settled = here.count(square => square.members.size == 1)
    due.push("{level} {quantity(here[0].area.side)} {here.size} {settled}")
    lines = screen.look(if level == 0 { "1" } else { " " }).pane.map(row => row.words())
    expect lines[0] == "Level {level} of {deepest}"
    expect lines[6] == "level side s squares settled"
    expect lines[7..=7 + level] == due
    for later in level + 1..=deepest { expect lines[7 + later] == "{later} · · ·" }

    sharing = here.sum(square => square.members.size) - settled
    explained = lines[1..6].join(" ")
    expect explained.contains("The tree is finished") == (level == deepest)
    if 0 < level < deepest {
      expect explained.contains(". {sharing} stars still share one")
    }
  }
}

test "each step divides the stars one level further" {
  var screen = screens.generated(screens.clumps)
  whole = screen.press("")
  expect whole.contains("One square holds all 200 stars") and not whole.contains("┼")
  divided = screen.press("  ")
  expect divided.contains("Level 2 of") and divided.contains("┼")
  expect screen.press(screens.left_key.repeat(3)) == whole
  expect screen.press(end_key).contains("The tree is finished")
}
