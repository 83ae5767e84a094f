// A Session runs the view with no terminal.
import ./scatter { Recipe }

const clumps = Recipe { shape: :clumps, count: 200, seed: 1 }
const left_key = "\x1b[D"
const end_key = "\x1b[F"

type Screen { app: App, session: ui.Session }

fn Screen.new(take app: App) -> Screen { Screen { app, session: ui.Session.new((80, 24)) } }

// Returns the text on the screen after these keys are typed.
fn Screen.press(edit self, keys: Str) -> Text {
  @session.send_keys(keys)
  edit app = @app
  @session.render((edit provider) => with ui.View = edit provider { show(edit app) }).text()
}

test "each step divides the stars one level further" {
  var screen = Screen(App(clumps))
  whole = screen.press("")
  expect whole.contains("One square holds all 200 stars") and not whole.contains("┼")
  divided = screen.press("  ")
  expect divided.contains("Level 2 of") and divided.contains("┼")
  expect screen.press(left_key.repeat(3)) == whole
  expect screen.press(end_key).contains("The tree is finished")
}

test "the walk ends with every other star counted" {
  var screen = Screen(App(clumps))
  first = screen.press("2")
  expect first.contains("Step 1 of") and first.contains("Open it: it holds the chosen star")
  expect first.contains("So far 0 of 199 in 0 pulls")
  expect screen.press(end_key).contains("So far 199 of 199")
}

// Returns the number that follows `label`.
fn number_after(text: Str, label: Str) -> F64 {
  (_, some(rest)) = text.cut_text(label) else panic("{label} isn't on the screen")
  word = rest.words().first() else panic("nothing follows {label}")
  word.trim_chars(ascii_set(",:")).to_float() else panic("{word} isn't a number")
}

test "a square is one mass just when the test on the screen passes, unless it's the star's own" {
  var screen = Screen(App(Recipe { ..clumps, shape: each(scatter.Shape.all) })), groups = 0
  var text = screen.press("2")
  for _ in screen.app.walk().steps {
    is_group = text.contains("treat it as one mass")
    groups += Int(is_group)
    if text.contains("s/d = ") {
      ratio = number_after(text, "s/d = ")
      expect (number_after(text, " s = ") / number_after(text, ", d = ")).is_near(
        ratio,
        0.002 * (1.0 + ratio),
      )
      expect text.contains(": passes") == (ratio < number_after(text, "θ = "))
      expect is_group == (text.contains(": passes") and not text.contains("holds the chosen star"))
    } else {
      expect not is_group
    }

    text = screen.press(" ")
  }

  expect groups > 0 and groups == screen.app.ledger().total.groups
}

// Returns the part of the screen that the map takes, without its title and its legend.
fn map_of(text: Str) -> Text {
  text.lines()[2..21]
    .map(line => line.char_list().first_items(38).map(char => "{char}").join(""))
    .join("\n")
}

test "the map follows the walk, and never loses the chosen star" {
  var screen = Screen(App(Recipe { ..clumps, shape: each(scatter.Shape.all) })), deepest = 0
  var text = screen.press("2")
  for _ in screen.app.walk().steps {
    expect map_of(text).contains("@")
    deepest = max(deepest, screen.app.camera().zoom)
    text = screen.press(" ")
  }

  expect deepest > 0
}

test "a square that's being tested is pointed out" {
  map = map_of(Screen(App(clumps)).press("2   "))
  expect map.contains("┏") and map.contains("┛") and map.contains("+")
}

test "a zoom that's set by hand stays until it's cleared" {
  var screen = Screen(App(clumps))
  following = screen.press("2")
  expect screen.press("zzzx ").contains("×4 fixed")
  expect screen.press("c{left_key}") == following
}

test "changing the threshold changes the decision on the same square" {
  var screen = Screen(App(clumps))
  expect screen.press("2    ").contains("s/d = 0.448 < θ = 0.50: passes")
  expect screen.press("--").contains("s/d = 0.448 ≥ θ = 0.40: fails")
  expect screen.press("+").contains("s/d = 0.448 < θ = 0.45: passes")
}

test "the threshold stops at 0 and at 2, and a finished walk stays finished" {
  var screen = Screen(App(clumps))
  exact = screen.press("2{end_key}{"-".repeat(11)}")
  expect exact.contains("θ = 0.00  saved 0.0%  error 0%")
    and exact.contains("199 of 199 in 199 pulls")
  loose = screen.press("+".repeat(41))
  expect loose.contains("θ = 2.00") and loose.contains("199 of 199")
}

test "the worst group is on the map, and Enter goes to its step in the walk" {
  var screen = Screen(App(clumps))
  text = screen.press("3")
  expect text.contains("Work: 37 pulls, not 199") and text.contains("Error: 0.77% of the net")
  expect map_of(text).contains("1")
  worst =
    screen.app.ledger().entries.max_by(entry => entry.added.error.length()) else panic("no steps")
  share = numbers.percent(screen.app.ledger().total.share(worst.added.error))
  expect screen.press("\r").contains("of its pull, {share} of the net")
}

test "with no groups there's nothing to rank or to go to" {
  var screen = Screen(App(clumps))
  expect screen.press("3  {"-".repeat(10)} \r").contains("There are no groups")
}

test "a star is chosen by its number, and a wrong number changes nothing" {
  var screen = Screen(App(clumps))
  expect screen.press("2  #201\r").contains("Type a number from 1 to 200")
  expect screen.app.walk().chosen == 0
  chosen = screen.press("\x7f0\r")
  expect chosen.contains("#200  θ")
    and chosen.contains("Step 1 of")
    and not chosen.contains("Type a")
  expect screen.press("n").contains("#1  θ")
}

test "w, a, s and d move to a star in that direction" {
  var screen = Screen(App(clumps))
  start = screen.app.walk().star()
  (key, x, y) = each(("w", 0.0, 1.0), ("a", -1.0, 0.0), ("s", 0.0, -1.0), ("d", 1.0, 0.0))
  _ = screen.press(key)
  end = screen.app.walk().star()
  expect (end.x - start.x) * x + (end.y - start.y) * y > 0.0
}

test "a click chooses the star under it" {
  var screen = Screen(App(Recipe { ..clumps, count: 12 }))
  for row, line in screen.press("#{each(2..=12)}\r").lines()[..21] {
    if row > 1 and line.char_list().find('@') is some(column) {
      wanted = screen.app.walk().star().position()
      _ = screen.press("#1\r\x1b[<0;{column + 1};{row + 1}M\x1b[<0;{column + 1};{row + 1}m")
      cell_height = screen.app.camera().span / 17.0
      expect screen.app.walk().star().position().distance_to(wanted) < cell_height
      return
    }
  }

  panic("the chosen star isn't on the map")
}
