// No run of keys leaves anything over from other stars, another chosen star or another θ.
import ./findings { Reading }
import ./gravity { Stars }
import ./samples
import ./screens { Screen, end_key, left_key, showing }

const any_key: List<Text> = [
  "1",
  "2",
  "3",
  "4",
  "4b",
  "4t",
  " ",
  "     ",
  left_key,
  end_key,
  "\x1b[B",
  "\x1b[H",
  "\r",
  "p",
  "+",
  "++++++",
  "-",
  "------",
  "w",
  "a",
  "s",
  "d",
  "n",
  "#2\r",
  "g",
  "r",
  "]",
  "[",
  "z",
  "zzzzzz",
  "x",
  "c",
  "?",
  "\x1b[<0;9;9M\x1b[<0;9;9m",
]

type Choices = List<u8> where it.size <= 12

// After each key, what's shown has to be what a fresh start would work out.
fn Screen.explore(edit self, choices: Choices) {
  for choice in choices {
    @session.advance(1s)
    text = @press(any_key[Int(choice) % any_key.size])
    shown = @app.walk()
    fresh =
      Ledger.new(Walk.new(samples.tree_of(@app.source.stars()), shown.chosen, shown.threshold))
    expect @app.ledger().entries == fresh.entries and @app.levels == fresh.walk.tree.levels()
    expect text.contains("#{shown.chosen + 1}  θ = {shown.threshold}") and not text.contains("NaN")
    if @app.findings() is some(found) {
      readings = List.filled_by(fresh.walk.tree.stars.size, star => {
        Reading { star, total: Ledger.new(Walk.new(fresh.walk.tree, star, shown.threshold)).total }
      })

      expect found == Findings.new(readings)
    }
  }
}

test "any keys in a whole survey" (grid: samples.GridStars, choices: Choices) {
  set_time_limit(120s)
  var screen = showing(samples.from_grid(grid))
  _ = screen.press_and_wait("4")
  screen.explore(choices)
}

test "any keys, on stars that tie and coincide" (grid: samples.GridStars, choices: Choices) {
  set_time_limit(120s)
  showing(samples.from_grid(grid)).explore(choices)
}

test "any keys, on any stars that can be loaded" (stars: Stars, choices: Choices) {
  set_time_limit(120s)
  showing(stars).explore(choices)
}
