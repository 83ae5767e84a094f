// A Session runs the view with no terminal.
import ./scatter { Recipe }

const clumps = Recipe { shape: :clumps, count: 200, seed: 1 }
const left_key = "\x1b[D"
const end_key = "\x1b[F"

type Screen { app: App, session: ui.Session }

fn Screen.new(take app: App) -> Screen { Screen { app, session: ui.Session.new((80, 24)) } }

// Returns the text on the screen after these keys are typed.
fn Screen.press(edit self, keys: Str) -> Text {
  @session.send_keys(keys)
  edit app = @app
  @session.render((edit provider) => with ui.View = edit provider { show(edit app) }).text()
}

test "each step divides the stars one level further" {
  var screen = Screen(App(clumps))
  whole = screen.press("")
  expect whole.contains("One square holds all 200 stars") and not whole.contains("┼")
  divided = screen.press("  ")
  expect divided.contains("Level 2 of") and divided.contains("┼")
  expect screen.press(left_key.repeat(3)) == whole
  expect screen.press(end_key).contains("The tree is finished")
}
