// The keys: a line of hints that's always there, and the whole list.
import extra/term_ui as ui
import extra/tui { Run }
import ./app { App }
import ./widgets { muted }

const keys: List<(Text, Text)> = [
  ("1 2 3 4", "the tree, the walk, the thresholds, the survey"),
  ("Space → ↓", "next step"),
  ("← ↑", "step back"),
  ("Home End", "first step, last step"),
  ("p", "play or pause"),
  ("+ -", "raise or lower the threshold θ"),
  ("Enter", "go to a group's step, or to a surveyed star"),
  ("b t", "survey: change the budget, take the advised θ"),
  ("w a s d", "choose a star above, left, below or right"),
  ("n # click", "choose the next star, a numbered one, or any"),
  ("z x c", "zoom in, zoom out, follow the steps again"),
  ("g r", "generate another shape, or another seed"),
  ("] [", "generate more stars, or fewer"),
  ("q", "quit"),
]

const terms = "A square of side s, whose center of mass is d away, is one mass if s/d < θ. "
  + "Errors are shares of the group's exact pull, and of the exact net force. G is 1."

pub const symbols =
  "s is the side of the heavy square. d runs from the star @ to the center of mass +."

pub fn hints(app: App) {
  own: (Str, Str) = match app.stage {
    :dividing | :walking => ("p", if app.is_playing { "pause" } else { "play" })
    :comparing => ("enter", "its step")
    :surveying => ("enter", "its star")
  }

  others: List<(Str, Str)> = if app.stage is :surveying {
    [("b", "budget"), ("t", "advised θ")]
  } else {
    [("wasd", "star"), ("g", "generate")]
  }

  pairs: List<(Str, Str)> =
    [("?", "help"), ("space", "step"), own, ("+ -", "θ")] + others + [("q", "quit")]
  runs = pairs.flat_map(((key, action)) => [
    Run { text: key },
    Run { text: " {action}  ", style: muted },
  ])
  ui.styled_text(runs, wraps: false)
}

pub fn dialog(edit app: App) {
  ui.dialog("help", "Keys (Esc closes this)", width: :fixed(62), () => {
    for (key, action) in keys { ui.label("{key.pad_end(11)} {action}") }
    ui.separator()
    ui.text(terms)
    ui.text(symbols)
    if ui.is_pressed(:escape) or ui.is_pressed(:char('?')) or ui.is_pressed(:char('q')) {
      app.dialog = :closed
    }
  })
}
