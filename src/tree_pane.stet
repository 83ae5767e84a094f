// Beside the map while the stars are divided, a level at a time.
import extra/term_ui as ui
import ./app { App }
import ./numbers { quantity }
import ./widgets { heading, muted, number_column }

pub fn show(edit app: App) {
  heading("Level {app.level} of {app.levels.size - 1}")
  ui.column(height: :fixed(5), () => ui.text(explanation(app)))
  columns = [
    number_column("level", 5),
    number_column("side s", 10),
    number_column("squares", 9),
    number_column("settled", 9),
  ]

  selected = ui.table_list("levels", columns, app.levels.size, app.level, (row, column) => {
    level = app.levels[row]
    cells = [
      "{row}",
      quantity(level.side),
      level.squares.with_commas(),
      level.settled.with_commas(),
    ]
    if row <= app.level {
      ui.label(cells[column], align: :right)
    } else {
      ui.label(if column == 0 { cells[0] } else { "·" }, style: muted, align: :right)
    }
  })

  if selected != app.level { app.go_to(selected) }
}

fn explanation(app: App) -> Text {
  count = app.tree().stars.size
  sharing = count - app.levels[..=app.level].sum(level => level.settled)
  if sharing == 0 {
    "The tree is finished. Each square knows the whole mass of its stars, and their center of mass. "
      + "Press 2 to walk it."
  } else if app.level == 0 {
    "One square holds all {count.with_commas()} stars. Press Space to cut it into four."
  } else {
    "A star that's alone in its square is settled. {sharing.with_commas()} stars still share one, "
      + "so those squares are cut into four again."
  }
}
