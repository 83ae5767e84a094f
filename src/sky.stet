// The map of the stars.
import extra/term_ui as ui
import extra/tui { Color, Style }
import ./app { App }
import ./camera { Camera }
import ./plot { Plot, Projection }

const waiting_color: Color = :numbered(255)
const alone_color: Color = :numbered(83)

pub fn show(app: App) {
  field = app.tree().root.square
  camera = Camera.on(field.middle(), field, 0)
  ui.panel(title(app), width: :fill, height: :fill, border_style: Style { dim: true }, () => {
    ui.canvas((edit frame) => {
      var plot = Plot.new(Projection { camera, columns: frame.columns, rows: frame.rows })
      plot.outline(field)
      draw_levels(edit plot, app)
      plot.paint(edit frame)
    })

    legend([("⠪ sharing", waiting_color), ("⠪ settled", alone_color)])
  })
}

fn title(app: App) -> Text { "{app.recipe.shape.name}, seed {app.recipe.seed}" }

fn legend(entries: [(Str, Color)]) {
  ui.canvas(height: :fixed(1), (edit frame) => {
    frame.put(0, 0, " ".repeat(frame.columns), Style { background: plot.sky })
    var column = 0
    for (text, color) in entries {
      frame.put(column, 0, text, Style { color, background: plot.sky })
      column += text.char_count() + 1
    }
  })
}

fn draw_levels(edit plot: Plot, app: App) {
  app.tree().root.each_down_to(app.level, node => {
    is_settled = node.children.is_empty()
    if is_settled or node.depth == app.level {
      color = if is_settled { alone_color } else { waiting_color }
      for id in node.members { plot.dot(app.tree().stars[id].position(), color) }
    } else {
      plot.divide(node.square)
    }
  })
}
