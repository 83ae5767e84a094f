// The map of the stars.
import extra/term_ui as ui
import extra/tui { Color, MouseEvent, Style }
import ./app { App }
import ./framing
import ./picking
import ./plot { Plot, Projection, highlight }
import ./stage { Stage }
import ./walk { Step }

const waiting_color: Color = :numbered(255)
const alone_color: Color = :numbered(83)
const group_color: Color = :numbered(81)
const group_shade: Color = :numbered(17)
const worst_color: Color = :numbered(210)
const worst_shade: Color = :numbered(52)
const chosen_color: Color = :numbered(207)

const border = Style { dim: true }

pub fn show(edit app: App) {
  camera = framing.camera_of(app)
  ui.panel(title(app, camera.zoom), width: :fill, height: :fill, border_style: border, () => {
    ui.with_size((columns, rows) => {
      projection = Projection { camera, columns, rows }
      ui.canvas((edit frame) => draw(app, projection).paint(edit frame))
      ui.on_event(event => {
        :mouse(MouseEvent { act: :press(:left), column, row, .. }) = event else return false
        app.choose(picking.at_cell(app.tree().stars, projection, column, row))
        true
      })
    })

    legend(app.stage)
  })
}

fn draw(app: App, projection: Projection) -> Plot {
  var plot = Plot.new(projection)
  plot.outline(app.tree().root.square)
  match app.stage {
    :dividing => draw_levels(edit plot, app)
    :walking => draw_walk(edit plot, app)
    :comparing => draw_worst(edit plot, app)
    :surveying => draw_survey(edit plot, app)
  }

  plot.mark(app.walk().star().position(), '@', chosen_color)
  plot
}

fn title(app: App, zoom: Size) -> Text {
  source = "{app.tree().stars.size.with_noun("star", "stars")} · {app.source.name()}"
  if zoom == 0 and not framing.is_fixed(app) { return source }
  scale = if zoom <= 10 { "{1 << zoom}" } else { "2^{zoom}" }
  "×{scale}{if framing.is_fixed(app) { " fixed" } else { "" }} · {source}"
}

fn legend(stage: Stage) {
  entries: List<(Str, Color)> = match stage {
    :dividing => [("⠪ sharing", waiting_color), ("⠪ settled", alone_color)]
    :walking => [("⠪ to do", waiting_color), ("⠪ alone", alone_color), ("⠪ grouped", group_color)]
    :comparing => [("⠪ alone", alone_color), ("⠪ grouped", group_color), ("1-5 worst", worst_color)]
    :surveying => [("* over budget", worst_color), ("[ ] selected", highlight)]
  }

  ui.canvas(height: :fixed(1), (edit frame) => {
    frame.put(0, 0, " ".repeat(frame.columns), Style { background: plot.sky })
    var column = 0
    for (text, color) in [("@ star", chosen_color)] + entries {
      frame.put(column, 0, text, Style { color, background: plot.sky })
      column += text.char_count() + 1
    }
  })
}

fn draw_levels(edit plot: Plot, app: App) {
  app.tree().root.each_down_to(app.level, node => {
    is_settled = node.children.is_empty()
    if is_settled or node.depth == app.level {
      color = if is_settled { alone_color } else { waiting_color }
      for id in node.members { plot.dot(app.tree().stars[id].position(), color) }
    } else {
      plot.divide(node.square)
    }
  })
}

fn draw_walk(edit plot: Plot, app: App) {
  steps = app.walk().steps
  for star in app.tree().stars { plot.dot(star.position(), waiting_color) }
  for step in steps[..=app.step()] { draw_step(edit plot, app, step) }
  point_out(edit plot, app, steps[app.step()])
}

fn draw_worst(edit plot: Plot, app: App) {
  steps = app.walk().steps
  for step in steps { draw_step(edit plot, app, step) }
  if app.ranked_step() is some(at) { point_out(edit plot, app, steps[at]) }

  // Where two share a cell, the worse is drawn last.
  for rank, at in reverse app.ledger().worst.first_items(5) {
    plot.shade(steps[at].node.square, worst_shade)
    plot.mark(steps[at].node.combined.position, Char('1' + u8(rank)), worst_color)
  }
}

fn draw_survey(edit plot: Plot, app: App) {
  stars = app.tree().stars
  for star in stars { plot.dot(star.position(), waiting_color) }
  found = app.findings() else return
  for listing in found.list {
    if app.budget.is_exceeded_by(listing.error) {
      plot.mark(stars[listing.star].position(), '*', worst_color)
    }
  }

  if app.selected_listing() is some(selected) {
    plot.bracket(stars[selected.star].position(), highlight)
  }
}

fn draw_step(edit plot: Plot, app: App, step: Step) {
  match step.decision {
    :open_own(_) | :open_near(_) => if not step.node.children.is_empty() {
      plot.divide(step.node.square)
    }
    :group(_) => {
      plot.shade(step.node.square, group_shade)
      for id in step.node.members { plot.dot(app.tree().stars[id].position(), group_color) }
    }
    :alone(id) => plot.dot(app.tree().stars[id].position(), alone_color)
    :skip_self => {}
  }
}

// Any more stars than this could hide the heavy square, so its lines stay on top of them.
const max_uncovered = 10

// Shows a step's s as a heavy square, and its d as a line to a mark at the center of mass.
fn point_out(edit plot: Plot, app: App, step: Step) {
  plot.emphasize(step.node.square)
  plot.connect(app.walk().star().position(), step.node.combined.position)
  plot.mark(step.node.combined.position, '+', highlight)
  if step.node.members.size <= max_uncovered {
    color = if step.decision is :group(_) { group_color } else { waiting_color }
    for id in step.node.members { plot.uncover(app.tree().stars[id].position(), color) }
  }
}
