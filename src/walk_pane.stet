// Beside the map during the walk: this step's decision, the steps around it, and the sum so far.
import extra/term_ui as ui
import extra/tui { Style }
import ./app { App }
import ./help { symbols }
import ./ledger { Tally }
import ./numbers { percent, quantity }
import ./vector { Vector }
import ./walk { Decision, OpeningTest, Step }
import ./widgets { heading, muted, number_column, pane_width }

const opened = Style { color: :yellow }
const grouped = Style { color: :cyan }
const alone = Style { color: :green }

pub fn show(edit app: App) {
  steps = app.walk().steps.size
  heading("Step {(app.step() + 1).with_commas()} of {steps.with_commas()}")
  entry = app.ledger().entries[app.step()]
  ui.column(height: :fixed(8), () => explain(app, app.walk().steps[app.step()], entry.added))
  step_list(edit app)
  so_far(app.ledger().entries[app.step()].so_far, app.ledger().total)
}

fn explain(app: App, step: Step, added: Tally) {
  match step.decision {
    :open_own(opening) => {
      show_test(step, opening)
      ui.label("Open it: it holds the chosen star.", style: opened)
      if opening.passes() {
        ui.text("It passes the test, but as one mass it would make the star pull on itself.")
      } else {
        ui.text("There's no shortcut: as one mass it would make the star pull on itself.")
        ui.text(symbols, style: muted)
      }
    }
    :open_near(opening) => {
      show_test(step, opening)
      ui.label("Open it: too wide for its distance.", style: opened)
      shortcut = app.ledger().untaken_shortcut(app.step()) else panic("the step opens a square")
      show_untaken(shortcut, opening, app.ledger().total)
    }
    :group(opening) => {
      show_test(step, opening)
      ui.label("Far enough: treat it as one mass.", style: grouped)
      force_heading()
      show_shortcut(added, app.ledger().total)
    }
    :alone(id) => {
      source = app.tree().stars[id]
      distance = app.walk().star().position().distance_to(source.position())
      ui.label("Star {id + 1}, mass {quantity(source.mass)}")
      ui.label("at distance {quantity(distance)}")
      ui.label("One star: add its pull, with no error.", style: alone)
      force_heading()
      force_row("exact", added.exact)
      if distance == 0.0 {
        ui.text("It's at the very same place, so it has no direction to pull in.")
      }
    }
    :skip_self => {
      ui.label("Star {app.walk().chosen + 1} is the chosen star.")
      ui.label("Skip it: a star never pulls on itself.", style: opened)
    }
  }
}

fn show_test(step: Step, opening: OpeningTest) {
  count = step.node.members.size.with_commas()
  ui.label("{count} stars, s={quantity(opening.side)}, d={quantity(opening.distance)}")
  (sign, verdict) = if opening.passes() { ("<", "passes") } else { ("≥", "fails") }
  comparison = "s/d = {numbers.ratio(opening.ratio())} {sign} θ = {opening.threshold}: {verdict}"
  ui.label(comparison, style: Style { bold: true })
}

// Shows a square's stars as one mass, beside their exact force.
fn show_shortcut(shortcut: Tally, total: Tally) {
  force_row("one mass", shortcut.used)
  force_row("exact", shortcut.exact)
  force_row("error", shortcut.error)
  (own, net) = (shortcut.error_share(), total.share(shortcut.error))
  ui.label("{percent(own)} of its pull, {percent(net)} of the net")
}

fn show_untaken(shortcut: Tally, opening: OpeningTest, total: Tally) {
  ui.label("Shortcut not taken (force x, y, size):")

  // A square can reach right up to the star, and then rounding can put its center of mass on the
  // star, or so near it that the force overflows. A group's is always at least half a side away.
  if opening.distance > 0.0 and shortcut.error.length().is_finite() {
    show_shortcut(shortcut, total)
  } else {
    force_row("exact", shortcut.exact)
    ui.text("Its center of mass is too near the star to work out its pull as one mass.")
  }
}

fn force_heading() {
  ui.label(force_line("force", ["x", "y", "size"]), style: muted)
}

fn force_row(name: Str, force: Vector) {
  ui.label(force_line(name, [quantity(force.x), quantity(force.y), quantity(force.length())]))
}

fn force_line(name: Str, cells: [Text]) -> Text {
  name.pad_end(8) + cells.map(cell => cell.pad_start(11)).join("")
}

fn step_list(edit app: App) {
  columns = [
    ui.TableColumn { title: "decision" },
    number_column("stars", 7),
    number_column("s/d", numbers.ratio_width),
    number_column("error", 7),
  ]
  selected = ui.table_list("steps", columns, app.walk().steps.size, app.step(), (row, column) => {
    step = app.walk().steps[row]
    (name, style) = name_of(step.decision)
    error = app.ledger().total.share(app.ledger().entries[row].added.error)
    cells = [
      " ".repeat(min(step.node.depth, max_indent)) + name,
      if step.decision.opening() is none { "" } else { "{step.node.members.size}" },
      if step.decision.opening() is some(opening) { numbers.ratio(opening.ratio()) } else { "" },
      if step.decision is :group(_) { percent(error) } else { "" },
    ]
    ui.label(
      cells[column],
      style: if row < app.step() { style } else if row == app.step() { Style {} } else { muted },
      align: columns[column].align,
    )
  })

  if selected != app.step() { app.go_to(selected) }
}

// Any deeper, and the column would have no room for the name.
const max_indent = 8

fn name_of(decision: Decision) -> (Text, Style) {
  match decision {
    :open_own(_) => ("open own", opened)
    :open_near(_) => ("open", opened)
    :group(_) => ("group", grouped)
    :alone(id) => ("#{id + 1}", alone)
    :skip_self => ("itself", opened)
  }
}

fn so_far(tally: Tally, total: Tally) {
  counted = "{tally.stars.with_commas()} of {total.stars.with_commas()}"
  pulls = tally.pulls().with_noun("pull", "pulls")
  title = "So far {counted} in {pulls}"
  heading(if title.char_count() <= pane_width { title } else { "So far {counted}: {pulls}" })
  force_row("tree", tally.used)
  force_row("exact", tally.exact)
  force_row("error", tally.error)
}
