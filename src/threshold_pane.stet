// Beside the map while thresholds are compared: work and error for each, and the worst groups.
import extra/term_ui as ui
import extra/tui { Color, Style }
import ./app { App }
import ./ledger { Tally }
import ./numbers { percent }
import ./widgets { heading, muted, number_column }

const chart_rows = 3
const eighths = " ▁▂▃▄▅▆▇█".char_list()

// The charts have a column for each threshold, which this lines up with.
const axis = "0        0.5       1.0       1.5    θ 2.0"

pub fn show(edit app: App) {
  total = app.ledger().total
  sweep = app.study.sweep
  current = app.walk().threshold.twentieths
  heading("Work: {total.pulls().with_noun("pull", "pulls")}, not {total.stars.with_commas()}")
  chart(sweep.map(each => 1.0 - each.saved()), current, :green)
  heading("Error: {percent(total.share(total.error))} of the net (log scale)")
  error_chart(sweep, current)
  ui.canvas(height: :fixed(1), (edit frame) => {
    frame.put(0, 0, axis, muted)
    under = axis.char_list()[current]
    frame.put(current, 0, "{under}", Style { color: :yellow, reverse: true })
  })

  ui.label(
    "{total.groups.with_noun("group", "groups")} + {total.singles.with_commas()} alone, "
      + "{total.tests.with_noun("test", "tests")}"
  )
  heading("Worst groups, by the error they add")
  if total.groups == 0 {
    can_gain_groups = sweep[current + 1..].any(higher => higher.groups > 0)
    advice = if can_gain_groups { " Press + to raise θ." } else { "" }
    ui.text("There are no groups, so the force is exact.{advice}")
  } else {
    worst_list(edit app)
  }
}

fn error_chart(sweep: [Tally], current: Size) {
  // Each threshold rounds the net force its own way. Going by one gives all the bars or none.
  shares = sweep.filter_map(each => sweep[current].share(each.error))
  if shares.is_empty() {
    ui.column(height: :fixed(chart_rows), () => {
      ui.text("The net force is zero, so the error can't be charted as a share of it.")
    })
  } else {
    chart(shares.map(share => error_height(share)), current, :red)
  }
}

// The chart runs from 0.001% to 100%.
fn error_height(share: F64) -> F64 {
  if share == 0.0 { 0.0 } else { (share.log10() / 5.0 + 1.0).clamp(0.01, 1.0) }
}

// `heights` run from 0 to 1.
fn chart(heights: [F64], current: Size, color: Color) {
  ui.canvas(height: :fixed(chart_rows), (edit frame) => {
    for column, height in heights {
      style = if column == current {
        Style { color: :yellow, background: :numbered(240) }
      } else {
        Style { color }
      }

      filled = (height * F64(8 * chart_rows)).ceil().to_int_clamped(0, 8 * chart_rows)
      for above in 0..chart_rows {
        glyph = eighths[(filled - 8 * above).clamp(0, 8)]
        frame.put(column, chart_rows - 1 - above, "{glyph}", style)
      }
    }
  })
}

fn worst_list(edit app: App) {
  columns = [
    ui.TableColumn { title: "", align: :right },
    number_column("stars", 7),
    number_column("s/d", 6),
    number_column("of pull", 10),
    number_column("of net", 8),
  ]

  selected = ui.table_list("worst", columns, app.ledger().worst.size, app.rank, (row, column) => {
    at = app.ledger().worst[row]
    :group(opening) = app.walk().steps[at].decision else panic("only groups are ranked")
    added = app.ledger().entries[at].added
    cells = [
      "{row + 1}",
      "{added.stars}",
      numbers.ratio(opening.ratio()),
      percent(added.share(added.error)),
      percent(app.ledger().total.share(added.error)),
    ]
    ui.label(cells[column], align: :right)
  })

  if selected != app.rank { app.go_to(selected) }
}
