// Beside the map while thresholds are compared: work and error for each, and the worst groups.
import extra/term_ui as ui
import ./app { App }
import ./chart { Bar, error_height }
import ./ledger { Tally }
import ./numbers { percent }
import ./widgets { heading, number_column }

const chart_rows = 3

pub fn show(edit app: App) {
  total = app.ledger().total
  sweep = app.study.sweep
  current = app.walk().threshold.twentieths
  heading("Work: {total.pulls().with_noun("pull", "pulls")}, not {total.stars.with_commas()}")
  chart.show(
    sweep.map(each => Bar { height: 1.0 - each.saved(), color: :green }),
    current,
    chart_rows,
  )
  heading("Error: {percent(total.error_share())} of the net (log scale)")
  error_chart(sweep, current)
  chart.axis(current)
  ui.label(
    "{total.groups.with_noun("group", "groups")} + {total.singles.with_commas()} alone, "
      + "{total.tests.with_noun("test", "tests")}"
  )
  heading("Worst groups, by the error they add")
  if total.groups == 0 {
    can_gain_groups = sweep[current + 1..].any(higher => higher.groups > 0)
    advice = if can_gain_groups { " Press + to raise θ." } else { "" }
    ui.text("There are no groups, so the force is exact.{advice}")
  } else {
    worst_list(edit app)
  }
}

fn error_chart(sweep: [Tally], current: Size) {
  // Each threshold rounds the net force its own way. Going by one gives all the bars or none.
  shares = sweep.filter_map(each => sweep[current].share(each.error))
  if shares.is_empty() {
    ui.column(height: :fixed(chart_rows), () => {
      ui.text("The net force is zero, so the error can't be charted as a share of it.")
    })
  } else {
    chart.show(
      shares.map(share => Bar { height: error_height(share), color: :red }),
      current,
      chart_rows,
    )
  }
}

fn worst_list(edit app: App) {
  columns = [
    ui.TableColumn { title: "", align: :right },
    number_column("stars", 7),
    number_column("s/d", 6),
    number_column("of pull", 10),
    number_column("of net", 8),
  ]

  selected = ui.table_list("worst", columns, app.ledger().worst.size, app.rank, (row, column) => {
    at = app.ledger().worst[row]
    :group(opening) = app.walk().steps[at].decision else panic("only groups are ranked")
    added = app.ledger().entries[at].added
    cells = [
      "{row + 1}",
      "{added.stars}",
      numbers.ratio(opening.ratio()),
      percent(added.error_share()),
      percent(app.ledger().total.share(added.error)),
    ]
    ui.label(cells[column], align: :right)
  })

  if selected != app.rank { app.go_to(selected) }
}
