// Beside the map while the stars are surveyed: how far that has come, and then what it found.
import extra/term_ui as ui
import extra/tui { Color, Run, Style }
import ./app { App }
import ./chart { Bar, error_height }
import ./findings { Budget, Findings }
import ./numbers { percent, saving }
import ./survey { Survey }
import ./walk { Threshold, max_twentieths }
import ./widgets { heading, muted, number_column }

// Each row is a power of ten.
const chart_rows = 5
const over_color: Color = :red

pub fn show(edit app: App) {
  heading(title(app.survey))
  found = app.findings() else return progress(app.survey, app.budget)
  figures(found, app.budget)
  advice = app.advice() else return ui.text("So there's no chart or advice.")
  ui.text("Advice: θ = {advice.threshold}, which saves {saving(advice.saved)}", style: Style {
    bold: true,
  })

  percentile_chart(app.survey, app.walk().threshold.twentieths, app.budget)
  selected = star_list(found, app.survey_row, app.budget)
  if selected != app.survey_row { app.go_to(selected) }
}

fn title(survey: Survey) -> Text {
  count = survey.tree.stars.size
  if survey.size() == count { return "Survey of {count.with_noun("star", "stars")}" }
  "A sample of {survey.size().with_commas()} of {count.with_commas()} stars"
}

fn progress(survey: Survey, budget: Budget) {
  ui.text("Surveying: {survey.done().with_commas()} of {survey.size().with_commas()} done")
  ui.progress_bar(survey.done(), survey.size())
  ui.text("The budget is {budget.title}")
}

// These lines wrap, so that no number is cut however many stars there are.
fn figures(found: Findings, budget: Budget) {
  ui.text("Work: {found.pulls.with_noun("pull", "pulls")}, not {found.direct_pulls.with_commas()}")
  ui.text("That saves {saving(found.saved())}")
  ui.text("Error: median {percent(found.percentile(50))}, worst {percent(found.percentile(100))}")
  ui.text("99th percentile: {percent(found.percentile(99))}")
  over = found.count_over(budget).with_noun("star is", "stars are")
  ui.text("{over} over the budget of {budget.title}")
  if found.without_force > 0 {
    ui.text("{found.without_force.with_noun("star has", "stars have")} no net force")
  }
}

fn percentile_chart(survey: Survey, current: Size, budget: Budget) {
  heading("99th percentile for each θ")
  key = Run { text: "{chart.hatching} over budget", style: Style { color: over_color } }
  ui.styled_text([Run { text: "Log scale, 0.001% to 100%   ", style: muted }, key], wraps: false)
  bars = List.filled_by(max_twentieths + 1, twentieths => {
    found = survey.findings_at(Threshold { twentieths }) else panic("the survey is whole")
    is_over = not found.meets(budget)
    Bar {
      height: if found.percentile(99) is some(error) { error_height(error) } else { 0.0 },
      color: if is_over { over_color } else { :green },
      is_hatched: is_over,
    }
  })

  chart.show(bars, current, chart_rows)
  chart.axis(current)
}

// Returns the row that's selected now.
fn star_list(found: Findings, selected: Size, budget: Budget) -> Size {
  columns = [
    ui.TableColumn { title: "star", align: :right },
    number_column("error", 12),
    number_column("pulls", 14),
  ]

  ui.table_list("stars", columns, found.list.size, selected, (row, column) => {
    listing = found.list[row]
    cells = ["{listing.star + 1}", percent(listing.error), listing.pulls.with_commas()]
    color: Color = if budget.is_exceeded_by(listing.error) { over_color } else { :usual }
    ui.label(cells[column], style: Style { color }, align: :right)
  })
}
