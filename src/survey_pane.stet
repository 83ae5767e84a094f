// Beside the map while the stars are surveyed: how far that has come, and then what it found.
import extra/term_ui as ui
import extra/tui { Style }
import ./app { App }
import ./findings { Budget, Findings }
import ./numbers { percent, saving }
import ./survey { Survey }
import ./widgets { heading }

pub fn show(edit app: App) {
  heading(title(app.survey))
  found = app.findings() else return progress(app.survey, app.budget)
  figures(found, app.budget)
  (advised, saved) = app.advice() else return ui.text("So there's no chart or advice.")
  ui.text("Advice: θ = {advised}, which saves {saving(saved)}", style: Style { bold: true })
}

fn title(survey: Survey) -> Text {
  count = survey.tree.stars.size
  if survey.size() == count { return "Survey of {count.with_noun("star", "stars")}" }
  "A sample of {survey.size().with_commas()} of {count.with_commas()} stars"
}

fn progress(survey: Survey, budget: Budget) {
  ui.text("Surveying: {survey.done().with_commas()} of {survey.size().with_commas()} done")
  ui.progress_bar(survey.done(), survey.size())
  ui.text("The budget is {budget.title}")
}

// These lines wrap, so that no number is cut however many stars there are.
fn figures(found: Findings, budget: Budget) {
  ui.text("Work: {found.pulls.with_noun("pull", "pulls")}, not {found.direct_pulls.with_commas()}")
  ui.text("That saves {saving(found.saved())}")
  ui.text("Error: median {percent(found.percentile(50))}, worst {percent(found.percentile(100))}")
  ui.text("99th percentile: {percent(found.percentile(99))}")
  over = found.count_over(budget).with_noun("star is", "stars are")
  ui.text("{over} over the budget of {budget.title}")
  if found.without_force > 0 {
    ui.text("{found.without_force.with_noun("star has", "stars have")} no net force")
  }
}
