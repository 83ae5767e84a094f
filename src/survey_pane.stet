// Beside the map while the stars are surveyed: how far that has come, and then what it found.
import extra/term_ui as ui
import ./app { App }
import ./findings { Findings }
import ./numbers { percent, saving }
import ./survey { Survey }
import ./widgets { heading }

pub fn show(edit app: App) {
  heading(title(app.survey))
  if app.findings() is some(found) { figures(found) } else { progress(app.survey) }
}

fn title(survey: Survey) -> Text {
  count = survey.tree.stars.size
  if survey.size() == count { return "Survey of {count.with_noun("star", "stars")}" }
  "A sample of {survey.size().with_commas()} of {count.with_commas()} stars"
}

fn progress(survey: Survey) {
  ui.text("Surveying: {survey.done().with_commas()} of {survey.size().with_commas()} done")
  ui.progress_bar(survey.done(), survey.size())
}

// These lines wrap, so that no number is cut however many stars there are.
fn figures(found: Findings) {
  ui.text("Work: {found.pulls.with_noun("pull", "pulls")}, not {found.direct_pulls.with_commas()}")
  ui.text("That saves {saving(found.saved())}")
  ui.text("Error: median {percent(found.percentile(50))}, worst {percent(found.percentile(100))}")
  ui.text("99th percentile: {percent(found.percentile(99))}")
  if found.without_force > 0 {
    ui.text("{found.without_force.with_noun("star has", "stars have")} no net force")
  }
}
