// How the screen is laid out, and what each key does.
import extra/term_ui as ui
import extra/tui { Run, Style }
import ./app { App }
import ./framing
import ./help
import ./ledger { Tally }
import ./numbers
import ./picking
import ./sky
import ./stage { Stage }
import ./survey_pane
import ./threshold_pane
import ./tree_pane
import ./walk_pane
import ./widgets

const play_interval = 600ms

// This is only a gap between batches, in which keys are read.
const survey_interval = 1ms

// This runs again after every key or timer, so it changes the state only inside handlers.
pub fn show(edit app: App) {
  header(app)
  ui.row(height: :fill, gap: 1, () => {
    sky.show(edit app)
    ui.column(width: :fixed(widgets.pane_width), () => match app.stage {
      :dividing => tree_pane.show(edit app)
      :walking => walk_pane.show(edit app)
      :comparing => threshold_pane.show(edit app)
      :surveying => survey_pane.show(edit app)
    })
  })

  help.hints(app)
  handle_keys(edit app)
  if app.is_playing and ui.every("play", play_interval) { app.play_one_step() }
  if app.is_surveying() and ui.every("survey", survey_interval) { app.survey_one_batch() }
  match app.dialog {
    :closed => {}
    :help => help.dialog(edit app)
    :star_number(typed) => star_dialog(edit app, typed)
  }
}

// The list in each pane takes Up, Down, Home, End and the page keys.
fn handle_keys(edit app: App) {
  if ui.is_pressed(:char(' ')) or ui.is_pressed(:right) { app.forward() }
  if ui.is_pressed(:left) or ui.is_pressed(:backspace) { app.back() }
  if app.stage is :walking { handle_keys_on_last_step(edit app) }
  if ui.is_pressed(:char('p')) { app.play_or_pause() }
  for stage in Stage.all {
    if ui.is_pressed(:char(key_of(stage))) { app.open(stage) }
  }

  if ui.is_pressed(:char('+')) or ui.is_pressed(:char('=')) { app.shift_threshold(1) }
  if ui.is_pressed(:char('-')) { app.shift_threshold(-1) }
  if app.stage is :comparing and ui.is_pressed(:enter) { app.walk_to_ranked_step() }
  if app.stage is :surveying {
    if ui.is_pressed(:char('b')) { app.next_budget() }
    if ui.is_pressed(:char('t')) { app.take_advice() }
    if ui.is_pressed(:enter) { app.compare_selected_star() }
  }

  if ui.is_pressed(:char('w')) { app.choose_neighbor(:north) }
  if ui.is_pressed(:char('a')) { app.choose_neighbor(:west) }
  if ui.is_pressed(:char('s')) { app.choose_neighbor(:south) }
  if ui.is_pressed(:char('d')) { app.choose_neighbor(:east) }
  if ui.is_pressed(:char('n')) { app.choose_next() }
  if ui.is_pressed(:char('#')) { app.dialog = :star_number("") }
  if ui.is_pressed(:char('g')) { app.change_stars(:next_shape) }
  if ui.is_pressed(:char('r')) { app.change_stars(:next_seed) }
  if ui.is_pressed(:char(']')) { app.change_stars(:more) }
  if ui.is_pressed(:char('[')) { app.change_stars(:fewer) }
  if ui.is_pressed(:char('z')) { framing.zoom_by(edit app, 1) }
  if ui.is_pressed(:char('x')) { framing.zoom_by(edit app, -1) }
  if ui.is_pressed(:char('c')) { framing.follow(edit app) }
  if ui.is_pressed(:char('?')) { app.dialog = :help }
  if ui.is_pressed(:char('q')) { ui.quit() }
}

// On its last row the list takes these keys and reports nothing, but they still finish the walk.
fn handle_keys_on_last_step(edit app: App) {
  ui.intercept_keys(event => {
    is_forward = event is :key(:down | :page_down | :end, :plain)
    if is_forward and app.is_at_last_position() and app.dialog is :closed { app.forward() }
    false
  })
}

fn star_dialog(edit app: App, typed: Str) {
  count = app.tree().stars.size
  ui.dialog("star", "Choose a star", () => {
    var text: Text = typed
    is_entered = ui.text_input("number", edit text)
    if text != typed { app.dialog = :star_number(text) }
    found = picking.by_number(text, count)
    style = if found is none and not text.is_empty() { ui.theme().error } else { widgets.muted }
    ui.label("Type a number from 1 to {count}, or press Esc.", style: style)
    if is_entered and found is some(id) {
      app.choose(id)
      app.dialog = :closed
    }

    if ui.is_pressed(:escape) { app.dialog = :closed }
  })
}

fn key_of(stage: Stage) -> Char { Char('1' + u8(Int(stage))) }

fn header(app: App) {
  status = "#{app.walk().chosen + 1}  θ = {app.walk().threshold}  {outcome(app.ledger().total)}"
  ui.with_size(height: :fixed(1), (columns, _) => ui.row(() => {
    whole = tabs(app.stage, stage => stage.title)
    has_room = whole.sum(tab => tab.text.char_count()) + status.char_count() <= columns
    ui.styled_text(
      if has_room { whole } else { tabs(app.stage, stage => stage.short_title) },
      wraps: false,
    )
    ui.spacer()
    ui.label(status)
  }))
}

fn tabs(current: Stage, title_of: fn(Stage) -> Text) -> List<Run> {
  Stage.all.map(stage => Run {
    text: " {key_of(stage)} {title_of(stage)} ",
    style: Style { reverse: stage == current, bold: stage == current },
  })
}

fn outcome(total: Tally) -> Text {
  "saved {numbers.saving(total.saved())}  error {numbers.percent(total.error_share())}"
}
