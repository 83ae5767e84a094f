// How the screen is laid out, and what each key does.
import extra/term_ui as ui
import ./app { App }
import ./sky
import ./tree_pane
import ./widgets

// This runs again after every key or timer, so it changes the state only inside handlers.
pub fn show(edit app: App) {
  ui.row(height: :fill, gap: 1, () => {
    sky.show(app)
    ui.column(width: :fixed(widgets.pane_width), () => tree_pane.show(edit app))
  })

  ui.key_help()

  if ui.is_pressed(:char(' '), help: "step") or ui.is_pressed(:right) { app.forward() }
  if ui.is_pressed(:left, help: "back") or ui.is_pressed(:backspace) { app.back() }
  if ui.is_pressed(:char('q'), help: "quit") { ui.quit() }
}
