// Where the map looks. It follows the steps, unless the student has fixed its zoom.
import ./app { App }
import ./camera { Camera }

// How many levels of squares the map can show at once.
const levels_in_view = 3

// The chosen star is always in view.
pub fn camera_of(app: App) -> Camera {
  if app.zooms.get(app.stage) is some(zoom) { return on_star(app, zoom) }

  match app.stage {
    :dividing => {
      // Once the chosen star is settled, the divisions are all elsewhere.
      is_settled = app.level > app.walk().own_depth()
      on_star(app, if is_settled { 0 } else { max(app.level - levels_in_view, 0) })
    }
    :walking => on_step(app, app.step(), levels_in_view - 1)
    :comparing => if app.ranked_step() is some(step) {
      on_step(app, step, levels_in_view)
    } else {
      on_star(app, 0)
    }
    :surveying => on_star(app, 0)
  }
}

fn on_star(app: App, zoom: Size) -> Camera {
  Camera.on(app.walk().star().position(), app.tree().root.square, zoom)
}

// Takes in the step's square, and at least `context` levels around it.
fn on_step(app: App, step: Size, context: Size) -> Camera {
  node = app.walk().steps[step].node
  max_zoom = max(node.depth - context, 0)
  Camera.framing(app.walk().star().position(), node.square, app.tree().root.square, max_zoom)
}

pub fn is_fixed(app: App) -> Bool { app.zooms.get(app.stage) is not none }

// Stops at the whole field, and just past the smallest square.
pub fn zoom_by(edit app: App, change: i8) {
  zoom = (camera_of(app).zoom + change).clamp(0, app.levels.size)
  app.zooms.set(app.stage, zoom)
}

pub fn follow(edit app: App) { app.zooms.set(app.stage, none) }
