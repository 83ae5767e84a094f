// Which part of the plane the map shows.
import ./square { Square }
import ./vector { Vector }

// Each step of zoom halves the span, as each level of the tree halves a square. The middle of the
// view is `shift` from `anchor`. They're kept apart, since in a close view no F64 may be there.
pub data Camera { anchor: Vector, shift: Vector, span: F64, zoom: Size }

// Centers on `target` as nearly as it can without looking outside `field`.
pub fn Camera.on(target: Vector, field: Square, zoom: Size) -> Camera {
  span = field.side().ldexp(-zoom)
  (x, across) = aim(target.x, field.left, field.right, span)
  (y, up) = aim(target.y, field.bottom, field.top, span)
  Camera { anchor: Vector { x, y }, shift: Vector { x: across, y: up }, span, zoom }
}

// Returns the anchor and the shift along one axis.
fn aim(target: F64, low: F64, high: F64, span: F64) -> (F64, F64) {
  if high - low <= span { return (low, (high - low) / 2.0) }
  if target - low < span / 2.0 { return (low, span / 2.0) }
  if high - target < span / 2.0 { return (high, -span / 2.0) }
  (target, 0.0)
}

// Returns where `point` is, from the middle of the view.
pub fn Camera.offset_of(self, point: Vector) -> Vector { point.minus(@anchor).minus(@shift) }

pub fn Camera.middle(self) -> Vector { @anchor.plus(@shift) }

// Returns the closest view of `target`, up to `max_zoom`, that also has all of `square` in it.
pub fn Camera.framing(target: Vector, square: Square, field: Square, max_zoom: Size) -> Camera {
  for zoom in reverse 1..=max_zoom {
    camera = Camera.on(target, field, zoom)
    if camera.shows(square) { return camera }
  }

  Camera.on(target, field, 0)
}

fn Camera.shows(self, square: Square) -> Bool {
  // The slack is for an edge that's shared with the field's, but for rounding.
  reach = @span * 0.501
  low = @offset_of(Vector { x: square.left, y: square.bottom })
  high = @offset_of(Vector { x: square.right, y: square.top })
  -low.x <= reach and high.x <= reach and -low.y <= reach and high.y <= reach
}

test "the camera stays inside the field, and backs off to take in a square" {
  field = Square { left: 0.0, right: 16.0, bottom: 0.0, top: 16.0 }
  corner = Vector { x: 1.0, y: 15.0 }
  whole = Camera.on(corner, field, 0)
  expect (whole.middle(), whole.span, whole.zoom) == (field.middle(), 16.0, 0)
  expect Camera.on(corner, field, 2).middle() == Vector { x: 2.0, y: 14.0 }
  expect Camera.framing(corner, field.quarter(:northwest, field.middle()), field, 5).zoom == 1
  expect Camera.framing(corner, field.quarter(:southeast, field.middle()), field, 5).zoom == 0
}
