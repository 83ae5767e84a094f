import ./gravity { Coordinate, Star, Stars }
import ./scatter { Recipe }
import ./screens { clumps, end_key, generated, left_key, loaded, map_of, showing }

test "the map follows the walk, and never loses the chosen star" {
  var screen = generated(Recipe { ..clumps, shape: each(scatter.Shape.all) }), deepest = 0
  var text = screen.press("2")
  for _ in screen.app.walk().steps {
    expect map_of(text).contains("@")
    deepest = max(deepest, screen.camera().zoom)
    text = screen.press(" ")
  }

  expect deepest > 0
}

test "a zoom that's set by hand stays until it's cleared" {
  var screen = generated(clumps)
  following = screen.press("2")
  expect screen.press("zzzx ").contains("×4 fixed")
  expect screen.press("c{left_key}") == following
}

test "the zoom is given as a power past ×1024, and stops just past the tree's last level" {
  var screen = loaded("0 0\n1 0\n4096 0")
  following = screen.press("")
  expect following.contains("Level 0 of 12") and not following.contains("fixed")
  expect screen.press("z".repeat(10)).contains(" ×1024 fixed · 3 stars")
  expect screen.press("z").contains(" ×2^11 fixed · 3 stars")
  closest = screen.press("zz")
  expect closest.contains(" ×2^13 fixed · 3 stars") and screen.press("zz") == closest
  expect screen.press("c") == following
  expect screen.press("x").contains(" ×1 fixed · 3 stars")
}

test "the survey's map starts on the whole field, and leaves the other stages' zoom alone" {
  var screen = generated(clumps)
  zoomed = screen.press("2zz")
  whole = screen.press_and_wait("4")
  expect screen.camera().zoom == 0 and not whole.contains("fixed")
  expect screen.press("z4").contains("×2 fixed") and screen.press("c") == whole
  expect screen.press("z2") == zoomed and screen.press("4") == whole
}

test "a lone place is on the map, however far out it is" {
  text = loaded(each("3e20 -1e20", "0 1e50\n0 1e50", "1e50 1e50\n1e50 1e50")).press(each("1", "2"))
  expect map_of(text).contains("@") and not text.contains("s=0,")
}

test "the chosen star is on the map, though no float lies between it and the other" {
  expect map_of(loaded("0.9999999999999999 0\n1 0").press("")).contains("@")
}

// Returns the coordinate that's `count` floats nearer to 1.
fn floats_from(start: Coordinate, count: Size) -> Coordinate {
  var moved = start
  if start != 0.0 {
    for _ in 0..count { moved = Coordinate.of(moved.nextafter(1.0)) else moved }
  }

  moved
}

type FewFloats = Int where 0 <= it <= 5

test "the chosen star is on the map at every stage and zoom, however close the next one is" (
  star: Star,
  across: FewFloats,
  up: FewFloats,
  far: Star?,
) {
  set_time_limit(120s)
  var stars: Stars = [
    star,
    Star { ..star, x: floats_from(star.x, across), y: floats_from(star.y, up) },
  ]
  if far is some(other) { stars.push(other) }
  var screen = showing(stars)
  _ = screen.press(each("", "n"))
  for keys in ["1", end_key, "2", " ", end_key, "4", "z", "3", "z", "z", "z"] {
    expect map_of(screen.press_and_wait(keys)).contains("@")
  }

  // Then come the closest zooms that can be set by hand.
  for _ in screen.app.levels { zoom_by(edit screen.app, 1) }
  for keys in ["", "x", "x"] { expect map_of(screen.press(keys)).contains("@") }
}
