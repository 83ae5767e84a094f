// At every step, each cell of the map is compared with what the model puts there. The heavy square,
// the legend and clicks come after that. Where the map looks is tested in framing.tests.
import ./camera { Camera }
import ./gravity { Star, Stars }
import ./model { Area, Visit }
import ./samples
import ./scatter { Recipe }
import ./screens { Case, Cell, Parts, Screen, cases }
import ./vector { Vector }

// Two stars in the corners make each square's edges exact, so the model puts them in the same
// cells.
fn framed(case: Case) -> (Stars, Screen) {
  stars = case.stars() + samples.at([(-128.0, -128.0), (128.0, 128.0)])
  var screen = screens.showing(stars)
  _ = screen.press(case.keys())
  (stars, screen)
}

// A column and a row.
type Place = (Int, Int)

// On a screen of 80 by 24 the map has 36 columns and 19 rows, and its span covers 34 by 17.
fn place_of(point: Vector, camera: Camera) -> Place {
  column = 18.0 + 34.0 * (point.x - camera.middle().x) / camera.span
  row = 9.5 - 17.0 * (point.y - camera.middle().y) / camera.span
  (column.floor().to_int_clamped(), row.floor().to_int_clamped())
}

data Block { left: Int, top: Int, right: Int, bottom: Int, middle: Place }

fn block_of(area: Area, camera: Camera) -> Block {
  corner = Vector { x: area.side / 2.0, y: -area.side / 2.0 }
  (left, top) = place_of(area.middle.minus(corner), camera)
  (right, bottom) = place_of(area.middle.plus(corner), camera)
  Block { left, top, right, bottom, middle: place_of(area.middle, camera) }
}

fn Block.covers(self, place: Place) -> Bool {
  @left <= place.0 <= @right and @top <= place.1 <= @bottom
}

fn Block.encloses(self, place: Place) -> Bool {
  @left < place.0 < @right and @top < place.1 < @bottom
}

// A square that's all in one cell has no lines.
fn Block.has_edge_at(self, place: Place) -> Bool {
  @covers(place) and not @encloses(place) and (@left < @right or @top < @bottom)
}

fn Block.has_cross_at(self, place: Place) -> Bool {
  @covers(place) and (place.0 == @middle.0 or place.1 == @middle.1)
}

// What the map should show. Colors go by their names in the legend.
data Picture {
  camera: Camera,
  field: Block,
  marks: Map<Place, Char> = Map(),
  stars: Map<Place, Text> = Map(),
  divided: List<Block> = [],
  shaded: List<(Block, Color)> = [],
  heavy: Block? = none,
  // The cells of the heavy square's stars, if it has ten or fewer, and their color.
  members: Map<Place, Text> = Map(),
  // The cells that the line for d passes through, in order.
  line: List<Place> = [],
}

fn Picture.new(camera: Camera, visits: [Visit]) -> Picture {
  Picture { camera, field: block_of(visits[0].area, camera) }
}

fn Picture.color_stars(edit self, stars: Stars, visit: Visit, name: Str) {
  for id in visit.members { @stars[place_of(stars[id].position(), @camera)] = name }
}

fn Picture.divide(edit self, area: Area) {
  if 17.0 * area.side / @camera.span >= 3.0 { @divided.push(block_of(area, @camera)) }
}

fn Picture.take_steps(edit self, stars: Stars, taken: [Visit]) {
  for visit in taken {
    match visit.kind {
      :own | :opened => @divide(visit.area)
      :group => {
        @color_stars(stars, visit, "grouped")
        @shaded.push((block_of(visit.area, @camera), group_shade))
      }
      :alone => @color_stars(stars, visit, "alone")
      :itself => {}
    }
  }
}

fn Picture.point_out(edit self, stars: Stars, star: Vector, visit: Visit) {
  @heavy = block_of(visit.area, @camera)
  for id in visit.members {
    name = if visit.kind is :group { "grouped" } else { "to do" }
    if visit.members.size <= 10 { @members[place_of(stars[id].position(), @camera)] = name }
  }

  @marks[place_of(visit.center, @camera)] = '+'
  @line = List.filled_by(1001, at => {
    place_of(star.plus(visit.center.minus(star).times(F64(at) / 1000.0)), @camera)
  })

  @line.dedup()
}

fn color_named(parts: Parts, name: Str) -> Color {
  (before, some(_)) = parts.legend.text().cut_text(name) else panic("{name} isn't in the legend")
  parts.legend.cells[before.char_count()].style.color
}

fn Cell.is_dots(self) -> Bool { 0x2800 < Int(@glyph) <= 0x28ff }

fn Cell.is_heavy(self) -> Bool { "╹╺┗╻┃┏┣╸┛━┻┓┫┳╋".char_list().has(@glyph) }

fn is_beside(a: Place, b: Place) -> Bool { (a.0 - b.0).abs() <= 1 and (a.1 - b.1).abs() <= 1 }

fn Picture.expect_cell(self, parts: Parts, place: Place) {
  cell = parts.map[place.1].cells[place.0]
  is_on_heavy = @heavy is some(block) and block.has_edge_at(place)
  if is_on_heavy and not @marks.has(place) and @members.get(place) is some(name) {
    expect (place, cell.is_dots(), cell.style.color) == (place, true, color_named(parts, name))

    // The square can still be traced through its star.
    expect not [plot.sky, group_shade, worst_shade].has(cell.style.background)
    return
  }

  shade = @shaded.last_where(((block, _)) => block.encloses(place) or block.middle == place)
  expect (place, cell.style.background) == (place, shade.map(((_, color)) => color) else plot.sky)
  if @marks.get(place) is some(mark) {
    expect (place, cell.glyph) == (place, mark)
  } else if is_on_heavy {
    expect (place, cell.is_heavy()) == (place, true)
  } else if @stars.get(place) is some(name) {
    expect (place, cell.is_dots(), cell.style.color) == (place, true, color_named(parts, name))
  } else if cell.is_dots() {
    expect (place, cell.style.color, @line.has(place)) == (place, highlight, true)
  } else {
    is_ruled = @field.has_edge_at(place) or @divided.any(block => block.has_cross_at(place))
    glyphs = if is_ruled { "╵╶└╷│┌├╴┘─┴┐┤┬┼" } else { " " }
    expect (place, glyphs.char_list().has(cell.glyph)) == (place, true)
  }
}

fn Picture.expect_shown(self, parts: Parts) {
  expect parts.map.size == 19 and parts.map[0].cells.size == 36
  for row in 0..19 {
    for column in 0..36 { @expect_cell(parts, (column, row)) }
  }

  // The chosen star and the heavy square are never out of sight.
  sight = Block { left: 0, top: 0, right: 35, bottom: 18, middle: (18, 9) }
  expect @marks.any((place, mark) => mark == '@' and sight.covers(place))
  if @heavy is some(block) {
    expect sight.covers((block.left, block.top)) and sight.covers((block.right, block.bottom))
  }

  // The line is dotted, so it may miss a cell that it only grazes, but it has no longer gap.
  drawn = @line.filter(place => {
    cell = parts.map[place.1].cells[place.0]
    cell.is_dots() or cell.is_heavy() or @marks.has(place)
  })

  expect @line.all(place => drawn.any(other => is_beside(place, other)))
}

test "the tree's map has the squares of the levels so far, and the stars that they settle" {
  (stars, opened) = framed(each(cases))
  var screen = opened

  // At a threshold of 0, the walk meets every square.
  squares = model.visits(stars, 0, 0)
  for level in 0..screen.app.levels.size {
    parts = screen.look(if level == 0 { "1" } else { " " })
    var picture = Picture(screen.camera(), squares)
    for square in squares.filter(square => square.area.depth <= level) {
      if square.members.size == 1 {
        picture.color_stars(stars, square, "settled")
      } else if square.area.depth == level {
        picture.color_stars(stars, square, "sharing")
      } else {
        picture.divide(square.area)
      }
    }

    picture.marks[place_of(screen.app.walk().star().position(), picture.camera)] = '@'
    picture.expect_shown(parts)
  }
}

test "the walk's map has just the steps taken, and a line to this one's center of mass" {
  set_time_limit(120s)
  case = each(cases)
  (stars, opened) = framed(case)
  var screen = opened
  star = stars[case.chosen].position()
  visits = model.visits(stars, case.chosen, case.twentieths)
  for at, visit in visits {
    parts = screen.look(if at == 0 { "2" } else { " " })
    var picture = Picture(screen.camera(), visits)
    picture.color_stars(stars, visits[0], "to do")
    picture.take_steps(stars, visits[..=at])
    picture.point_out(stars, star, visit)
    picture.marks[place_of(star, picture.camera)] = '@'
    picture.expect_shown(parts)
  }
}

test "the threshold's map numbers the five worst groups, and points out the selected one" {
  set_time_limit(120s)
  case = each(cases)
  (stars, opened) = framed(case)
  var screen = opened
  star = stars[case.chosen].position()
  visits = model.visits(stars, case.chosen, case.twentieths)
  worst = model.worst(visits)
  for selected, group in worst {
    parts = screen.look(if selected == 0 { "3" } else { " " })
    var picture = Picture(screen.camera(), visits)
    picture.take_steps(stars, visits)
    picture.point_out(stars, star, group)
    for rank, ranked in reverse worst.first_items(5) {
      picture.shaded.push((block_of(ranked.area, picture.camera), worst_shade))
      picture.marks[place_of(ranked.center, picture.camera)] = "12345".char_list()[rank]
    }

    picture.marks[place_of(star, picture.camera)] = '@'
    picture.expect_shown(parts)
  }
}

test "the survey's map has the whole field, the stars over the budget and the selected one" {
  set_time_limit(120s)
  case = each(cases)
  (stars, opened) = framed(case)
  var screen = opened
  surveyed = model.survey(stars, case.twentieths)
  camera = Camera { anchor: vector.zero, shift: vector.zero, span: 256.0, zoom: 0 }
  _ = screen.press_and_wait("4")
  for selected, (keys, budget) in [("", 0.01), (" b", 0.001), (" b", 0.1)] {
    parts = screen.look(keys)
    var marks = Map<Place, (Char, Text)>()
    for over in surveyed.filter(each => each.error > budget) {
      marks[place_of(stars[over.star].position(), camera)] = ('*', "* over budget")
    }

    (across, down) = place_of(stars[surveyed[selected].star].position(), camera)
    marks[(across - 1, down)] = ('[', "[ ] selected")
    marks[(across + 1, down)] = (']', "[ ] selected")
    marks[place_of(stars[case.chosen].position(), camera)] = ('@', "@ star")
    dotted = Set.of(stars.map(star => place_of(star.position(), camera)))
    for row, line in parts.map {
      for column, cell in line.cells {
        if marks.get((column, row)) is some((glyph, name)) {
          expect (cell.glyph, cell.style.color) == (glyph, color_named(parts, name))
        } else {
          expect not cell.style.bold and cell.is_dots() == dotted.has((column, row))
        }
      }
    }
  }
}

test "a square that's being tested is pointed out" {
  map = screens.map_of(screens.generated(screens.clumps).press("2   "))
  expect map.contains("┏") and map.contains("┛") and map.contains("+")
}

test "a group's stars show on the heavy square's sides and corners" {
  // The square runs from column 18 to 35, and from row 1 to 9.
  (file, places) =
    each(("0 0 2\n8 5 1\n5 8 3", [(35, 7), (22, 1)]), ("0 0\n4 4\n8 8", [(18, 9), (35, 1)]))

  parts = screens.loaded(file).look("2 ")
  expect parts.pane[1].words().starts_with("2 stars")
  expect parts.map[1].cells[18].glyph == '┏' and parts.map[9].cells[35].glyph == '┛'
  for (column, row) in places { expect parts.map[row].cells[column].is_dots() }
}

test "steps 6 and 27 of the opening scatter show their groups' stars" {
  (step, count) = each((6, 2), (27, 6))
  var screen = screens.generated(screens.clumps)
  parts = screen.look("2{" ".repeat(step - 1)}")
  members = screen.app.walk().steps[step - 1].node.members
  expect members.size == count
  for id in members {
    (column, row) = place_of(screen.app.tree().stars[id].position(), screen.camera())
    cell = parts.map[row].cells[column]
    expect cell.glyph == '+'
      or (cell.is_dots() and cell.style.color == color_named(parts, "grouped"))
  }
}

// The square's own stars are the only ones that may break its lines, and only if they're few.
fn expect_heavy_square(take screen: Screen, step: Size) {
  (node, stars) = (screen.app.walk().steps[step].node, screen.app.tree().stars)
  (map, camera) = (screen.look("").map, screen.camera())
  shown = if node.members.size <= 10 { node.members } else { List<Size>() }
  places = shown.map(id => place_of(stars[id].position(), camera))
  block =
    block_of(Area { middle: node.square.middle(), side: node.square.side(), depth: 0 }, camera)
  for row, line in map {
    for column, cell in line.cells {
      if "@+12345".char_list().has(cell.glyph) { continue }
      if places.has((column, row)) {
        expect cell.is_dots() and cell.style.color != highlight
      } else {
        expect cell.is_heavy() == block.has_edge_at((column, row))
      }
    }
  }
}

type SomeStars = List<samples.GridStar> where 1 <= it.size <= 14

test "a heavy square shows each of ten stars or fewer, and keeps the rest of its lines" (
  grid: SomeStars,
) {
  set_time_limit(120s)
  var screen = screens.showing(samples.from_grid(grid) + samples.at([(-8.0, -8.0), (8.0, 8.0)]))
  _ = screen.press("2{each("", "++++++++++")}")
  for step in 0..screen.app.walk().steps.size {
    screen.app.go_to(step)
    expect_heavy_square(screen, step)
  }

  _ = screen.press("3")
  for rank, step in copy screen.app.ledger().worst {
    screen.app.go_to(rank)
    expect_heavy_square(screen, step)
  }
}

test "ten stars show on a heavy square's side, and eleven don't" {
  count = each(10, 11)
  line = List.filled_by(count - 1, at => "{at} 0").join("\n")
  var screen = screens.loaded("16 16\n{line}")
  expect screen.look("2").map[18].cells.count(cell => cell.is_dots())
    == if count == 10 { 9 } else { 0 }
}

test "among dense stars, a heavy square is broken only by its own few" {
  set_time_limit(120s)
  crowd = scatter.generate(Recipe { shape: :even, count: 100_000, seed: 1 })
  var screen = screens.showing(crowd + samples.at([(-128.0, -128.0), (128.0, 128.0)]))
  _ = screen.press("2")
  few = screen.app.walk().steps.find_where(step => 5 <= step.node.members.size <= 10)
  for step in [3, few else panic("the squares near the star are small")] {
    screen.app.go_to(step)
    expect_heavy_square(screen, step)
  }
}

test "the selected star is marked even if it's the chosen one, but not once it's out of sight" {
  var screen = screens.surveyed("1 1\n2 0\n0 0\n0 2")
  expect screen.press("-".repeat(10)).contains("[@]")
  expect screen.look(" zzz").map
    .all(row => not row.text().contains("[") and not row.text().contains("]"))
}

test "no two things in a legend share a color, with each other or with the line for d" {
  (key, names) = each(
    ("1", "star,sharing,settled"),
    ("2", "star,to do,alone,grouped"),
    ("3", "star,alone,grouped,worst"),
    ("4", "star,over budget"),
  )

  parts = screens.generated(screens.clumps).look(key)
  colors = names.split(',').map(name => color_named(parts, name)) + [highlight, plot.sky]
  expect colors.all(color => colors.count(other => other == color) == 1)
  expect group_shade != worst_shade and not [group_shade, worst_shade].has(plot.sky)
}

test "opening a square whose stars are at one place doesn't divide it" {
  opening = screens.loaded("0 0\n8 8\n8 8").look("2----- ")
  expect opening.pane[3].words() == "Open it: too wide for its distance."

  inside =
    opening.map.filter_map(row => row.text().split_text("┃").get(1).map(part => "{part}")).join("")
  expect not inside.is_empty() and not inside.contains("─") and not inside.contains("│")
}

test "a click chooses the star under it" {
  var screen = screens.generated(Recipe { ..screens.clumps, count: 12 })
  for row, line in screen.press("#{each(2..=12)}\r").lines()[..21] {
    if row > 1 and line.char_list().find('@') is some(column) {
      wanted = screen.app.walk().star().position()
      _ = screen.press("#1\r\x1b[<0;{column + 1};{row + 1}M\x1b[<0;{column + 1};{row + 1}m")
      cell_height = screen.camera().span / 17.0
      expect screen.app.walk().star().position().distance_to(wanted) < cell_height
      return
    }
  }

  panic("the chosen star isn't on the map")
}

test "a click chooses the star in its cell, though one next door is nearer to the cell's middle" {
  // A cell is 1 wide and 2 tall. Star 3 is in a corner of its own, and star 4 is just east of it.
  var screen = screens.loaded("-17 -17\n17 17\n0.1 0.9\n1.1 0")
  expect screen.press("\x1b[<0;20;12M\x1b[<0;20;12m").contains("#3  θ")
}

fn expect_click_at(take screen: Screen, place: Place) {
  (camera, stars) = (screen.camera(), screen.app.tree().stars)
  in_cell = stars.filter(star => place_of(star.position(), camera) == place)
  candidates = if in_cell.is_empty() { stars } else { in_cell }
  middle = Vector {
    x: camera.middle().x + (F64(place.0) + 0.5 - 18.0) * camera.span / 34.0,
    y: camera.middle().y - (F64(place.1) + 0.5 - 9.5) * camera.span / 17.0,
  }

  // The terminal counts from 1, and the header and the map's border come first.
  at = "{place.0 + 2};{place.1 + 3}"
  _ = screen.press("\x1b[<0;{at}M\x1b[<0;{at}m")
  chosen = screen.app.walk().star()
  expect candidates.has(chosen)
  expect candidates.all(star => {
    middle.distance_to(star.position()) > middle.distance_to(chosen.position()) - 1e-9
  })
}

test "a click chooses the nearest star in its cell, or the nearest of all if it has none" (
  seed: Int,
) {
  set_time_limit(120s)

  // The stars crowd the middle of the map, so that most cells there have a star next door.
  crowd = scatter.generate(Recipe { shape: :even, count: 12, seed })
    .map(star => Star { ..star, x: star.x / 8.0, y: star.y / 8.0 })
  var screen = screens.showing(crowd + samples.at([(-128.0, -128.0), (128.0, 128.0)]))
  _ = screen.press(each("", "z"))
  for column in 16..20 {
    for row in 8..11 { expect_click_at(screen, (column, row)) }
  }
}
