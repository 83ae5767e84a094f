// The same stars get the same walks with any origin and in any units. Each file is compared with
// one in small whole numbers, which floats hold exactly.
import ./ledger { Ledger }
import ./samples { GridStar }
import ./screens { end_key }
import ./tree { Tree }
import ./walk { Threshold, Walk }

type Digits = Int where 1 <= it <= 999
type Power = Int where -30 <= it <= 30

// An offset is under 1e14, which leaves every coordinate within 15 digits.
data Offset { digits: i16, zeros: Zeros }
type Zeros = Int where 0 <= it <= 9

// An origin and units. A whole number n is written as (offset + n × unit) × 10^power.
data CoordinateSystem { x: Offset, y: Offset, unit: Digits, power: Power }

const no_offset = Offset { digits: 0, zeros: 0 }
const plain = CoordinateSystem { x: no_offset, y: no_offset, unit: 1, power: 0 }

fn CoordinateSystem.write(self, offset: Offset, n: Int) -> Text {
  "{Int(offset.digits) * 10.pow(offset.zeros) + n * @unit}e{@power}"
}

data Place { x: Int, y: Int, mass: Int = 1 }

fn CoordinateSystem.load(self, places: [Place]) -> Frozen<Tree> {
  lines = places.map(place => { "{@write(@x, place.x)} {@write(@y, place.y)} {place.mass}" })

  screens.loaded(lines.join("\n")).app.walk().tree
}

// Returns each step's stars and decision, and whether its error and the whole error are "n/a".
fn outline(tree: Frozen<Tree>, chosen: Size, threshold: Threshold) -> List<Text> {
  ledger = Ledger.new(Walk.new(tree, chosen, threshold))
  var lines: List<Text> = ["{ledger.total.error_share() is none}"]
  for at, step in ledger.walk.steps {
    shortcut = ledger.untaken_shortcut(at) else ledger.entries[at].added
    is_group = step.decision is :group(_)
    lines.push("{step.node.members} {is_group} {shortcut.error_share() is none}")
  }

  lines
}

fn expect_same_walks(places: [Place], coordinates: CoordinateSystem, threshold: Threshold) {
  (written, whole) = (coordinates.load(places), plain.load(places))
  for chosen in 0..places.size {
    expect outline(written, chosen, threshold) == outline(whole, chosen, threshold)
  }
}

fn place_of(star: GridStar) -> Place {
  Place { x: star.x, y: star.y, mass: 1 + star.extra_mass % 3 }
}

test "stars that tie, coincide and lie on lines have the same walks in any coordinates" (
  grid: samples.GridStars,
  coordinates: CoordinateSystem,
  threshold: Threshold,
) {
  expect_same_walks(grid.map(star => place_of(star)), coordinates, threshold)
}

type UpToSixGridStars = List<GridStar> where 1 <= it.size <= 6

test "a star between mirrored ones has no net force in any coordinates" (
  half: UpToSixGridStars,
  coordinates: CoordinateSystem,
  threshold: Threshold,
) {
  one_side = half.map(star => place_of(star))
  other_side = one_side.map(place => Place { ..place, x: -place.x, y: -place.y })
  places = [Place { x: 0, y: 0 }] + one_side + other_side
  total = Ledger.new(Walk.new(coordinates.load(places), 0, threshold)).total
  expect total.error_share() is none
  expect_same_walks(places, coordinates, threshold)
}

fn squares_of(tree: Tree) -> List<Text> {
  var squares = List<Text>()
  tree.root.each_down_to(Size.largest(), node => squares.push("{node.depth} {node.members}"))
  squares
}

test "a star on a line goes east and north at every level down to 30, in any coordinates" (
  coordinates: CoordinateSystem,
  x: u32,
  y: u32,
) {
  // Each star of the block is on the lines of the smallest squares, or of some larger ones.
  side = 1 << 30
  (left, bottom) = (Int(x) % (side - 2), Int(y) % (side - 2))
  block = List.filled_by(9, at => Place { x: left + at % 3, y: bottom + at / 3 })
  places = block + [Place { x: 0, y: 0 }, Place { x: side, y: side }]
  expect squares_of(coordinates.load(places).value) == squares_of(plain.load(places).value)
}

test "stars that are far out along one axis have the tree and the map that they have at 0" {
  var far = screens.loaded("1e20 0\n1e20 1\n1e20 3"), near = screens.loaded("0 0\n0 1\n0 3")
  expect far.press("").contains("Level 0 of 2")
  for keys in [end_key, "2#3\r+++", end_key] { expect far.press(keys) == near.press(keys) }
  text = far.press("")
  expect text.contains("s/d = 0.600 < θ = 0.65: passes") and text.contains("error 11.4%")
  expect screens.loaded("1e20 5\n1e20 5").press("").contains("2 stars")
}
