// The same stars get the same walks in any units. Each file is compared with one in small whole
// numbers, which floats hold exactly.
import ./ledger { Ledger }
import ./samples { GridStar }
import ./screens
import ./tree { Tree }
import ./walk { Threshold, Walk }

type Digits = Int where 1 <= it <= 999
type Power = Int where -30 <= it <= 30

// A whole number n is written as n × unit × 10^power.
data Frame { unit: Digits, power: Power }

const plain = Frame { unit: 1, power: 0 }

data Place { x: Int, y: Int, mass: Int = 1 }

fn Frame.load(self, places: [Place]) -> Frozen<Tree> {
  lines = places.map(place => {
    "{place.x * @unit}e{@power} {place.y * @unit}e{@power} {place.mass}"
  })

  screens.loaded(lines.join("\n")).app.walk().tree
}

// Returns each step's stars and decision, and whether its error and the whole error are "n/a".
fn outline(tree: Frozen<Tree>, chosen: Size, threshold: Threshold) -> List<Text> {
  ledger = Ledger.new(Walk.new(tree, chosen, threshold))
  var lines: List<Text> = ["{ledger.total.share(ledger.total.error) is none}"]
  for at, step in ledger.walk.steps {
    shortcut = ledger.untaken_shortcut(at) else ledger.entries[at].added
    is_group = step.decision is :group(_)
    lines.push("{step.node.members} {is_group} {shortcut.share(shortcut.error) is none}")
  }

  lines
}

fn expect_same_walks(places: [Place], frame: Frame, threshold: Threshold) {
  (written, whole) = (frame.load(places), plain.load(places))
  for chosen in 0..places.size {
    expect outline(written, chosen, threshold) == outline(whole, chosen, threshold)
  }
}

fn place_of(star: GridStar) -> Place {
  Place { x: star.x, y: star.y, mass: 1 + star.extra_mass % 3 }
}

test "stars that tie, coincide and lie on lines have the same walks in any frame" (
  grid: samples.GridStars,
  frame: Frame,
  threshold: Threshold,
) {
  expect_same_walks(grid.map(star => place_of(star)), frame, threshold)
}

fn squares_of(tree: Tree) -> List<Text> {
  var squares = List<Text>()
  tree.root.each_down_to(Size.largest(), node => squares.push("{node.depth} {node.members}"))
  squares
}

test "a star on a line goes east and north at every level down to 30, in any frame" (
  frame: Frame,
  x: u32,
  y: u32,
) {
  // Each star of the block is on the lines of the smallest squares, or of some larger ones.
  side = 1 << 30
  (left, bottom) = (Int(x) % (side - 2), Int(y) % (side - 2))
  block = List.filled_by(9, at => Place { x: left + at % 3, y: bottom + at / 3 })
  places = block + [Place { x: 0, y: 0 }, Place { x: side, y: side }]
  expect squares_of(frame.load(places).value) == squares_of(plain.load(places).value)
}
