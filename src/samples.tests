// Stars for other modules' tests, and their trees and walks.
import ./gravity { Coordinate, Star, StarId, Stars }
import ./tree { Tree }
import ./walk { Threshold, Walk }

// Generated stars on a small grid, so that they often coincide or lie on a dividing line.
pub type GridLine = Int where -8 <= it <= 8
pub data GridStar { x: GridLine, y: GridLine, extra_mass: u8 }
pub type GridStars = List<GridStar> where it.size > 0

pub fn from_grid(grid: GridStars) -> Stars {
  grid.map(star => Star { x: F64(star.x), y: F64(star.y), mass: F64(star.extra_mass) + 1.0 })
}

// Returns stars of mass 1.
pub fn at(places: [(Coordinate, Coordinate)]) -> Stars {
  places.map(((x, y)) => Star { x, y, mass: 1.0 })
}

// Star i is at x = i² mod 1009, y = i³ mod 1013.
pub fn powers(count: Size) -> Stars {
  List.filled_by(count, id => {
    Star { x: F64((id + 1).pow(2) % 1009), y: F64((id + 1).pow(3) % 1013), mass: 1.0 }
  })
}

// A file of three stars on a line. For star 1, the other two are in a square at s/d = 0.75, and as
// a group they have an error of 25%. Star 2 has no net force.
pub const three_in_line = "2 0 1\n4 0 2\n6 0 1"

pub const self_pull: [u8] = embed "../samples/self-pull.txt"

pub fn tree_of(stars: Stars) -> Frozen<Tree> { Frozen.of(Tree.new(stars)) }

pub fn walk_of(stars: Stars, chosen: StarId, twentieths: Int) -> Walk {
  Walk.new(tree_of(stars), chosen, Threshold { twentieths })
}
