// The Barnes-Hut tree: a square around all the stars, quartered until each star has its own.
import ./gravity { PointMass, Star, StarId, Stars }
import ./square { Quadrant, Square, quadrant_of }

// A square that has stars in it. A leaf has several only if no division could part them.
pub type Node {
  pub readonly square: Square,
  pub readonly depth: Size,
  pub readonly members: List<StarId>,
  pub readonly combined: PointMass,
  pub readonly children: List<Frozen<Node>>,
}
  // Dividing a square neither loses a star nor repeats one.
  claim @children.is_empty() or every id: StarId {
    @children.sum(child => child.members.count_of(id)) == @members.count_of(id)
  }

pub type Tree { pub readonly stars: Stars, pub readonly root: Frozen<Node> }
  // The outermost square has each star once.
  claim every id: StarId { @root.members.count_of(id) == Int(id < @stars.size) }

  claim is_true_to(@root.value, @stars)

// This square, and each one inside it, is around its members and has their mass and center of mass.
pub spec fn is_true_to(node: Node, stars: [Star]) -> Bool {
  gravity.is_mass_of(node.combined, stars, node.members)
    and surrounds(node.square, stars, node.members)
    and every child in node.children { is_true_to(child.value, stars) }
}

spec fn surrounds(square: Square, stars: [Star], members: [StarId]) -> Bool {
  every id in members { id < stars.size and square.holds(stars[id].x, stars[id].y) }
}

pub fn Tree.new(take stars: Stars) -> Tree {
  claim identical(result.stars, stars)

  field = Square.around(stars.map(star => star.position()))
  everyone: List<StarId> = List.filled_by(stars.size, id => id)
  root = Frozen.of(build(stars, field, field, 0, everyone))
  Tree { stars, root }
}

// `field` is the outermost square.
fn build(
  stars: [Star],
  field: Square,
  square: Square,
  depth: Size,
  take members: List<StarId>,
) -> Node {
  proved require surrounds(square, stars, members)
  claim result.members == members
  claim is_true_to(result, stars)

  var children = List<Frozen<Node>>()
  if square.can_divide() and not share_one_place(stars, members) {
    crossing = square.crossing(field, stars, members)
    for at, quadrant in Quadrant.all {
      invariant every id: StarId {
        children.sum(child => child.members.count_of(id))
          == if id < stars.size and Int(quadrant_of(stars[id].position(), crossing)) < at {
            members.count_of(id)
          } else {
            0
          }
      }

      inside = members.filter(id => quadrant_of(stars[id].position(), crossing) == quadrant)
      if not inside.is_empty() {
        quarter = square.quarter(quadrant, crossing)
        children.push(Frozen.of(build(stars, field, quarter, depth + 1, inside)))
      }
    }
  }

  Node { square, depth, combined: gravity.combine(stars, members), members, children }
}

fn share_one_place(stars: [Star], members: [StarId]) -> Bool {
  members.all(id => stars[id].position() == stars[members[0]].position())
}

// The squares at one depth. `settled` counts the stars whose squares aren't divided any further.
pub data Level { side: F64, squares: Size = 0, settled: Size = 0 }

// Returns the levels from the outermost square down.
pub fn Tree.levels(self) -> List<Level> {
  var levels = List<Level>()
  @root.each_down_to(Size.largest(), node => {
    if node.depth == levels.size { levels.push(Level { side: node.square.side() }) }
    levels[node.depth].squares += 1
    if node.children.is_empty() { levels[node.depth].settled += node.members.size }
  })

  levels
}

// Calls `visit` on this square and those inside it, parents first, as far as `depth`.
pub fn Node.each_down_to(self, depth: Size, visit: fn(Node)) {
  visit(self)
  if @depth < depth {
    for child in @children { child.each_down_to(depth, visit) }
  }
}
