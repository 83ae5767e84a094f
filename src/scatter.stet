// Made-up stars. The same recipe always gives the same stars.
import math { pi, tau }
import random { Rng }
import ./gravity { Star, Stars }
import ./vector { Vector }

pub type Shape = clumps | spiral | even

pub const max_count = 1_000_000

pub type Count = Int where 1 <= it <= max_count

pub data Recipe { shape: Shape, count: Count, seed: Int }

const clump_count = 6

data Clump { middle: Vector, radius: F64 }

// The stars lie within about 100 of the origin, and have masses from 0.5 to 2.
pub fn generate(recipe: Recipe) -> Stars {
  var rng = random.new(recipe.seed)

  // One clump to each slice of the circle keeps them apart.
  clumps = List.filled_by(clump_count, slice => {
    angle = tau * (F64(slice) + 0.6 * rng.float()) / F64(clump_count)
    Clump { middle: polar(45.0 + 50.0 * rng.float(), angle), radius: 3.0 + 6.0 * rng.float() }
  })

  List.filled_by(recipe.count, _ => {
    place = match recipe.shape {
      :clumps => in_clumps(edit rng, clumps)
      :spiral => in_spiral(edit rng)
      :even => Vector { x: 200.0 * rng.float() - 100.0, y: 200.0 * rng.float() - 100.0 }
    }

    Star { x: place.x, y: place.y, mass: 0.5 * 4.0.pow(rng.float()) }
  })
}

// A few field stars lie between the clumps.
fn in_clumps(edit rng: Rng, clumps: [Clump]) -> Vector {
  if rng.chance(0.1) { return polar(100.0 * rng.float().sqrt(), tau * rng.float()) }
  clump = clumps[rng.below(clumps.size)]
  clump.middle.plus(blur(edit rng, clump.radius))
}

// A bulge, and two logarithmic arms.
fn in_spiral(edit rng: Rng) -> Vector {
  if rng.chance(0.2) { return blur(edit rng, 8.0) }
  radius = 15.0 + 85.0 * rng.float()
  arm = if rng.chance(0.5) { 0.0 } else { pi }
  polar(radius, arm + 2.6 * radius.ln()).plus(blur(edit rng, 4.0))
}

fn polar(radius: F64, angle: F64) -> Vector {
  Vector { x: radius * angle.cos(), y: radius * angle.sin() }
}

fn blur(edit rng: Rng, spread: F64) -> Vector {
  Vector { x: spread * rng.normal(), y: spread * rng.normal() }
}

test "a recipe gives its number of stars, and the same ones each time" (shape: Shape, seed: Int) {
  stars = generate(Recipe { shape, count: 50, seed })
  expect stars.size == 50 and stars == generate(Recipe { shape, count: 50, seed })
  expect stars.all(star => star.position().length() < 200.0 and 0.5 <= star.mass <= 2.0)
}

test "another seed gives other stars" {
  recipe = Recipe { shape: each(Shape.all), count: 1, seed: 1 }
  expect generate(recipe) != generate(Recipe { ..recipe, seed: 2 })
}
