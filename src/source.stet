// Where the stars come from: a file, or a recipe.
import ./gravity { Stars }
import ./origin
import ./scatter { Count, Recipe, Shape }

pub type StarFile { name: Text, stars: Frozen<Stars> }

pub fn StarFile.new(take name: Text, stars: Stars) -> StarFile {
  StarFile { name, stars: Frozen.of(origin.move_near(stars)) }
}

// The file is kept while generated stars are shown, so that the student can come back to it.
pub type Source { recipe: Recipe, file: StarFile?, prefers_file: Bool = true }

pub type Change = next_shape | next_seed | more | fewer

// The counts that `more` and `fewer` go through. The command line can ask for any other.
const counts: List<Count> = [
  2, 5, 10, 20, 50, 100, 200, 500, 1000, 2000, 5000, 10_000, 20_000, 50_000, 100_000,
]

pub fn Source.new(recipe: Recipe, take file: StarFile? = none) -> Source { Source { recipe, file } }

fn Source.shown_file(self) -> StarFile? {
  if @prefers_file { @file } else { none }
}

pub fn Source.stars(self) -> Stars {
  if @shown_file() is some(file) { file.stars.value } else { scatter.generate(@recipe) }
}

pub fn Source.name(self) -> Text {
  if @shown_file() is some(file) { file.name } else { "{@recipe.shape.name}, seed {@recipe.seed}" }
}

// Returns none if there's nothing to change: a file has no seed or count, and the counts end.
pub fn Source.after(self, change: Change) -> Source? {
  if @shown_file() is not none {
    if change is not :next_shape { return none }
    return Source { ..self, recipe: Recipe { ..@recipe, shape: Shape.all[0] }, prefers_file: false }
  }

  var next = self
  match change {
    :next_shape => {
      next.recipe.shape = Shape.all[(Int(@recipe.shape) + 1) % Shape.all.size]
      next.prefers_file = next.recipe.shape == Shape.all[0]
    }
    :next_seed => next.recipe.seed = @recipe.seed +% 1
    :more => next.recipe.count = try counts.first_where(count => count > @recipe.count)
    :fewer => next.recipe.count = try counts.last_where(count => count < @recipe.count)
  }

  next
}
