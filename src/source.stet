// Where the stars come from: a file, or a recipe.
import ./gravity { Stars }
import ./scatter { Recipe }

pub data StarFile { name: Text, stars: Frozen<Stars> }

pub type Source { recipe: Recipe, file: StarFile? }

pub fn Source.new(recipe: Recipe, take file: StarFile? = none) -> Source { Source { recipe, file } }

pub fn Source.stars(self) -> Stars {
  if @file is some(file) { file.stars.value } else { scatter.generate(@recipe) }
}

pub fn Source.name(self) -> Text {
  if @file is some(file) { file.name } else { "{@recipe.shape.name}, seed {@recipe.seed}" }
}
