// What the student is looking at, and what she can do to it. This knows nothing about the screen.
import ./scatter { Recipe }
import ./tree { Level, Tree }

// The state is copied for each key, so its large parts are Frozen.
pub type App {
  pub readonly recipe: Recipe,
  pub readonly tree: Frozen<Tree>,
  pub readonly levels: List<Level>,
  pub readonly level: Size = 0,
}

pub fn App.new(recipe: Recipe) -> App {
  tree = Frozen.of(Tree.new(scatter.generate(recipe)))
  App { recipe, levels: tree.levels(), tree }
}

// Stops at either end.
pub fn App.go_to(edit self, position: Int) { @level = position.clamp(0, @levels.size - 1) }

pub fn App.forward(edit self) { @go_to(@level + 1) }

pub fn App.back(edit self) { @go_to(@level - 1) }
