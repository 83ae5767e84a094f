import ./gravity { Stars }
import ./samples
import ./scatter { Recipe }
import ./walk { Walk }

fn expect_totals_of_walks(stars: Stars) {
  tree = samples.tree_of(stars)
  for chosen in 0..min(stars.size, 8) {
    expect totals(tree, chosen) == List.filled_by(41, twentieths => {
      Ledger.new(Walk.new(tree, chosen, Threshold { twentieths })).total
    })
  }
}

test "each total is its own walk's to the last bit, on stars that tie and coincide" (
  grid: samples.GridStars,
) {
  expect_totals_of_walks(samples.from_grid(grid))
}

test "each total is its own walk's to the last bit, on any stars that can be loaded" (
  stars: Stars,
) {
  set_time_limit(120s)
  expect_totals_of_walks(stars)
}

test "each total is its own walk's to the last bit, in a large scatter" {
  expect_totals_of_walks(scatter.generate(Recipe {
    shape: each(scatter.Shape.all),
    count: 500,
    seed: 1,
  }))
}
