import ./samples

const first = Recipe { shape: :clumps, count: 7, seed: 1 }

fn names_after(take source: Source, changes: [Change]) -> List<Text> {
  var current = source, names = List<Text>()
  for change in changes {
    current = current.after(change) else current
    names.push("{current.name()} of {current.stars().size}")
  }

  names
}

test "the shapes come round, and the seed and the count are kept" {
  expect names_after(Source(first), [
    :next_shape,
    :next_seed,
    :more,
    :next_shape,
    :fewer,
    :next_shape,
  ])
    == [
      "spiral, seed 1 of 7",
      "spiral, seed 2 of 7",
      "spiral, seed 2 of 10",
      "even, seed 2 of 10",
      "even, seed 2 of 5",
      "clumps, seed 2 of 5",
    ]
}

test "a file comes round with the shapes" {
  file = StarFile.new("mine", samples.at([(1.0, 1.0)]))
  expect names_after(Source(first, file), [
    :more,
    :next_shape,
    :next_shape,
    :next_shape,
    :next_shape,
  ])
    == ["mine of 1", "clumps, seed 1 of 7", "spiral, seed 1 of 7", "even, seed 1 of 7", "mine of 1"]
}

test "the counts end" {
  expect Source(Recipe { ..first, count: 2 }).after(:fewer) is none
  expect Source(Recipe { ..first, count: 100_000 }).after(:more) is none
}

test "a file has no seed or count to change" {
  file = StarFile.new("mine", samples.at([(1.0, 1.0)]))
  expect Source(first, file).after(each(:next_seed, :more, :fewer)) is none
}
