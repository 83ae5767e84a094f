import ./findings { Budget, advise }
import ./gravity { Stars }
import ./ledger { Ledger }
import ./model
import ./samples
import ./scatter { Recipe }
import ./walk { Threshold, Walk }

fn results_for(stars: Stars) -> List<Findings> {
  var survey = Survey.new(samples.tree_of(stars))
  survey.advance(survey.size())
  (survey.results else panic("one batch has all of the stars")).value
}

test "there are no results until the last star, and the batches make no difference" (
  grid: samples.GridStars,
  extra: u8,
) {
  stars = samples.from_grid(grid)
  batch = 1 + Int(extra % 7)
  var survey = Survey.new(samples.tree_of(stars))
  for done in 0..stars.size by batch {
    expect survey.done() == done and not survey.is_whole() and survey.results is none
    survey.advance(batch)
  }

  survey.advance(batch)
  expect survey.is_whole() and survey.done() == stars.size
  expect survey.results?.value == results_for(stars)
}

test "each star is listed with its own walk's error and pulls, unless it has no net force" (
  grid: samples.GridStars,
  at: Threshold,
) {
  stars = samples.from_grid(grid)
  (tree, findings) = (samples.tree_of(stars), results_for(stars)[at.twentieths])
  totals = List.filled_by(stars.size, star => Ledger.new(Walk.new(tree, star, at)).total)
  for star, total in totals {
    listed = findings.list.filter(listing => listing.star == star)
    if total.error_share() is some(error) {
      expect listed.map(listing => (listing.error, listing.pulls)) == [(error, total.pulls())]
    } else {
      expect listed.is_empty()
    }
  }

  expect findings.pulls == totals.sum(total => total.pulls())
  expect findings.direct_pulls == stars.size * (stars.size - 1)
  expect findings.without_force == totals.count(total => total.error_share() is none)
}

test "the figures and the advice are the model's" {
  set_time_limit(120s)
  stars = scatter.generate(Recipe { shape: each(scatter.Shape.all), count: 105, seed: 4 })
  results = results_for(stars)
  expected = List.filled_by(41, twentieths => model.survey(stars, twentieths))
  for twentieths, findings in results {
    surveyed = expected[twentieths]
    expect findings.list.map(each => (each.star, Int(each.pulls)))
      == surveyed.map(each => (each.star, each.pulls))
    for p in [50, 99, 100] {
      expect findings.percentile(p) is some(error)
        and error.is_near(model.percentile(surveyed, p), 1e-9)
    }
  }

  for (budget, limit) in [(Budget.usual, 0.01), (Budget.tight, 0.001), (Budget.loose, 0.1)] {
    overs = expected.map(surveyed => surveyed.count(each => each.error > limit))
    expect results.map(findings => findings.count_over(budget)) == overs

    // Of 105 stars, just one may be over.
    advised = advise(results, budget).twentieths
    expect overs[..=advised].all(over => over <= 1) and (advised == 40 or overs[advised + 1] > 1)
  }
}

test "a thousand stars are all surveyed, and more are sampled by README.md's rule" {
  set_time_limit(120s)
  (count, first_numbers, last_number) = each(
    (1000, [1, 2, 3, 4, 5], 1000),
    (1001, [1, 2, 3, 4, 5], 1001),
    (2500, [1, 5, 7, 16, 17], 2500),
  )

  findings = results_for(samples.powers(count))[10]
  numbers = findings.list.map(listing => listing.star + 1).sorted()
  expect Set.of(numbers).size == 1000 and findings.direct_pulls == 1000 * (count - 1)
  expect numbers[..5] == first_numbers and numbers.last() == last_number
}

type SampledCount = Int where 1000 < it <= 10_000

test "each kind of star has its share of the sample, in whatever order the kinds repeat" (
  count: SampledCount,
) {
  sample = pick_sample(count)

  // The kinds take turns, each with a run of lines.
  for run in [1, 2, 5, count / 20] {
    for kinds in 2..=20 {
      var listed = List.filled(kinds, 0), picked = List.filled(kinds, 0)
      for star in 0..count { listed[star / run % kinds] += 1 }
      for star in sample { picked[star / run % kinds] += 1 }
      for kind in 0..kinds {
        // Chance would put a count out by about its square root.
        due = 1000.0 * F64(listed[kind]) / F64(count)
        expect F64(picked[kind]).is_near(due, 5.0 * due.sqrt())
      }
    }
  }
}

test "stars that mirror each other are listed by number, however their errors round" {
  lattice = samples.at(List.filled_by(16, at => (F64(at % 4), F64(at / 4))))
  list = results_for(lattice)[12].list
  edges = list.filter(listing => [1, 2, 4, 7, 8, 11, 13, 14].has(listing.star))
  expect edges.any(listing => listing.error != edges[0].error)
  expect edges.map(listing => listing.star) == [1, 2, 4, 7, 8, 11, 13, 14]
}
