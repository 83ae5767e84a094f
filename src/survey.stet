// The totals of many stars at every threshold. They're worked out a batch at a time, so that keys
// can be read in between.
import cores
import ./findings { Budget, Findings, Reading }
import ./gravity { StarId }
import ./ledger { Ledger, Tally }
import ./sweep
import ./tree { Level, Tree }
import ./walk { Threshold }

// More stars than this are sampled.
const max_surveyed = 1000

// A Survey is copied for each key, so its large parts are Frozen.
pub type Survey {
  pub readonly tree: Frozen<Tree>,
  // The stars to survey, in the order of their numbers.
  sample: Frozen<List<StarId>>,
  // Each finished star's totals, indexed by twentieths.
  sweeps: List<Frozen<List<Tally>>> = [],
  // These are indexed by twentieths too, and are none until every star is finished.
  results: Frozen<List<Findings>>? = none,
}
  claim is_sample_of(@sample.value, @tree.stars.size)

  // Each star's totals are those of its own walks in this tree.
  claim @sweeps.size <= @sample.value.size
  claim every at, totals in @sweeps { is_sweep_of(totals.value, @tree.value, @sample.value[at]) }

  // There are results just when the survey is whole, and each threshold's are from all of its
  // stars.
  claim (@results is not none) == (@sweeps.size == min(@tree.stars.size, max_surveyed))
  claim if @results is some(results) {
    results.value.size == walk.max_twentieths + 1 and every twentieths, found in results.value {
      found.is_from(readings_of(@sweeps, @sample.value, twentieths))
    }
  }

// It has a thousand of the `count` stars, or all if there are fewer, and none of them twice.
spec fn is_sample_of(sample: [StarId], count: Size) -> Bool {
  sample.size == min(count, max_surveyed)
    and (every star in sample { star < count })
    and every at in 0..sample.size {
      every later in at + 1..sample.size { sample[at] < sample[later] }
    }
}

spec fn is_sweep_of(totals: [Tally], tree: Tree, star: StarId) -> Bool {
  totals.size == walk.max_twentieths + 1 and every twentieths, total in totals {
    sweep.is_total_at(total, tree, star, Threshold { twentieths })
  }
}

spec fn readings_of(sweeps: [Frozen<List<Tally>>], sample: [StarId], twentieths: Int) -> [Reading] {
  range_list(0, min(sweeps.size, sample.size))
    .map(at => Reading { star: sample[at], total: sweeps[at].value.get(twentieths) else Tally {} })
}

// A listed star's error and pulls are the ones that stage 3 shows for it at that threshold.
pub proof fn listing_matches_ledger(survey: Survey, results: [Findings], row: Size, shown: Ledger) {
  require survey.results is some(whole) and identical(whole.value, results)
  require identical(shown.walk.tree, survey.tree)
  require results[shown.walk.threshold.twentieths].list.get(row)?.star == shown.walk.chosen
  claim results[shown.walk.threshold.twentieths].list.get(row) is some(listing)
    and identical(shown.total.error_share(), some(listing.error))
    and listing.pulls == shown.total.groups + shown.total.singles

  twentieths = shown.walk.threshold.twentieths
  readings = readings_of(survey.sweeps, survey.sample.value, twentieths)
  findings.listing_has_reading(results[twentieths], readings, row)
  prove every reading in readings {
    if reading.star == shown.walk.chosen { identical(reading.total, shown.total) }
  } by {
    sweep.is_ledgers_total(reading.total, shown)
  }
}

pub fn Survey.new(take tree: Frozen<Tree>) -> Survey {
  Survey { sample: Frozen.of(pick_sample(tree.stars.size)), tree }
}

pub fn Survey.size(self) -> Size { @sample.value.size }

pub fn Survey.done(self) -> Size { @sweeps.size }

pub fn Survey.is_whole(self) -> Bool { @done() == @size() }

// Gives each star the same chance, wherever it is in the list. The draws are Park and Miller's
// "minimal standard", which is short enough for README.md to give in full.
fn pick_sample(count: Size) -> List<StarId> {
  claim is_sample_of(result, count)

  var sample = List<StarId>(), draw = 1
  for star in 0..count {
    invariant draw >= 0
    invariant sample.size + count - star >= min(count, max_surveyed)

    draw = draw * 48_271 % 2_147_483_647
    if draw % (count - star) < max_surveyed - sample.size { sample.push(star) }
  }

  sample
}

// A star's totals take a visit to each square and each star. This many take a core about 50 ms.
const visits_per_batch = 500_000

// A batch has at least this many stars, so that several cores can share it.
const min_batch = 4

// Returns how many stars to survey between keys, in a tree with these levels.
pub fn batch_size(levels: [Level]) -> Size {
  // Each star is settled at just one level.
  visits = levels.sum(level => level.squares + level.settled)
  max(visits_per_batch / visits, min_batch)
}

// Surveys up to `batch` more stars.
pub fn Survey.advance(edit self, batch: Size) {
  claim identical(@tree, old @tree) and @done() == min(old @done() + batch, @size())

  if @is_whole() { return }
  (tree, done, size) = (@tree, @done(), @size())
  next = @sample.value[done..min(done + batch, size)]

  // A loop from std/parallel would keep to one core, since term_ui isolates each event.
  more = cores.map(next, star => sweep.totals(tree, star))
  for totals in take more { @sweeps.push(Frozen.of(totals)) }
  if @sweeps.size == size {
    @results = Frozen.of(List.filled_by(walk.max_twentieths + 1, twentieths => {
      Findings.new(readings_at(@sweeps, @sample.value, twentieths))
    }))
  }
}

fn readings_at(sweeps: [Frozen<List<Tally>>], sample: [StarId], twentieths: Size) -> List<Reading> {
  require sweeps.size <= sample.size
  claim identical(result, readings_of(sweeps, sample, twentieths))

  List.filled_by(sweeps.size, at => {
    Reading { star: sample[at], total: sweeps[at].value[twentieths] }
  })
}

// Returns none until the survey is whole.
pub fn Survey.findings_at(self, threshold: Threshold) -> read Findings? {
  claim (result is not none) == @is_whole()
  claim if result is some(found) and @results is some(results) {
    identical(found, results.value[threshold.twentieths])
  }

  (try @results).value[threshold.twentieths]
}

// The threshold to use, and the share of work that it saves.
pub data Advice { threshold: Threshold, saved: F64 }

// Returns none until the survey is whole, or if no star has a net force at the `current` threshold.
pub fn Survey.advice(self, budget: Budget, current: Threshold) -> Advice? {
  claim if result is some(advice) { @is_highest_safe(advice.threshold, budget) }

  by_threshold = (try @results).value
  if by_threshold[current.twentieths].list.is_empty() { return none }
  threshold = findings.advise(by_threshold, budget)
  Advice { threshold, saved: by_threshold[threshold.twentieths].saved() }
}

// This threshold and every lower one are safe for the budget, and the next one isn't.
pub spec fn Survey.is_highest_safe(self, threshold: Threshold, budget: Budget) -> Bool {
  results = @results else return false
  (every found in results.value[..=threshold.twentieths] { found.is_safe_for(budget) })
    and not (results.value.get(threshold.twentieths + 1) is some(next) and next.is_safe_for(budget))
}
