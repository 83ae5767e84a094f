// The totals of many stars at every threshold. They're worked out a batch at a time, so that keys
// can be read in between.
import cores
import ./findings { Findings, Reading }
import ./gravity { StarId }
import ./ledger { Ledger, Tally }
import ./sweep
import ./tree { Tree }
import ./walk

// More stars than this are sampled.
const max_surveyed = 1000

// A Survey is copied for each key, so its large parts are Frozen.
pub type Survey {
  pub readonly tree: Frozen<Tree>,
  // Each finished star's totals, indexed by twentieths.
  sweeps: List<Frozen<List<Tally>>> = [],
  // These are indexed by twentieths too, and are none until every star is finished.
  pub readonly results: Frozen<List<Findings>>? = none,
}
  // Each star's totals are those of its own walks in this tree.
  claim @sweeps.size <= min(@tree.stars.size, max_surveyed)
  claim every at, totals in @sweeps {
    is_sweep_of(totals.value, @tree.value, star_at(at, @tree.stars.size))
  }

  // There are results just when the survey is whole, and each threshold's are from all of its
  // stars.
  claim (@results is not none) == (@sweeps.size == min(@tree.stars.size, max_surveyed))
  claim if @results is some(results) {
    results.value.size == walk.max_twentieths + 1 and every twentieths, found in results.value {
      found.is_from(readings_of(@sweeps, @tree.stars.size, twentieths))
    }
  }

spec fn is_sweep_of(totals: [Tally], tree: Tree, star: StarId) -> Bool {
  totals.size == walk.max_twentieths + 1 and every twentieths, total in totals {
    sweep.is_total_at(total, tree, star, walk.Threshold { twentieths })
  }
}

spec fn readings_of(sweeps: [Frozen<List<Tally>>], count: Size, twentieths: Int) -> [Reading] {
  range_list(0, min(sweeps.size, max_surveyed)).map(at => Reading {
    star: star_at(at, count),
    total: sweeps[at].value.get(twentieths) else Tally {},
  })
}

// A listed star's error and pulls are the ones that stage 3 shows for it at that threshold.
pub proof fn listing_matches_ledger(survey: Survey, results: [Findings], row: Size, shown: Ledger) {
  require survey.results is some(whole) and identical(whole.value, results)
  require identical(shown.walk.tree, survey.tree)
  require results[shown.walk.threshold.twentieths].list.get(row)?.star == shown.walk.chosen
  claim results[shown.walk.threshold.twentieths].list.get(row) is some(listing)
    and identical(shown.total.share(shown.total.error), some(listing.error))
    and listing.pulls == shown.total.groups + shown.total.singles

  twentieths = shown.walk.threshold.twentieths
  readings = readings_of(survey.sweeps, survey.tree.stars.size, twentieths)
  findings.listing_has_reading(results[twentieths], readings, row)
  prove every reading in readings {
    if reading.star == shown.walk.chosen { identical(reading.total, shown.total) }
  } by {
    sweep.is_ledgers_total(reading.total, shown)
  }
}

pub fn Survey.new(take tree: Frozen<Tree>) -> Survey { Survey { tree } }

pub fn Survey.size(self) -> Size { min(@tree.stars.size, max_surveyed) }

pub fn Survey.done(self) -> Size { @sweeps.size }

pub fn Survey.is_whole(self) -> Bool { @done() == @size() }

// Returns the surveyed star at this position, out of `count` stars in all.
fn star_at(position: Size, count: Size) -> StarId {
  if count <= max_surveyed { position } else { position * count / max_surveyed }
}

// Surveys up to `batch` more stars.
pub fn Survey.advance(edit self, batch: Size) {
  claim identical(@tree, old @tree) and @done() == min(old @done() + batch, @size())

  if @is_whole() { return }
  (tree, done, size) = (@tree, @done(), @size())
  next = List.filled_by(min(batch, size - done), at => star_at(done + at, tree.stars.size))

  // A loop from std/parallel would keep to one core, since term_ui isolates each event.
  more = cores.map(next, star => sweep.totals(tree, star))
  for totals in take more { @sweeps.push(Frozen.of(totals)) }
  if @sweeps.size == size {
    @results = Frozen.of(List.filled_by(walk.max_twentieths + 1, twentieths => {
      Findings.new(readings_at(@sweeps, tree.stars.size, twentieths))
    }))
  }
}

fn readings_at(sweeps: [Frozen<List<Tally>>], count: Size, twentieths: Size) -> List<Reading> {
  require sweeps.size <= max_surveyed
  claim identical(result, readings_of(sweeps, count, twentieths))

  List.filled_by(sweeps.size, at => {
    Reading { star: star_at(at, count), total: sweeps[at].value[twentieths] }
  })
}
