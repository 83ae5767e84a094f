// What the totals of many stars say about one threshold, and which threshold to use.
import ./gravity { StarId }
import ./ledger { Tally }
import ./tie
import ./walk { Threshold }

// The error that a star may have, as a share of its own net force.
pub table Budget | share: F64 | title: Str {
  usual          | 0.01       | "1%"
  tight          | 0.001      | "0.1%"
  loose          | 0.1        | "10%"
}

pub fn Budget.next(self) -> Budget { Budget.all[(Int(self) + 1) % Budget.all.size] }

pub fn Budget.is_exceeded_by(self, error: F64) -> Bool { error > @share }

// A star's whole walk at the threshold.
pub data Reading { star: StarId, total: Tally }

type Share = F64 where it >= 0.0

// A star that has a net force, with its error as a share of that.
pub data Listing { star: StarId, error: Share, pulls: Size }

pub type Findings {
  pub readonly pulls: Size,
  pub readonly direct_pulls: Size,
  pub readonly without_force: Size,
  // Largest error first, and equal errors by number.
  pub readonly list: List<Listing>,
  // The list's errors, smallest first.
  errors: List<Share>,
}
  claim is_permutation(@errors, @list.map(listing => listing.error))
  claim every at in 0..@errors.size {
    every later in at..@errors.size { @errors[at] <= @errors[later] }
  }

// All of the readings count in the work. Those with a net force are listed, once each.
pub spec fn Findings.is_from(self, readings: [Reading]) -> Bool {
  @pulls == readings.sum(reading => reading.total.groups + reading.total.singles)
    and @direct_pulls == readings.sum(reading => reading.total.stars)
    and is_permutation(@list, readings.filter_map(reading => listing_of(reading)))
    and @without_force == readings.size - @list.size
}

pub proof fn listing_has_reading(found: Findings, readings: [Reading], row: Size) {
  require found.is_from(readings), row < found.list.size
  claim any reading in readings {
    reading.star == found.list[row].star
      and reading.total.groups + reading.total.singles == found.list[row].pulls
      and identical(reading.total.error_share(), some(found.list[row].error))
  }
}

// At least 99% of the stars that have a net force are within the budget.
pub spec fn Findings.is_safe_for(self, budget: Budget) -> Bool {
  100 * @list.count(listing => listing.error <= budget.share) >= 99 * @list.size
}

// `readings` are in the order of the stars' numbers.
pub fn Findings.new(readings: [Reading]) -> Findings {
  claim result.is_from(readings)

  var list = readings.filter_map(reading => listing_of(reading))

  // Stars that mirror each other have equal errors but for rounding, which mustn't reorder them.
  list.sort_with((a, b) => tie.is_clearly_below(b.error, a.error))
  Findings {
    pulls: readings.sum(reading => reading.total.pulls()),
    direct_pulls: readings.sum(reading => reading.total.stars),
    without_force: readings.size - list.size,
    errors: list.map(listing => listing.error).sorted_by(error => error),
    list,
  }
}

fn listing_of(reading: Reading) -> Listing? {
  // This is spelled out so that it checks `error_share`, which other claims rely on.
  claim identical(result?.error, reading.total.share(reading.total.error))
  claim if result is some(listing) {
    listing.star == reading.star and listing.pulls == reading.total.pulls()
  }

  total = reading.total
  Listing { star: reading.star, error: try total.error_share(), pulls: total.pulls() }
}

pub fn Findings.saved(self) -> F64 { ledger.share_saved(@pulls, @direct_pulls) }

pub type Percentile = Int where 1 <= it <= 100

// Returns none if no star has a net force.
pub fn Findings.percentile(self, p: Percentile) -> F64? {
  claim (result is none) == @list.is_empty()
  claim if result is some(error) {
    100 * @list.count(listing => listing.error < error) < p * @list.size
      and 100 * @list.count(listing => listing.error <= error) >= p * @list.size
  }

  if @errors.is_empty() { return none }
  at = (p * @errors.size).ceil_div(100) - 1
  proof counts_around(self, at)
  @errors[at]
}

// The errors before a position are the only ones that can be smaller, and none of them is larger.
proof fn counts_around(findings: Findings, at: Int) {
  require 0 <= at < findings.errors.size
  claim findings.list.count(listing => listing.error < findings.errors[at]) <= at
  claim findings.list.count(listing => listing.error <= findings.errors[at]) > at

  (errors, mark) = (findings.errors, findings.errors[at])
  prove every error in errors[at..] { not (error < mark) }
  prove errors[at..].count(error => error < mark) == 0
  prove errors.count(error => error <= mark) > at
}

pub fn Findings.count_over(self, budget: Budget) -> Size {
  claim result == @list.size - @list.count(listing => listing.error <= budget.share)

  @list.count(listing => budget.is_exceeded_by(listing.error))
}

pub fn Findings.meets(self, budget: Budget) -> Bool {
  claim result == @is_safe_for(budget)

  not (@percentile(99) is some(error) and budget.is_exceeded_by(error))
}

// `by_threshold` is indexed by twentieths. Error doesn't always grow with the threshold, so this
// stops short of the first that fails, even if a higher one meets the budget again.
pub fn advise(by_threshold: [Findings], budget: Budget) -> Threshold {
  require by_threshold.size == walk.max_twentieths + 1
  claim every findings in by_threshold[..=result.twentieths] { findings.is_safe_for(budget) }
  claim if by_threshold.get(result.twentieths + 1) is some(next) { not next.is_safe_for(budget) }

  first_over = by_threshold.find_where(findings => not findings.meets(budget))
    else return Threshold { twentieths: walk.max_twentieths }
  if first_over == 0 { panic("a threshold of 0 has no groups, and so no error") }
  Threshold { twentieths: first_over - 1 }
}
