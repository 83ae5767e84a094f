// What the totals of many stars say about one threshold, and which threshold to use.
import ./gravity { StarId }
import ./ledger { Tally }
import ./tie
import ./walk { Threshold }

// The error that a star may have, as a share of its own net force.
pub table Budget | share: F64 | title: Str {
  usual          | 0.01       | "1%"
  tight          | 0.001      | "0.1%"
  loose          | 0.1        | "10%"
}

pub fn Budget.next(self) -> Budget { Budget.all[(Int(self) + 1) % Budget.all.size] }

pub fn Budget.is_exceeded_by(self, error: F64) -> Bool { error > @share }

// A star's whole walk at the threshold.
pub data Reading { star: StarId, total: Tally }

// A star that has a net force, with its error as a share of that.
pub data Listing { star: StarId, error: F64, pulls: Size }

pub type Findings {
  pub readonly pulls: Size,
  pub readonly direct_pulls: Size,
  pub readonly without_force: Size,
  // Largest error first, and equal errors by number.
  pub readonly list: List<Listing>,
  // The list's errors, smallest first.
  errors: List<F64>,
}

// `readings` are in the order of the stars' numbers.
pub fn Findings.new(readings: [Reading]) -> Findings {
  var list = readings.filter_map(reading => listing_of(reading))

  // Stars that mirror each other have equal errors but for rounding, which mustn't reorder them.
  list.sort_with((a, b) => tie.is_clearly_below(b.error, a.error))
  Findings {
    pulls: readings.sum(reading => reading.total.pulls()),
    direct_pulls: readings.sum(reading => reading.total.stars),
    without_force: readings.size - list.size,
    errors: list.map(listing => listing.error).sorted_by(error => error),
    list,
  }
}

fn listing_of(reading: Reading) -> Listing? {
  total = reading.total
  Listing { star: reading.star, error: try total.share(total.error), pulls: total.pulls() }
}

pub fn Findings.saved(self) -> F64 { ledger.share_saved(@pulls, @direct_pulls) }

pub type Percentile = Int where 1 <= it <= 100

// Returns none if no star has a net force.
pub fn Findings.percentile(self, p: Percentile) -> F64? {
  if @errors.is_empty() { none } else { @errors[(p * @errors.size).ceil_div(100) - 1] }
}

pub fn Findings.count_over(self, budget: Budget) -> Size {
  @list.count(listing => budget.is_exceeded_by(listing.error))
}

pub fn Findings.meets(self, budget: Budget) -> Bool {
  not (@percentile(99) is some(error) and budget.is_exceeded_by(error))
}

// `by_threshold` is indexed by twentieths. Error doesn't always grow with the threshold, so this
// stops short of the first that fails, even if a higher one meets the budget again.
pub fn advise(by_threshold: [Findings], budget: Budget) -> Threshold {
  require by_threshold.size == walk.max_twentieths + 1

  first_over = by_threshold.find_where(findings => not findings.meets(budget))
    else return Threshold { twentieths: walk.max_twentieths }
  if first_over == 0 { panic("a threshold of 0 has no groups, and so no error") }
  Threshold { twentieths: first_over - 1 }
}
