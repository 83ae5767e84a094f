// What counts as a tie. The opening test and the s/d on the screen share this, so that they agree.
// The order of the survey's list rests on it too, since errors that tie go by their stars' numbers.

// Rounding can leave a number just short of one that it equals on paper.
const margin = 1e-9

// Returns whether `value` is short of `mark` by a billionth of it or more.
pub fn is_clearly_below(value: F64, mark: F64) -> Bool {
  value < mark and not (mark - value < margin * mark)
}
