// Numbers as the screen shows them.
import ./tie

// Shows four significant digits, or as many as leave room in `width` for the power of ten.
pub fn quantity(value: F64, width: Size = 10) -> Text {
  require value.is_finite()

  if value == 0.0 { return "0" }
  (_, magnitude) = scientific(value, 3)
  if -3 <= magnitude <= 3 { return value.to_fixed(3 - magnitude) }
  for places in reverse 1..=3 {
    (mantissa, power) = scientific(value, places)
    text = "{mantissa}e{power}"
    if text.size <= width { return text }
  }

  panic("the width has room for two digits and any power")
}

// Returns a rounded mantissa from 1 to just under 10, and its power of ten.
fn scientific(value: F64, places: Size) -> (Text, Int) {
  (digits, exponent) = value.decimal_digits() else panic("the value is finite")
  extra_digits = "{digits.abs()}".size - 1
  mantissa = F64.from_decimal(digits, -extra_digits).round_to(places)
  if mantissa.abs() < 10.0 { return (mantissa.to_fixed(places), exponent + extra_digits) }
  ((mantissa / 10.0).to_fixed(places), exponent + extra_digits + 1)
}

// Shows a share as a percentage. One that's above 0 never reads as 0.
pub fn percent(share: F64?) -> Text {
  value = 100.0 * (share else return "n/a")
  if value == 0.0 { return "0%" }
  if value < 0.001 { return "<0.001%" }
  if value > 9999.0 { return ">9999%" }
  places = if value < 0.1 { 3 } else if value < 10.0 { 2 } else if value < 100.0 { 1 } else { 0 }
  "{value.to_fixed(places)}%"
}

// Cuts the digits off, and doesn't round them. So a number that's below a limit of that many places
// also reads as below it, where 0.4999 would round to 0.500.
pub fn rounded_down(value: F64, places: Size) -> Text {
  require value >= 0.0, value.is_finite()

  digits = value.without_exponent()
  (whole, fraction) = digits.cut('.')
  "{whole}.{(fraction else "").first_bytes(places).pad_end(places, '0')}"
}

pub const ratio_width = 7

// Shows a square's side over its distance, to be read against the threshold.
// One that ties with the next value that can be shown reads as that value.
pub fn ratio(value: F64) -> Text {
  if not value.is_finite() { return "∞" }
  if not tie.is_clearly_below(value, 1000.0) { return quantity(value, ratio_width) }
  nearest = value.round_to(3)
  rounded_down(if tie.is_clearly_below(value, nearest) { value } else { nearest }, 3)
}

// Rounds down, since the method never saves all of the work.
pub fn saving(share: F64) -> Text { "{rounded_down((100.0 * share).round_to(9), 1)}%" }
