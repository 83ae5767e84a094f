test "quantities have four digits" {
  expect [0.0, 1.0, -12.3456, 0.00123456, 1234.4].map(value => quantity(value))
    == ["0", "1.000", "-12.35", "0.001235", "1234"]
  expect [9999.9, -0.000012344, 2e30, -1.2344e-120].map(value => quantity(value))
    == ["1.000e4", "-1.234e-5", "2.000e30", "-1.23e-120"]
}

test "a quantity fits its column, and reads back close to its value" (value: F64) {
  if not (1e-300 < value.abs() < 1e300) { return }
  text = quantity(value)
  expect text.size <= 10
  expect text.to_float() is some(shown) and (shown / value).is_near(1.0, 0.006)
}

test "percentages" {
  expect [0.0, 1e-9, 0.00012, 0.0123, 0.5, 3.0, 1e9].map(share => percent(share))
    == ["0%", "<0.001%", "0.012%", "1.23%", "50.0%", "300%", ">9999%"]
  expect percent(none) == "n/a"
}

test "ratios" {
  expect [0.0, 0.4999, 0.5, 12.0, 1e7, F64.infinity()].map(value => ratio(value))
    == ["0.000", "0.499", "0.500", "12.000", "1.000e7", "∞"]
}

test "a ratio of any size fits its column, and reads back close to its value" {
  mantissa = each(1.0, 1.049, 9.94, 9.996, 9.9996)
  for power in 0..308 {
    value = mantissa * 10.0.powi(power)
    text = ratio(value)
    expect text.size <= 7
    expect text.to_float() is some(shown) and (shown / value).is_near(1.0, 0.05)
  }
}

test "a ratio within a billionth of the next shown value reads as that, and no other does" {
  whole = each(0.0, 40.0, 997.0)
  for thousandths in 1..=2500 {
    next = F64(thousandths) * 0.001 + whole
    expect ratio(next * (1.0 - 0.999e-9)) == next.to_fixed(3)
    expect ratio(next * (1.0 - 1.001e-9)) == (next - 0.001).to_fixed(3)
  }

  expect [999.9999991, 999.9999989].map(value => ratio(value)) == ["1000", "999.999"]
}

test "a ratio reads as below a threshold exactly when it's below it and no tie" {
  for twentieths in 1..=40 {
    limit = F64(twentieths) / 20.0
    for value in [limit - 0.0004, limit - 1e-8, limit.nextafter(0.0), limit, limit.nextafter(9.0)] {
      shown = ratio(value).to_float() else panic("a small ratio is a number")
      expect (shown < limit) == (value < limit * 0.999_999_999)
    }
  }
}

test "savings" {
  expect [0.0, 0.29, 0.99999].map(share => saving(share)) == ["0.0%", "29.0%", "99.9%"]
}
