import random

test "stars read back exactly as they were written" (stars: Stars) {
  gap = each(" ", "\t", ",", " , ")
  expect parse(stars.map(star => "{star.x}{gap}{star.y}{gap}{star.mass}\n").join("")) == stars
}

test "comments, blank lines, a header and a missing mass" {
  expect parse("\u{feff}# two stars\r\nX,Y\r\n\r\n1,-2.5 # the first\r\n3e20,0")
    == [Star { x: 1.0, y: -2.5, mass: 1.0 }, Star { x: 3e20, y: 0.0, mass: 1.0 }]
}

test "a bad line is named" {
  expect parse("# one\n\n7") fails :bad_line(3, :wrong_columns)
  expect parse("1 2 3 4") fails :bad_line(1, :wrong_columns)
  expect parse("1 2 3\n4 5") fails :bad_line(2, :uneven_columns)
  expect parse("x y mass\n4 5") fails :bad_line(2, :uneven_columns)
  expect parse("1 2\nx y") fails :bad_line(2, :not_a_number)
  expect parse(each("x y z", "1,5 2", "1,,2", "nan 0", "0 inf", "1e999 0")) fails :bad_line(
    1,
    :not_a_number,
  )
  expect parse(each("1e51 0", "0 -1e-51")) fails :bad_line(1, :bad_coordinate)
  expect parse(each("0 0 0", "0 0 -1", "0 0 1e51")) fails :bad_line(1, :bad_mass)
}

test "a coordinate that's too small for a float is refused, and isn't loaded as 0" {
  tiny = each("1e-400", "-1E-400", "0.01e-323", "1e-99999999999999999999", "0.{"0".repeat(400)}9")
  expect parse("1 1\n{each("{tiny} 1", "1 {tiny}")}") fails :bad_line(2, :bad_coordinate)
  expect parse("1 1 {tiny}") fails :bad_line(1, :bad_mass)
}

test "0 can be written in any way" {
  zero = each("0", "-0", "+.0", "0.000", "0e-400", "0.0E+19")
  expect parse("{zero} 1") == [Star { x: 0.0, y: 1.0, mass: 1.0 }]
}

test "at every power of ten, a number is loaded at its size or refused" {
  for power in -450..=450 {
    number = "3e{power}"
    if -50 <= power < 50 {
      star = parse("-{number} {number} {number}")[0]
      expect (star.mass / 10.0.powi(power)).is_near(3.0, 1e-12)
      expect star.x == -star.mass and star.y == star.mass
    } else {
      for line in ["-{number} 1 1", "1 {number} 1", "1 1 {number}"] {
        expect parse(line) fails :bad_line(1, _)
      }
    }
  }
}

test "no star is lost in a comment whose line ends with CR alone" {
  expect parse("1 2 # the first\r3 4\r5 6\r") fails :bad_line(1, :bare_return)
  expect parse("1 2\n# the second\r3 4\n") fails :bad_line(2, :bare_return)
  expect parse("1\r2") fails :bad_line(1, :bare_return)
  expect parse(each("1 2\r\r\n3 4\r", "1 2\n\r3 4\n\r")).size == 2
}

test "a line that isn't UTF-8 is named" {
  latin_1: List<u8> = [0xf6]
  expect parse(concat(["1 2\n\n3 4 # Gr", latin_1, "sse\n"])) fails :bad_line(3, :not_text)
}

type Line = star(Star) | commented(Star) | comment | blank | bad

test "every line's star is loaded in order, or the first bad line is named" (lines: List<Line>) {
  var stars = List<Star>(), text = each("", "x y mass\n", "\u{feff}X, Y, M\n")
  lines_above = text.count("\n")
  ending = each("\n", "\r\n")
  for line in lines {
    if line is :star(star) | :commented(star) { stars.push(star) }
    text.add(match line {
      :star(star) => "{star.x} {star.y} {star.mass}"
      :commented(star) => " {star.x},{star.y}, {star.mass}# 7, 8"
      :comment => "#1 2 3"
      :blank => " "
      :bad => "1 1 0"
    })

    text.add(ending)
  }

  if lines.find(:bad) is some(at) {
    expect parse(text) fails :bad_line(number, :bad_mass) and number == lines_above + at + 1
  } else if stars.is_empty() {
    expect parse(text) fails :no_stars
  } else {
    expect parse(text) == stars
  }
}

test "a comment that names other columns is refused" {
  expect parse("# x y z\n1 1 5\n4 2 0.1\n6 7 9") fails :bad_line(1, :misnamed_columns)
  expect parse("# run 7\n#Mass, X, Y\n# seed 3\n5 1 1\n2 4 2") fails :bad_line(2, :misnamed_columns)
  expect parse("# y x\n1 2\n3 4") fails :bad_line(1, :misnamed_columns)
}

test "a third column is the mass under any other beginning" {
  beginning = each(
    "# x y mass",
    "# X, Y, M",
    "# x and y are in kpc",
    "# x[kpc] y[kpc] z[kpc]",
    "# x y z\nx y mass",
  )

  expect parse("{beginning}\n1 1 5\n4 2 0.1\n6 7 9").map(star => star.mass) == [5.0, 0.1, 9.0]
}

test "a comment with more names than there are columns, or below a star, is ignored" {
  expect parse("# x y z\n1 1\n4 2").map(star => star.mass) == [1.0, 1.0]
  expect parse("1 1 5\n# x y z\n4 2 0.1").map(star => star.mass) == [5.0, 0.1]
}

test "the first comment that misnames the columns is at fault, before any star" {
  expect parse("\u{feff}# x y z\n1 1 -5") fails :bad_line(1, :misnamed_columns)
  expect parse("# x y z\n# x y mass\n1 1 5") fails :bad_line(1, :misnamed_columns)
  expect parse("# x y mass\n# x y z\n# y x m\n1 1 5") fails :bad_line(2, :misnamed_columns)
}

test "comments don't name the columns beside a star, or in a file with a header line" {
  expect parse(each("1 1 5 # x y z", "x y m\n# x y z\n1 1 5"))[0].mass == 5.0
  expect parse("# x y z\nx y z\n1 1 5") fails :bad_line(2, :not_a_number)
}

type Column = x | y | z | m | mass

fn Column.value_for(self, star: Star) -> F64 {
  match self {
    :x => star.x
    :y => star.y
    :z => 7.0
    :m | :mass => star.mass
  }
}

type Extras = List<Column> where it.size <= 2

// None of these names the columns, though some come close.
const remarks: List<Text> = ["", "#", "# run 7", "# x is east", "# y z", "# x and y are in kpc"]

test "columns that a comment names are loaded as it says, or that comment is refused" (
  stars: Stars,
  extras: Extras,
  seed: Int,
) {
  var rng = random.new(seed), columns: List<Column> = [:x, :y]
  columns.extend(extras)
  if rng.chance(0.5) { rng.shuffle(edit columns) }
  names =
    columns.map(column => if rng.chance(0.5) { column.name.upper_ascii() } else { "{column.name}" })
  (opening, closing) = each(("# ", ""), ("#", " \r"), (" ## ", " # in kpc"))
  gap = each(" ", "\t", ",", " , ")

  var lines = List.filled_by(rng.below(5), _ => copy remarks[rng.below(remarks.size)])
  at = rng.below(lines.size + 1)
  lines.insert(at, "{opening}{names.join(gap)}{closing}")
  for star in stars {
    lines.push(columns.map(column => "{column.value_for(star)}").join(" "))
  }

  text = lines.join("\n")
  match columns {
    [:x, :y] => expect parse(text) == stars.map(star => Star { ..star, mass: 1.0 })
    [:x, :y, :m | :mass] => expect parse(text) == stars
    else => expect parse(text) fails :bad_line(number, :misnamed_columns) and number == at + 1
  }
}

test "there has to be a star" {
  expect parse(each("", "# nothing\n", "x y\n")) fails :no_stars
}

test "any text is read or refused" (text: Text) {
  _ = parse(text) catch _ { return }
}

test "any bytes are read or refused" (contents: List<u8>) {
  _ = parse(contents) catch _ { return }
}
