test "stars read back exactly as they were written" (stars: Stars) {
  gap = each(" ", "\t", ",", " , ")
  expect parse(stars.map(star => "{star.x}{gap}{star.y}{gap}{star.mass}\n").join("")) == stars
}

test "comments, blank lines, a header and a missing mass" {
  expect parse("\u{feff}# two stars\r\nX,Y\r\n\r\n1,-2.5 # the first\r\n3e20,0")
    == [Star { x: 1.0, y: -2.5, mass: 1.0 }, Star { x: 3e20, y: 0.0, mass: 1.0 }]
}

test "a bad line is named" {
  expect parse("# one\n\n7") fails :bad_line(3, :wrong_columns)
  expect parse("1 2 3 4") fails :bad_line(1, :wrong_columns)
  expect parse("1 2 3\n4 5") fails :bad_line(2, :uneven_columns)
  expect parse("x y mass\n4 5") fails :bad_line(2, :uneven_columns)
  expect parse("1 2\nx y") fails :bad_line(2, :not_a_number)
  expect parse(each("x y z", "1,5 2", "1,,2", "nan 0", "0 inf", "1e999 0")) fails :bad_line(
    1,
    :not_a_number,
  )
  expect parse(each("1e51 0", "0 -1e-51")) fails :bad_line(1, :bad_coordinate)
  expect parse(each("0 0 0", "0 0 -1", "0 0 1e51")) fails :bad_line(1, :bad_mass)
}

test "there has to be a star" {
  expect parse(each("", "# nothing\n", "x y\n")) fails :no_stars
}

test "any text is read or refused" (text: Text) {
  _ = parse(text) catch _ { return }
}
