// Reads stars from text: x, y and perhaps a mass on each line, between spaces or commas.
import ./gravity { Coordinate, Mass, Star, Stars }

pub table Problem  | message: LogLine {
  not_text         | "it isn't UTF-8 text"
  bare_return      | "a line has to end with LF or CR LF, and not with CR alone"
  wrong_columns    | "expected x and y, or x, y and mass"
  misnamed_columns | "this comment names the columns, but expected x y, or x y mass, in that order"
  uneven_columns   | "it has more or fewer columns than the lines above"
  not_a_number     | "something here isn't a number"
  bad_coordinate   | "a coordinate has to be 0, or from 1e-50 to 1e50 in size"
  bad_mass         | "a mass has to be from 1e-50 to 1e50"
}

pub type Error = bad_line(Int, Problem) | no_stars

pub Error is Shown {
  fn text(self) -> LogLine {
    match self {
      :bad_line(number, problem) => "line {number}: {problem.message}"
      :no_stars => "it has no stars"
    }
  }
}

const byte_order_mark = "\u{feff}"
const comment_marks = ascii_set_where(c => c == '#' or c.is_space())
const exponent_marks = ascii_set("eE")

pub fn parse(contents: [u8]) -> Stars {
  lines = (contents.strip_prefix(byte_order_mark) else contents).lines()
  layout = read_layout(lines)
  var stars = List<Star>()
  for at in layout.stars_from..lines.size {
    found = star_on(lines[at], layout.columns) catch problem { fail error_at(at, problem) }
    if found is some(star) { stars.push(star) }
  }

  if stars.is_empty() { fail Error.no_stars }
  stars
}

// What the top of a file settles. `stars_from` is the index of the first line that may be a star.
data Layout { columns: Size, stars_from: Size }

// The first line that isn't blank or a comment sets the columns. It's a header, or the first star.
fn read_layout(lines: [[u8]]) -> Layout {
  var lines_above = List<Str>()
  for at, line in lines {
    text = text_of(line) catch problem { fail error_at(at, problem) }
    fields = fields_of(text)
    if fields.is_empty() {
      lines_above.push(text)
      continue
    }

    // A line with no number is a header, right or wrong, and then the comments don't count. A wrong
    // one is left to be refused as a star.
    has_number = fields.any(field => field.to_float() is not none)
    if has_number { check_comments(lines_above, fields.size) }
    return Layout { columns: fields.size, stars_from: if is_header(fields) { at + 1 } else { at } }
  }

  fail Error.no_stars
}

fn check_comments(top_lines: [Str], columns: Size) {
  if top_lines.find_where(line => misnames(line, columns)) is some(at) {
    fail error_at(at, :misnamed_columns)
  }
}

// Returns none for a blank line or a comment.
fn star_on(line: [u8], columns: Size) -> Star? {
  fields = fields_of(text_of(line))
  if fields.is_empty() { return none }
  if fields.size != columns { fail Problem.uneven_columns }
  parse_star(fields)
}

fn error_at(line_index: Size, problem: Problem) -> Error { :bad_line(line_index + 1, problem) }

fn text_of(line: [u8]) -> Str {
  text = line.utf8() else fail Problem.not_text

  // An editor shows what follows a CR as another line, which a comment here would swallow.
  if text.trim().has('\r') { fail Problem.bare_return }
  text
}

// A line with a comma is split only there, so that "1,5 2" isn't taken for three numbers.
fn fields_of(text: Str) -> List<Str> {
  (content, _) = text.cut('#')
  if content.has(',') {
    content.split(',').map(field => field.trim())
  } else {
    content.words().list()
  }
}

// Any other names, such as x y z, mean that the columns aren't the ones that this reads.
fn is_header(fields: [Str]) -> Bool {
  names = fields.join(",").lower_ascii()
  names == "x,y" or names == "x,y,m" or names == "x,y,mass"
}

// Returns whether a comment names the stars' columns, but not as a header may.
fn misnames(comment: Str, columns: Size) -> Bool {
  lowered = comment.trim_chars(comment_marks).lower_ascii()
  names = fields_of(lowered)
  names.size == columns and names.has("x") and names.has("y") and not is_header(names)
}

fn parse_star(fields: [Str]) -> Star {
  match fields {
    [x, y] => Star { x: parse_coordinate(x), y: parse_coordinate(y), mass: 1.0 }
    [x, y, mass] => Star { x: parse_coordinate(x), y: parse_coordinate(y), mass: parse_mass(mass) }
    else => fail Problem.wrong_columns
  }
}

fn parse_coordinate(field: Str) -> Coordinate {
  value = field.to_float() else fail Problem.not_a_number

  // A number that's too small for an F64, such as 1e-400, is read as 0.
  if value == 0.0 and not is_written_as_zero(field) { fail Problem.bad_coordinate }
  Coordinate.of(value) else fail Problem.bad_coordinate
}

fn is_written_as_zero(number: Str) -> Bool {
  digits = number.bytes[..number.bytes.find_in(exponent_marks) else number.size]
  not digits.any(digit => digit is '1'..='9')
}

fn parse_mass(field: Str) -> Mass {
  Mass.of(field.to_float() else fail Problem.not_a_number) else fail Problem.bad_mass
}
