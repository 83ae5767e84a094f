// The whole screen with no terminal, for other modules' tests.
import extra/term_ui as ui
import extra/tui { Frame, Style }
import ./app { App }
import ./camera { Camera }
import ./catalog
import ./framing
import ./gravity { StarId, Stars }
import ./model { Visit }
import ./scatter { Recipe }
import ./source { Source, StarFile }
import ./view
import ./widgets { pane_width }

pub const clumps = Recipe { shape: :clumps, count: 200, seed: 1 }
pub const left_key = "\x1b[D"
pub const end_key = "\x1b[F"

// Returns the keys that go from the first threshold to this one.
pub fn threshold_keys(twentieths: Int) -> Text {
  key = if twentieths < 10 { "-" } else { "+" }
  key.repeat((twentieths - 10).abs())
}

pub data Screen { app: App, session: ui.Session }

pub fn Screen.new(take app: App) -> Screen { Screen { app, session: ui.Session.new((80, 24)) } }

pub fn generated(recipe: Recipe) -> Screen { Screen(App(Source(recipe))) }

pub fn showing(stars: Stars) -> Screen {
  file = StarFile.new("mine.txt", stars)
  Screen(App(Source(Recipe { ..clumps, count: 10 }, file)))
}

pub fn loaded(text: Str) -> Screen { showing(catalog.parse(text)) }

pub fn Screen.camera(self) -> Camera { framing.camera_of(@app) }

fn Screen.frame_after(edit self, keys: Str) -> Frame {
  @session.send_keys(keys)
  edit app = @app
  @session.render((edit provider) => with ui.View = edit provider { view.show(edit app) })
}

// Returns the text on the screen after these keys are typed.
pub fn Screen.press(edit self, keys: Str) -> Text { @frame_after(keys).text() }

// Lets time pass for one batch of the survey.
pub fn Screen.tick(edit self) -> Text {
  @session.advance(1ms)
  @press("")
}

// Lets tenths of a second pass, a frame at a time.
pub fn Screen.wait(edit self, tenths: Size) -> Text {
  for _ in 0..tenths {
    @session.advance(100ms)
    _ = @press("")
  }

  @press("")
}

// Types the keys, and returns the text on the screen once any survey that's running is whole.
pub fn Screen.press_and_wait(edit self, keys: Str) -> Text {
  var text = @press(keys)
  while @app.is_surveying() { text = @tick() }
  text
}

// Returns a file's stars in stage 4, once they're surveyed.
pub fn surveyed(text: Str) -> Screen {
  var screen = loaded(text)
  _ = screen.press_and_wait("4")
  screen
}

pub data Cell { glyph: Char, style: Style }

pub data Row { cells: List<Cell> }

pub fn Row.text(self) -> Text { @cells.map(cell => "{cell.glyph}").join("") }

// Returns the text with single spaces, and without a heading's rule or a list's scroll bar.
pub fn Row.words(self) -> Text {
  @text().replace("─", "").replace("┃", "").words().list().join(" ")
}

pub fn Row.is_selected(self) -> Bool { @cells[0].style.reverse }

// Returns each bar's height in eighths of a row. A bar has to stand on the bottom row, with no gap.
pub fn bar_heights(rows: [Row]) -> List<Int> {
  blocks = " ▁▂▃▄▅▆▇█".char_list()
  List.filled_by(41, column => {
    glyphs = rows.map(row => row.cells[column].glyph)
    parts = glyphs.map(glyph => if glyph == '▒' {
      8
    } else {
      blocks.find(glyph) else panic("it isn't a bar")
    })

    for upper in 0..parts.size - 1 { expect parts[upper] == 0 or parts[upper + 1] == 8 }
    parts.sum()
  })
}

// Returns how many eighths high an error's bar should be, on a log scale from 0.001% to 100%. It
// has one for each mark that the error is above, and any error gets the first.
pub fn due_error_bar(error: F64, rows: Size) -> Int {
  eighths = 8 * rows
  marks = List.filled_by(eighths, at => if at == 0 {
    0.0
  } else {
    1e-5 * 1e5.pow(F64(at) / F64(eighths))
  })

  marks.count(mark => error > mark)
}

// `map` is without its border and its legend.
pub data Parts { header: Row, map: List<Row>, legend: Row, pane: List<Row> }

// Returns the screen's cells after these keys are typed.
pub fn Screen.look(edit self, keys: Str) -> Parts {
  frame = @frame_after(keys)
  rows = frame.runs().map(runs => {
    var cells =
      runs.flat_map(run => run.text.char_list().map(glyph => Cell { glyph, style: run.style }))
    cells.grow_to(frame.columns, Cell { glyph: ' ', style: Style {} })
    cells
  })

  pane_left = frame.columns - pane_width
  Parts {
    header: Row { cells: rows[0] },
    map: rows[2..rows.size - 3].map(row => Row { cells: row[1..pane_left - 2] }),
    legend: Row { cells: rows[rows.size - 3][1..pane_left - 2] },
    pane: rows[1..rows.size - 1].map(row => Row { cells: row[pane_left..] }),
  }
}

// Returns the part of the screen that the map takes, without its title and its legend.
pub fn map_of(text: Str) -> Text {
  text.lines()[2..21]
    .map(line => line.char_list().first_items(38).map(char => "{char}").join(""))
    .join("\n")
}

// Stars, a chosen one and a threshold, which can be put on the screen and given to the model.
pub data Case { recipe: Recipe, chosen: StarId, twentieths: Int }

// The last has a square that passes the test although it holds the chosen star.
pub const cases: List<Case> = [
  Case { recipe: clumps, chosen: 0, twentieths: 10 },
  Case { recipe: Recipe { shape: :spiral, count: 40, seed: 2 }, chosen: 39, twentieths: 7 },
  Case { recipe: Recipe { shape: :even, count: 60, seed: 3 }, chosen: 22, twentieths: 38 },
]

pub fn Case.stars(self) -> Stars { scatter.generate(@recipe) }

pub fn Case.visits(self) -> List<Visit> { model.visits(@stars(), @chosen, @twentieths) }

// Returns the keys that go from the first star and threshold to these.
pub fn Case.keys(self) -> Text { "#{@chosen + 1}\r{threshold_keys(@twentieths)}" }

// Gets there by keys, so that anything left over from the first star or threshold would show.
pub fn Case.screen(self) -> Screen {
  var screen = generated(@recipe)
  _ = screen.press(@keys())
  screen
}
