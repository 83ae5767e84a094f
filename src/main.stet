// near-stars [FILE]
//
// Reads the command line, and shows the screen until the user quits.
import cli
import io
import screen_io { ScreenIo }
import terminal
import extra/term_ui as ui
import ./app { App }
import ./catalog
import ./scatter { Recipe }
import ./source { Source, StarFile }
import ./view

// Steps through the Barnes-Hut calculation of gravity on one star.
data Options {
  file: cli.File?,                 // stars to load, with "x y" or "x y mass" on each line
  shape: scatter.Shape = :clumps,  // what to generate
  stars: scatter.Count = 200,      // how many stars to generate
  seed: Int = 1,                   // the same seed gives the same stars
}

Options is cli.Cli { file as "FILE", shape as "--shape", stars as "-n --stars" }

// How long the program has to finish after a signal such as SIGTERM.
const time_to_stop = 5s

// Of a count that's too long for an Int, cli only says that it's out of range.
fn with_star_limit(take e: cli.Error) -> cli.Error {
  if e.reason is not :invalid or "{e.name}" != "--stars" { return e }
  cli.invalid("near-stars", "--stars must be 1 to {scatter.max_count}")
}

fn load(path: Path) -> StarFile {
  stars = catalog.parse(io.read(path))
  shown = "{path.display()}"
  (whole, last_name) = shown.cut_last('/')
  StarFile.new(last_name else whole, stars)
}

// Takes over the terminal, runs the view until it ends, and then puts the terminal back.
fn run_on_screen(edit app: App) -> ui.Ending {
  (ending, received) = terminal.full_screen(time_to_stop, screen => with ScreenIo = screen.io() {
    ui.run(edit app, (edit draft, edit provider) => with ui.View = edit provider {
      view.show(edit draft)
    })
  })

  // If a signal stopped the program, it exits by that signal once main has returned.
  if received is some(signal) { Signals.exit_with_signal(signal) }
  ending
}

fn main() -> u8 {
  options = cli.read<Options>("near-stars") catch e { return cli.report(with_star_limit(e)) }
  file = options.file.map(named => load(named.path())) catch e {
    return io.report(2, "near-stars: can't load the stars: {e}")
  }

  recipe = Recipe { shape: options.shape, count: options.stars, seed: options.seed }
  var app = App.new(Source.new(recipe, file))
  ending = run_on_screen(edit app) catch e {
    return io.report(1, "near-stars: can't use the terminal: {e}")
  }

  match ending {
    :quit => 0
    :interrupted => 130  // as a shell reports Ctrl-C
  }
}
