// Bar charts with a column for each threshold.
import extra/term_ui as ui
import extra/tui { Color, Style }
import ./widgets { muted }

const eighths = " ▁▂▃▄▅▆▇█".char_list()
pub const hatching = '▒'
const axis_labels = "0        0.5       1.0       1.5    θ 2.0"

// `height` runs from 0 to 1. Hatching still shows in the current bar, which loses its own color.
pub data Bar { height: F64, color: Color, is_hatched: Bool = false }

// A chart of errors has a log scale that spans this many powers of ten, from 0.001% up to 100%.
const powers_of_ten = 5.0

// An error that's below the scale still gets a sliver of a bar, so that only 0% has none.
const min_error_height = 0.01

pub fn error_height(share: F64) -> F64 {
  if share == 0.0 { return 0.0 }
  (1.0 + share.log10() / powers_of_ten).clamp(min_error_height, 1.0)
}

pub fn show(bars: [Bar], current: Size, rows: Size) {
  ui.canvas(height: :fixed(rows), (edit frame) => {
    for column, bar in bars {
      style = if column == current {
        Style { color: :yellow, background: :numbered(240) }
      } else {
        Style { color: bar.color }
      }

      filled = (bar.height * F64(8 * rows)).ceil().to_int_clamped(0, 8 * rows)
      for above in 0..rows {
        part = (filled - 8 * above).clamp(0, 8)
        glyph = if bar.is_hatched and part == 8 { hatching } else { eighths[part] }
        frame.put(column, rows - 1 - above, "{glyph}", style)
      }
    }
  })
}

pub fn axis(current: Size) {
  ui.canvas(height: :fixed(1), (edit frame) => {
    frame.put(0, 0, axis_labels, muted)
    under = axis_labels.char_list()[current]
    frame.put(current, 0, "{under}", Style { color: :yellow, reverse: true })
  })
}
