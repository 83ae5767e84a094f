// Pieces that the panes beside the map have in common.
import extra/term_ui as ui
import extra/tui { Run, Style }

pub const pane_width = 41

pub const muted = Style { dim: true }

pub fn heading(title: Str) {
  rule = "─".repeat(max(pane_width - title.char_count() - 1, 0))
  title_run = Run { text: title, style: Style { bold: true } }
  ui.styled_text([title_run, Run { text: " {rule}", style: muted }], wraps: false)
}

pub fn number_column(title: Str, width: Size) -> ui.TableColumn {
  ui.TableColumn { title, width: :fixed(width), align: :right }
}
