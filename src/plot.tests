const field = Square { left: 0.0, right: 4.0, bottom: 0.0, top: 4.0 }

fn picture(zoom: Size, draw: fn(edit Plot)) -> List<Text> {
  camera = Camera.on(field.middle(), field, zoom)
  var plot = Plot.new(Projection { camera, columns: 9, rows: 5 }), frame = Frame.new((9, 5))
  draw(edit plot)
  plot.paint(edit frame)
  frame.text().lines().map(line => "{line.pad_end(9)}")
}

test "lines join up, and stars go where they belong with north at the top" {
  lines = picture(0, plot => {
    plot.outline(field)
    plot.divide(field)
    plot.emphasize(field.quarter(:southeast, field.middle()))
    plot.dot(Vector { x: 0.9, y: 3.4 }, :white)
    plot.dot(Vector { x: 1.1, y: 2.6 }, :white)
    plot.mark(Vector { x: 3.0, y: 1.0 }, '@', :white)
  })

  expect lines == ["┌───┬───┐", "│ ⢁ │   │", "├───┏━━━┓", "│   ┃ @ ┃", "└───┗━━━┛"]
}

test "what's out of sight is left out, at any zoom" {
  lines = picture(each(1, 300), plot => {
    plot.outline(field)
    plot.divide(field)
    plot.dot(Vector { x: 0.0, y: 0.0 }, :white)
  })

  expect lines == ["    │    ", "    │    ", "────┼────", "    │    ", "    │    "]
}
