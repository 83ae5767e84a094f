import ./screens { clumps, generated }

test "the help fits the screen, and closes" {
  var screen = generated(clumps)
  plain = screen.press("")
  text = screen.press("?")
  expect text.contains("1 2 3 4")
    and text.contains("take the advised θ")
    and text.contains("G is 1.")
    and text.contains("s is the side of the heavy square.")
    and text.contains("center of mass +.")
  expect screen.press("?") == plain
}

test "q closes the help, and only quits once that's closed" {
  var screen = generated(clumps)
  plain = screen.press("")
  expect screen.press("?") != plain
  expect screen.press("q") == plain and not screen.session.has_quit()
  _ = screen.press("q")
  expect screen.session.has_quit()
}
