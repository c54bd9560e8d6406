import ./sketches { span }

test "a layer between two matches is compressed with them" {
  settling = Settling([(span(0, 50), span(0, 45)), (span(72, 90), span(55, 65))], 100)
  expect settling.span(span(70, 72)) == span(55, 56)
}

test "a layer above every match sinks with the highest, but stays in the snow" {
  moves = [(span(0, 50), span(0, 45))]
  expect Settling(moves, 100).span(span(70, 72)) == span(65, 67)
  expect Settling(moves, 45).span(span(70, 72)) == span(45, 45)
}

test "a slab that has swallowed a layer doesn't carry it to its own top" {
  expect Settling([(span(0, 50), span(0, 80))], 80).span(span(50, 51)) == span(50, 51)
}

test "a projection is always in the snow" (
  moves: List<(Span, Span)>,
  snow_height: Length,
  before: Span,
) {
  expect Settling(moves, snow_height).span(before).top <= snow_height
}
