fn exactly(x: Int, y: Int) -> ExactPoint { ExactPoint { x, y, parts: 1 } }

test "the range is a circle that includes its edge" {
  expect line_is_at_most(500, exactly(-100, 0), exactly(200, 400))
  expect not line_is_at_most(500, exactly(-100, 0), exactly(200, 401))
}

test "the edge is exact to a billionth of a metre, across the largest map" {
  parts = 1_000_000_000
  corner = ExactPoint { x: -100_000_000 * parts, y: -100_000_000 * parts, parts }
  edge = ExactPoint { x: 50_000_000 * parts, y: 100_000_000 * parts, parts }
  expect line_is_at_most(250_000_000, corner, edge)
  expect not line_is_at_most(250_000_000, corner, ExactPoint { ..edge, x: edge.x + 1 })
}
