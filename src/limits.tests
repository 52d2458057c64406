fn series(values: [Int]) -> List<Reading> {
  List.filled_by(values.size, at => Reading { at, value: values[at], ms: 500 })
}

test "a breach has the first reading, the worst, and the whole time outside" {
  range = Range { min: 60, max: 70 }
  readings = series([70, 72, 65, 80, 71, 60, 59])
  expect breach(range, :above, readings)
    == Breach { direction: :above, limit: 70, first: readings[1], worst: 80, ms: 1500 }
  expect breach(range, :below, readings)
    == Breach { direction: :below, limit: 60, first: readings[6], worst: 59, ms: 500 }
}

test "a reading on the limit, a missing limit and no readings are no breach" {
  direction = each(Direction.all)
  expect breach(Range { min: 5, max: 5 }, direction, series([5, 5])) is none
  expect breach(Range {}, direction, series([-999, 999])) is none
  expect breach(Range { min: 5, max: 5 }, direction, []) is none
}

test "limits that make no sense are refused" {
  expect json.decode_strict<Limits>(`{}`) == Limits {}
  text = each(
    `{"bounces":{"min":2,"max":1}}`,
    `{"bounces":{"most":1}}`,
    `{"bounce":{"max":1}}`,
    `{"stable_below_ft":50}`,
  )
  expect json.decode_strict<Limits>(text) fails json.Error { .. }
}
