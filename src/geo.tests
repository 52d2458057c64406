fn at(latitude: Latitude, longitude: Longitude) -> Position { Position { latitude, longitude } }

test "a hundredth of a degree has its published length" {
  expect offset(at(0, 0), at(0, 0.01)).east.is_near(1113.19, 0.01)
  expect offset(at(0, 0), at(0.01, 0)).north.is_near(1105.74, 0.01)
  expect offset(at(60, 10), at(60, 9.99)).east.is_near(-558.00, 0.01)
  expect offset(at(60, 10), at(59.99, 10)).north.is_near(-1114.12, 0.01)
}

test "the date line is no obstacle" {
  expect offset(at(0, 179.995), at(0, -179.995)).east.is_near(1113.19, 0.01)
  expect offset(at(0, -179.995), at(0, 179.995)).east.is_near(-1113.19, 0.01)
}
