const square = [spot(0.0, 0.0), spot(2.0, 0.0), spot(2.0, 2.0), spot(0.0, 2.0)]
const wedge = [spot(1.0, 1.0), spot(5.0, 1.0), spot(1.0, 5.0)]

test "clipping keeps what's inside, whichever way round the window runs" {
  expect signed_area(clip(square, wedge)) == 1.0
  expect signed_area(clip(square, wedge.reversed())) == 1.0
  expect clip(square, wedge.map(at => at + spot(9.0, 0.0))).is_empty()
}

test "a polygon contains its middle, and a line contains nothing" {
  expect contains(wedge, spot(2.0, 2.0)) and contains(wedge.reversed(), spot(2.0, 2.0))
  expect not contains(wedge, spot(4.0, 4.0))
  expect not contains([spot(0.0, 0.0), spot(1.0, 0.0), spot(2.0, 0.0)], spot(5.0, 0.0))
}

test "a shape is carried along with its triangle" {
  turned = [spot(0.0, 0.0), spot(0.0, 8.0), spot(-4.0, 0.0)]
  expect carry([spot(2.0, 3.0)], wedge, turned) == [spot(-2.0, 2.0)]
}

test "the distance to a line stops at its ends" {
  expect distance_to_line(spot(1.0, 3.0), square[0], square[1]) == 3.0
  expect distance_to_line(spot(5.0, 4.0), square[0], square[1]) == 5.0
}
