test "progress is the share of the way that an item has come" {
  expect progress_of(0.0, 8.0, 8.0) == 0.0
  expect progress_of(2.0, 6.0, 8.0) == 0.25
  expect progress_of(5.0, 5.0, 8.0) == 0.5
  expect progress_of(8.0, 0.0, 8.0) == 1.0
}

test "an item behind the start or past the end has none" {
  expect progress_of(1.0, 9.0, 8.0) is none
  expect progress_of(9.0, 1.0, 8.0) is none
}

test "rounding doesn't move an item that's off to one side" {
  for x in 0..=4 {
    for y in 0..50 {
      expect progress_of(F64(x).hypot(F64(y)), F64(4 - x).hypot(F64(y)), 4.0) == F64(x) / 4.0
    }
  }
}

test "the largest distances don't overflow" {
  most = F64.max_value()
  expect progress_of(most * 0.75, most * 0.25, most) == 0.75
  expect progress_of(most, most, most) == 0.5
  expect progress_of(most, most, 1e-300) == 0.5
}

test "a far item is still eligible at the largest and smallest distances" {
  least = 5e-324
  (length, far) = each((1.0, F64.max_value()), (least, 3.0 * least))
  track = lay_out(3, Request { from: 0, to: 1, steps: 1 }, (a, b) => {
    if a == 2 or b == 2 { far } else { length }
  })

  expect track.map(stop => stop.item) == [0, 2, 1]
}

test "only an item in the same place is on a leg of no length" {
  expect progress_of(0.0, 0.0, 0.0) == 0.0
  expect progress_of(1.0, 1.0, 0.0) is none
}

test "ties go outward in the first half, inward in the second, and then by index" {
  points = [(0.0, 0.0), (4.0, 0.0), (3.0, 1.0), (3.0, 2.0), (1.0, 2.0), (1.0, 1.0), (1.0, -1.0)]
  track = lay_out(points.size, Request { from: 0, to: 1, steps: 1 }, (a, b) => {
    (points[a].0 - points[b].0).hypot(points[a].1 - points[b].1)
  })

  expect track.map(stop => stop.item) == [0, 5, 6, 4, 3, 2, 1]
}
