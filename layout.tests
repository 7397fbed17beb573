test "a far item is still eligible at the largest and smallest distances" {
  least = 5e-324
  (length, far) = each((1.0, F64.max_value()), (least, 3.0 * least))
  track = lay_out(3, Request { from: 0, to: 1, steps: 1 }, (a, b) => {
    if a == 2 or b == 2 { far } else { length }
  })

  expect track.map(stop => stop.item) == [0, 2, 1]
}

test "ties go outward in the first half, inward in the second, and then by index" {
  points = [(0.0, 0.0), (4.0, 0.0), (3.0, 1.0), (3.0, 2.0), (1.0, 2.0), (1.0, 1.0), (1.0, -1.0)]
  track = lay_out(points.size, Request { from: 0, to: 1, steps: 1 }, (a, b) => {
    (points[a].0 - points[b].0).hypot(points[a].1 - points[b].1)
  })

  expect track.map(stop => stop.item) == [0, 5, 6, 4, 3, 2, 1]
}
