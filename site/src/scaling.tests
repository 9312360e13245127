test "points are scaled up, scaled down, or spread evenly" {
  expect scale_to_budget([3, 1, 0]) == [75, 25, 0]
  expect scale_to_budget([100, 100, 50]) == [40, 40, 20]
  expect scale_to_budget([1, 2]) == [33, 67]
  expect scale_to_budget([0, 0, 0]) == [34, 33, 33]
  expect scale_to_budget([]).is_empty()
}

test "scaled points add up to 100, and keep their order" (points: List<Points>) {
  if points.is_empty() { return }
  scaled = scale_to_budget(points)
  expect scaled.sum() == 100
  for at, given in points {
    for other in 0..points.size {
      if given < points[other] {
        expect scaled[at] <= scaled[other] and (given > 0 or scaled[at] == 0)
      }
    }
  }
}
