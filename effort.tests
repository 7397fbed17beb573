test "a search is lent its share of an odd effort, and gives back what it doesn't spend" {
  (share, expected) = each((Share.smaller_half, 3), (Share.larger_half, 4), (Share.all, 7))
  var effort: Size = 7
  given = lend(share, edit effort, lent => {
    before = lent
    spend(edit lent, 2)
    before
  })

  expect given == expected and effort == 5
}

test "a search that overspends only loses its share" {
  var effort: Size = 7
  lend(:smaller_half, edit effort, lent => spend(edit lent, 100))
  expect effort == 4
}
