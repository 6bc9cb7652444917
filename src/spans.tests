fn span(from: Int, until: Int) -> Span { Span { from, until } }

test "spans that only touch don't overlap" {
  expect not span(0, 10).overlaps(span(10, 20))
  expect span(0, 11).overlaps(span(10, 20))
  expect not span(5, 5).overlaps(span(0, 10))
}

test "what's left is in order and in whole pieces, however the blocked spans come" {
  blocked = [span(70, 200), span(30, 40), span(-5, 10), span(32, 35), span(40, 50), span(60, 60)]
  expect span(0, 100).without(blocked) == [span(10, 30), span(50, 70)]
  expect span(0, 100).without([]) == [span(0, 100)]
  expect span(0, 100).without([span(0, 100)]).is_empty()
  expect span(100, 0).without([]).is_empty()
}

test "overlaps are found among spans that are out of order, nested, empty or only touch" {
  sorted = [span(0, 10), span(0, 11), span(25, 26), span(30, 60), span(55, 100), span(70, 80)]
  others = [span(60, 70), span(40, 40), span(10, 30), span(12, 15)]
  all = [0, 1, 2, 3, 4, 5]
  expect find_overlapping(sorted, all, others) == [1, 2, 4]
  expect find_overlapping(sorted, [0, 2, 3], others) == [2]
  expect find_overlapping(sorted, all, []).is_empty()
}
