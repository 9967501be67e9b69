fn bands_of(margins: [Cents]) -> Text { rank(margins).map(place => "{place.band.name}").join("") }

expect bands_of([]) == ""
expect bands_of([500, 300, 150, 50]) == "aabc"  // Exactly 80% and 95% are ahead of the last two.
expect bands_of([500, 299, 150, 51]) == "aaab"
expect bands_of([10, 900, 90]) == "cab"
expect bands_of([7, 7, 7, 7, 7, 7, 7, 7, 7, 7]) == "aaaaaaaaaa"
expect bands_of([-900, 80, 0, 20]) == "cacb"
expect bands_of([0, -1]) == "cc"

test "equal margins share a rank, and a share is rounded down" {
  places = rank([50, 200, 50, -5])
  expect places.map(place => place.rank) == [2, 1, 2, 4]
  expect places[0].share_ahead == some(66.66) and places[1].share_ahead == some(0)
  expect places[3].share_ahead == some(100)
  expect rank([0])[0].share_ahead is none
}

test "the largest margins add up without overflow" {
  margins = List.filled<Cents>(100_000, 100_000_000_000_000)
  expect rank(margins).all(place => place.band == :a)
}

test "the As earn at least 80%, and with the Bs 95%" (margins: List<Cents>) {
  var total = 0, in_a = 0, in_a_or_b = 0
  for at, place in rank(margins) {
    earned = max(margins[at], 0)
    total += earned
    if place.band == :a { in_a += earned }
    if place.band != :c { in_a_or_b += earned }
    expect place.rank == margins.count(other => other > margins[at]) + 1
  }

  expect i128(in_a) * 100 >= i128(total) * 80 and i128(in_a_or_b) * 100 >= i128(total) * 95
}
