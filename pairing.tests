import ./tests/support/chips

test "every block has the same pairs" {
  pairing = Pairing(chips.staggered())
  start = each(0, 8, 24)
  expect List.filled_by(8, at => pairing.last_partner(start + at) - start)
    == [2, 4, 2, 6, 4, 7, 6, 7]
}

test "a page with two partners is in danger until the later one, in whatever order they're listed" {
  pairing = Pairing(chips.in_threes())
  expect pairing.partners(8) == [10, 9] and pairing.last_partner(8) == 10
  expect pairing.partners(11) == [13, 15] and pairing.last_partner(11) == 15
}

test "with an empty table, no page is in danger" (page: u16) {
  pairing = Pairing(chips.paired([]))
  expect pairing.partners(page).is_empty() and pairing.last_partner(page) == page
}

test "a pair is refused if it's backward, one page, or outside the block" {
  pair = each(Pair { lower: 2, upper: 1 }, Pair { lower: 3, upper: 3 }, Pair { lower: 0, upper: 8 })
  expect Pairing(Geometry { ..chips.staggered(), pairs: [pair] }) fails BadPair { .. }
}
