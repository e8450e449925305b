import ./flash { Geometry }
import ./tests/support/chips

// The choice for a commit that has just written the pages from `start` up to `end`.
fn choice(geometry: Geometry, start: Size, end: Size, backup_room: Size) -> Protection {
  table = Pairing(geometry)
  choose(table, exposed_pages(table, Span { start, end }, end), end, backup_room)
}

test "a page is exposed until its partner is written" {
  table = Pairing(chips.staggered())
  span = Span { start: 8, end: 12 }
  expect exposed_pages(table, span, 12) == [9, 11]
  expect exposed_pages(table, span, 13) == [11]
  expect exposed_pages(table, span, 15).is_empty()
}

test "upper pages and whole blocks need no protection" {
  expect choice(chips.staggered(), 2, 3, backup_room: 9) == :not_needed
  expect choice(chips.staggered(), 0, 8, backup_room: 9) == :not_needed
}

test "copies are chosen when they're cheaper, but only if all of them fit" {
  expect choice(chips.staggered(), 0, 2, backup_room: 2) == :copies(2)
  expect choice(chips.staggered(), 0, 2, backup_room: 1) == :padding(3)
}

test "padding wins a tie" {
  expect choice(chips.staggered(), 0, 6, backup_room: 9) == :padding(2)
}

test "padding is cheaper when one write finishes two exposed pages" {
  expect choice(chips.in_threes(), 0, 2, backup_room: 9) == :padding(1)
}
