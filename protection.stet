// Finds the pages that a later write could ruin, and picks the cheaper way to protect them.

import ./pages { PageNumber }
import ./pairing { Pairing }

// What a commit wrote to protect its pages, with the number of page writes that it took.
pub type Protection = not_needed | padding(Size) | copies(Size)

pub spec fn Protection.padding_writes(self) -> Int {
  if self is :padding(count) { count } else { 0 }
}

pub spec fn Protection.copy_writes(self) -> Int {
  if self is :copies(count) { count } else { 0 }
}

// The log's pages from `start` up to, but not including, `end`.
pub data Span { start: PageNumber, end: PageNumber }

// Returns the pages of `span` that have a partner at or after `next`, the next page to be written.
pub fn exposed_pages(pairing: Pairing, span: Span, next: Size) -> List<PageNumber> {
  claim every page in result {
    span.start <= page < span.end and pairing.exact_last_partner(page) >= next
  }

  claim every page in span.start..span.end {
    pairing.exact_last_partner(page) < next or result.has(page)
  }

  // None is listed twice, so the list's size is what copies would cost.
  claim result == exposed_in(pairing, span.start, span.end, next)

  var exposed = List<PageNumber>()
  for page in span.start..span.end {
    if pairing.last_partner(page) >= next { exposed.push(page) }
  }

  exposed
}

// There's always room to pad, since a page's partners are in its own block. Padding wins a tie,
// which spares the small backup area.
pub fn choose(
  pairing: Pairing,
  exposed: [PageNumber],
  next: PageNumber,
  backup_room: Size,
) -> Protection {
  claim is_cheapest(result, pairing, exposed, next, backup_room)

  var end: Size = next
  for page in exposed { end = max(end, pairing.last_partner(page) + 1) }

  padding = end - next
  if padding == 0 { return :not_needed }
  if exposed.size < padding and exposed.size <= backup_room { return :copies(exposed.size) }
  :padding(padding)
}

// Whether `chosen` protects the exposed pages, and no way that fits takes fewer writes.
pub spec fn is_cheapest(
  chosen: Protection,
  pairing: Pairing,
  exposed: [Int],
  next: Int,
  backup_room: Int,
) -> Bool {
  match chosen {
    :not_needed => padding_protects(pairing, exposed, next, 0)
    :padding(writes) => padding_protects(pairing, exposed, next, writes)
      and not padding_protects(pairing, exposed, next, writes - 1)
      and (writes <= exposed.size or exposed.size > backup_room)
    :copies(writes) => writes == exposed.size
      and writes <= backup_room
      and not padding_protects(pairing, exposed, next, writes)
  }
}

// Whether writing this many pages from `next` on gets past every partner of the exposed pages.
pub spec fn padding_protects(pairing: Pairing, exposed: [Int], next: Int, writes: Int) -> Bool {
  every page in exposed { pairing.exact_last_partner(page) < next + writes }
}

pub spec fn exposed_in(pairing: Pairing, start: Int, end: Int, next: Int) -> [Int] {
  range_list(start, end).filter(page => pairing.exact_last_partner(page) >= next)
}
