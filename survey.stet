// Reads the pages within the log's reach, and decides which commits are the log. `open` and
// `rescue` share this, so that they agree.

import ./backup { Backup }
import ./blanks
import ./extent { Extent }
import ./flash { has_chip_failed }
import ./history { History }
import ./ledger { Ledger }
import ./pages { PageNumber }
import ./pairing { Pairing }
import ./protection { Span }
import ./ring { Ring }

pub data Survey {
  history: History,
  broken: Set<Size>,       // The pages that aren't intact themselves.
  blank_pages: Set<Size>,  // Those of them that read as erased.
  end: PageNumber,         // Any pages from here on are what failed trims have left in a reserve.
  damage: Size?,           // A page that shows more harm than cuts could have done.
}

pub fn read_log(area: Backup, pairing: Pairing, reach: Extent, edit bytes: [u8]) -> Survey {
  claim if has_chip_failed() { fails }
  claim if succeeds { result.is_of(reach, area.ring) }

  latest = read_up_to(reach.end, area, pairing, reach, edit bytes)
  ledger = latest.history.ledger
  reserve_start = area.ring.reserve_start(ledger.beginning.page)
  is_usable = latest.damage is none and area.copies.all(held => held.page < reserve_start)
  has_gone_on = ledger.ends_spoiled() or reach.torn_ahead > 0
  if is_usable or not has_gone_on { return latest }

  // An earlier `open` may have returned a failed trim, while its later rival was unreadable. If the
  // log then reused what that trim freed, it's too late for the rival to take its place.
  for page in latest.history.passed_trims {
    trimmed = read_up_to(page, area, pairing, reach, edit bytes)
    if trimmed.damage is none and trimmed.history.ledger.last_start() == page { return trimmed }
  }

  latest
}

// Reads the log as if no commit that starts after the page `latest_start` had finished.
pub fn read_up_to(
  latest_start: PageNumber,
  area: Backup,
  pairing: Pairing,
  reach: Extent,
  edit bytes: [u8],
) -> Survey {
  claim if has_chip_failed() { fails }
  claim if succeeds { result.is_of(reach, area.ring) }

  var history = History(reach.end, area.ring.block_start(reach.written_end), latest_start)
  var broken = Set<Size>(), blank_pages = Set<Size>()
  for page in reverse reach.start..reach.end {
    original = pages.load(area.ring, page, edit bytes)
    if original is none {
      broken.add(page)
      if pages.is_erased(bytes) { blank_pages.add(page) }
    }

    history.add(page, original else area.load_copy(page, edit bytes))
  }

  history.finish()

  // The reserve may be half erased.
  start = history.ledger.beginning.page
  span = Span { start, end: min(reach.end, area.ring.reserve_start(start)) }
  blank = blanks.first_unexplained(pairing, area, blank_pages, span)
  if span.end == reach.end
      and blank is some(page)
      and former_reserve(history.ledger, area, page, reach.end) is some(end) {
    return Survey { history, broken, blank_pages, end, damage: history.damage }
  }

  Survey { history, broken, blank_pages, end: span.end, damage: history.damage else blank }
}

// A failed trim that comes to read whole moves the reserve on, though a later try may have left it
// half erased. Returns the start of the `blank` page's block, if it could be that one.
fn former_reserve(ledger: Ledger, area: Backup, blank: Size, end: PageNumber) -> PageNumber? {
  claim if result is some(start) { start < end <= start + area.ring.reserve_size() }

  start = area.ring.block_start(blank)
  follows_trim = ledger.ends_with_trim() and try ledger.last_start() < start
  is_last = start < end <= start + area.ring.reserve_size()
  if follows_trim and is_last and area.copies.all(held => held.page < start) { start } else { none }
}

pub spec fn Survey.is_of(self, reach: Extent, ring: Ring) -> Bool {
  @end <= min(reach.end, ring.reserve_start(@history.ledger.beginning.page))
    and (@end == ring.reserve_start(@history.ledger.beginning.page)
      or reach.end - @end <= ring.reserve_size())
    and @history.ledger.end.page == reach.end
    and @history.ledger.beginning.page >= min(reach.start, reach.end)
    and (@damage is not none or @history.damage is none)
}
