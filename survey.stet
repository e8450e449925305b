// Reads the pages within the log's reach, and finds the log that they make. If a trim has failed,
// there may be several, and failed_trims.stet chooses among them.

import ./blanks
import ./extent { Extent }
import ./flash { has_chip_failed }
import ./history { History }
import ./ledger { Ledger }
import ./pages { PageNumber }
import ./pairing { Pairing }
import ./protection { Span }
import ./reader { Reader }
import ./ring { Ring }

pub data Survey {
  history: History,
  broken: Set<Size>,       // The pages that aren't intact themselves.
  blank_pages: Set<Size>,  // Those of them that read as erased.
  end: PageNumber,         // Any pages from here on are what failed trims have left in a reserve.
  damage: Size?,           // A page that shows more harm than cuts could have done.
}

// Reads the log as if no commit that starts after the page `latest_start` had finished.
pub fn read_up_to(
  latest_start: PageNumber,
  source: Reader,
  pairing: Pairing,
  reach: Extent,
  edit bytes: [u8],
) -> Survey {
  claim if has_chip_failed() { fails }
  claim if succeeds { result.is_of(reach, source.ring) }

  var history = History(reach.end, source.ring.block_start(reach.written_end), latest_start)
  var broken = Set<Size>(), blank_pages = Set<Size>()
  for page in reverse reach.start..reach.end {
    original = pages.load(source.ring, page, edit bytes)
    if original is none {
      broken.add(page)
      if pages.is_erased(bytes) { blank_pages.add(page) }
    }

    history.add(page, original else source.load_copy(page, edit bytes))
  }

  history.finish()

  // Blanks only matter in the block that's to be written with no erase, and so not in the reserve.
  beginning = history.ledger.beginning.page
  span = Span {
    start: max(beginning, source.ring.block_start(max(reach.end - 1, 0))),
    end: min(reach.end, source.ring.reserve_start(beginning)),
  }

  blank = blanks.first_unexplained(pairing, source, blank_pages, span)
  if span.end == reach.end
      and blank is some(page)
      and former_reserve(history.ledger, source, page, reach.end) is some(end) {
    return Survey { history, broken, blank_pages, end, damage: history.damage }
  }

  Survey { history, broken, blank_pages, end: span.end, damage: history.damage else blank }
}

// A failed trim that comes to read whole moves the reserve on, though a later try may have left it
// half erased. Returns the start of the `blank` page's block, if it could be that one.
fn former_reserve(ledger: Ledger, source: Reader, blank: Size, end: PageNumber) -> PageNumber? {
  claim if result is some(start) { start < end <= start + source.ring.reserve_size() }

  start = source.ring.block_start(blank)
  follows_trim = ledger.ends_with_trim() and try ledger.last_start() < start
  is_last = start < end <= start + source.ring.reserve_size()
  if follows_trim and is_last and not source.has_copy_from(start) { start } else { none }
}

pub spec fn Survey.is_of(self, reach: Extent, ring: Ring) -> Bool {
  @end <= min(reach.end, ring.reserve_start(@history.ledger.beginning.page))
    and (@end == ring.reserve_start(@history.ledger.beginning.page)
      or reach.end - @end <= ring.reserve_size())
    and @history.ledger.end.page == reach.end
    and @history.ledger.beginning.page >= min(reach.start, reach.end)
    and (@damage is not none or @history.damage is none)
}
