// Reads the pages within the log's reach, and decides which commits are the log. `open` and
// `rescue` share this, so that they agree.

import ./blanks
import ./extent { Extent }
import ./flash { has_chip_failed }
import ./history { History }
import ./ledger { Ledger }
import ./pages { PageNumber }
import ./pairing { Pairing }
import ./protection { Span }
import ./reader { Reader }
import ./ring { Ring }

pub data Survey {
  history: History,
  broken: Set<Size>,       // The pages that aren't intact themselves.
  blank_pages: Set<Size>,  // Those of them that read as erased.
  end: PageNumber,         // Any pages from here on are what failed trims have left in a reserve.
  damage: Size?,           // A page that shows more harm than cuts could have done.
}

pub fn read_log(source: Reader, pairing: Pairing, reach: Extent, edit bytes: [u8]) -> Survey {
  claim if has_chip_failed() { fails }
  claim if succeeds { result.is_of(reach, source.ring) }

  // The commit that took a failed trim's place may have succeeded and then decayed, which mustn't
  // cost any other records.
  var latest = read_up_to(reach.end, source, pairing, reach, edit bytes)
  while latest.dropped_trim(source, reach.end, edit bytes) is some(trim) and trim > 0 {
    earlier = read_up_to(trim - 1, source, pairing, reach, edit bytes)

    // A log of two blocks may begin just after its trim, so that the next commit follows none.
    if earlier.history.ledger.commits.is_empty() { break }
    latest = earlier
  }

  if latest.is_usable(source) { return latest }

  // An earlier `open` may have returned a failed trim, while its later rival was unreadable. If the
  // log then reused what that trim freed, it's too late for the rival to take its place. Decay can
  // look just like reuse, so a commit only gives way if the chip shows that it failed.
  var newest = latest.history.ledger.last_start()
  while newest is some(start)
      and start > 0
      and was_passed_over(source, start, reach.end, edit bytes) {
    earlier = read_up_to(start - 1, source, pairing, reach, edit bytes)
    if earlier.is_usable(source)
        and earlier.history.trim is not none
        and earlier.dropped_trim(source, reach.end, edit bytes) is none {
      return earlier
    }

    newest = earlier.history.ledger.last_start()
  }

  latest
}

fn Survey.is_usable(self, source: Reader) -> Bool {
  reserve_start = source.ring.reserve_start(@history.ledger.beginning.page)
  @damage is none and not source.has_copy_from(reserve_start)
}

// Whether a later page was written by a log that didn't have the commit that begins at `start`.
fn was_passed_over(source: Reader, start: PageNumber, end: PageNumber, edit bytes: [u8]) -> Bool {
  claim if has_chip_failed() { fails }

  for page in start..end {
    header = source.load_page_or_copy(page, edit bytes) else continue
    if header.passes_over(start) { return true }
  }

  false
}

// Returns the newest commit's page, if that's a trim that the log went on without, and never came
// back to.
fn Survey.dropped_trim(self, source: Reader, end: PageNumber, edit bytes: [u8]) -> PageNumber? {
  claim if has_chip_failed() { fails }

  if not @history.ledger.ends_with_trim() { return none }

  trim = try @history.ledger.last_start()
  var is_dropped = false
  for page in trim..end {
    header = source.load_page_or_copy(page, edit bytes) else continue
    if header.previous_start == trim { return none }
    is_dropped = header.commit_start != trim and (is_dropped or header.passes_over(trim))
  }

  if is_dropped { trim } else { none }
}

// Reads the log as if no commit that starts after the page `latest_start` had finished.
pub fn read_up_to(
  latest_start: PageNumber,
  source: Reader,
  pairing: Pairing,
  reach: Extent,
  edit bytes: [u8],
) -> Survey {
  claim if has_chip_failed() { fails }
  claim if succeeds { result.is_of(reach, source.ring) }

  var history = History(reach.end, source.ring.block_start(reach.written_end), latest_start)
  var broken = Set<Size>(), blank_pages = Set<Size>()
  for page in reverse reach.start..reach.end {
    original = pages.load(source.ring, page, edit bytes)
    if original is none {
      broken.add(page)
      if pages.is_erased(bytes) { blank_pages.add(page) }
    }

    history.add(page, original else source.load_copy(page, edit bytes))
  }

  history.finish()

  // Blanks only matter in the block that's to be written with no erase, and so not in the reserve.
  beginning = history.ledger.beginning.page
  span = Span {
    start: max(beginning, source.ring.block_start(max(reach.end - 1, 0))),
    end: min(reach.end, source.ring.reserve_start(beginning)),
  }

  blank = blanks.first_unexplained(pairing, source, blank_pages, span)
  if span.end == reach.end
      and blank is some(page)
      and former_reserve(history.ledger, source, page, reach.end) is some(end) {
    return Survey { history, broken, blank_pages, end, damage: history.damage }
  }

  Survey { history, broken, blank_pages, end: span.end, damage: history.damage else blank }
}

// A failed trim that comes to read whole moves the reserve on, though a later try may have left it
// half erased. Returns the start of the `blank` page's block, if it could be that one.
fn former_reserve(ledger: Ledger, source: Reader, blank: Size, end: PageNumber) -> PageNumber? {
  claim if result is some(start) { start < end <= start + source.ring.reserve_size() }

  start = source.ring.block_start(blank)
  follows_trim = ledger.ends_with_trim() and try ledger.last_start() < start
  is_last = start < end <= start + source.ring.reserve_size()
  if follows_trim and is_last and not source.has_copy_from(start) { start } else { none }
}

pub spec fn Survey.is_of(self, reach: Extent, ring: Ring) -> Bool {
  @end <= min(reach.end, ring.reserve_start(@history.ledger.beginning.page))
    and (@end == ring.reserve_start(@history.ledger.beginning.page)
      or reach.end - @end <= ring.reserve_size())
    and @history.ledger.end.page == reach.end
    and @history.ledger.beginning.page >= min(reach.start, reach.end)
    and (@damage is not none or @history.damage is none)
}
