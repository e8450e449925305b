// Works out a log's state from its pages and the backup area together. It only reads.

import ./backup { Backup, Fate }
import ./extent { Extent }
import ./failed_trims { Threat }
import ./flash { Flash, Geometry, has_chip_failed }
import ./history { History }
import ./ledger { Ledger }
import ./pages { PageNumber }
import ./pairing { Pairing }
import ./problem { Problem }
import ./protection { Span }
import ./reader { Reader }
import ./ring { Ring }
import ./survey { Survey }

pub data Recovered {
  history: History,
  backup: Backup,
  next_page: Size = 0,
  broken: Set<Size> = Set(),  // The pages before `next_page` that aren't intact.

  // The pages of the log's commits that have no copy, and have a partner that isn't written.
  exposed: List<PageNumber> = [],

  // How many pages failed writes have left in the next block, and the first page of each block
  // ahead that may have such pages.
  torn_ahead: Size = 0,
  torn_block_starts: List<PageNumber> = [],

  threat: Threat = :nothing_torn,
}

// A log with no commits is described as it will be once the chip is erased, which the caller has to
// do. Whatever is on it may be the work of an interrupted erase, so none of it is refused.
pub fn scan(geometry: Geometry, pairing: Pairing) -> Recovered {
  claim Flash.write never called and Flash.erase never called
  claim if has_chip_failed() { fails }
  claim if succeeds {
    result.history.ledger.end.page
        == result.next_page
        <= Ring(geometry).reserve_start(result.history.ledger.beginning.page)
      and result.history.damage is none
  }

  claim if succeeds { result.backup.block_count() == geometry.backup_blocks }
  claim if succeeds {
    result.next_page <= 1 << 54
      and result.torn_ahead <= Ring(geometry).reserve_size()
      and every start in result.torn_block_starts { Ring(geometry).starts_block(start) }
  }

  // A log is only called empty if its pages showed no records, and no sign of lost ones.
  claim if succeeds {
    any failed_trims.choose_log returned found {
      found.history.damage is none
        and found.history.ledger.record_pages() == result.history.ledger.record_pages()
    }
  }

  claim if succeeds and result.history.ledger.record_pages() == 0 {
    result.next_page == 0
      and result.exposed.is_empty()
      and result.torn_ahead == 0
      and result.torn_block_starts.is_empty()
  }

  claim if succeeds {
    covers(pairing, result.backup, result.history.recent, result.next_page, result.exposed)
      and every page in result.exposed { page < result.next_page }
  }

  // Each page whose copy the scan held keeps one, unless it can do without, or has been freed.
  claim if succeeds and result.history.ledger.record_pages() > 0 {
    any Backup.scan returned found {
      every held in found.copies {
        is_finished(pairing, result.broken, result.next_page, held.page)
          or result.backup.holds(held.page)
          or held.page < found.ring.block_start(result.history.ledger.beginning.page)
      }
    }
  }

  claim if succeeds {
    every held in result.backup.copies {
      held.awaits is none
        or held.awaits == pairing.exact_last_partner(held.page)
          and not is_torn(pairing, result.broken, held.page)
    }
  }

  var bytes = List.filled(geometry.page_size, u8(0))
  var backup = Backup.scan(geometry, edit bytes)
  reach = extent.find(backup, pairing, edit bytes)
  source = backup.reader()
  var found = failed_trims.choose_log(source, pairing, reach, edit bytes)
  ring = backup.ring
  beginning = found.history.ledger.beginning.page
  if backup.disputed.max() is some(page) and page >= beginning {
    fail Problem.damaged(ring.place(page))
  }

  if found.history.ledger.record_pages() == 0 and found.history.damage is none {
    refuse_retired_layout(geometry, edit bytes)
    backup.settle(_ => :released)
    return Recovered { history: History(0), backup }
  }

  if found.damage is some(page) { fail Problem.damaged(ring.place(page)) }

  // What failed trims have left in the reserve isn't part of the log, and the next one erases it.
  overrun = reach.end - found.end
  if overrun > 0 {
    found = leave_reserve(found.history.ledger, found.end, source, pairing, reach, edit bytes)
  }

  Survey { history, broken, blank_pages, .. } = take found
  next_page = history.ledger.end.page

  torn_ahead = if overrun > 0 { overrun } else { reach.torn_ahead }
  oldest = ring.block_start(beginning)
  threat = failed_trims.threat(history, backup.copies, broken, oldest, torn_ahead)

  // A trim may not be protected yet. If a cut ruined it, the blocks that it freed would be needed.
  may_be_undone = history.ledger.ends_with_trim() or threat is :may_need_freed_copy
  if not may_be_undone { backup.release_before(oldest) }
  backup.settle(page => fate_of_copy(pairing, broken, next_page, page))

  // The reserve will be erased, so its pages don't show that the block before it was given up.
  var written_end: PageNumber = min(reach.written_end, next_page)
  while overrun > 0 and written_end > beginning and blank_pages.has(written_end - 1) {
    written_end -= 1
  }

  spans = history.recent + markers(backup, written_end, next_page, edit bytes)
  exposed = exposed_pages(pairing, backup, spans, written_end)
  Recovered {
    history,
    backup,
    next_page,
    broken,
    exposed,
    torn_ahead,
    torn_block_starts: reach.torn_block_starts,
    threat,
  }
}

// Reads the same log again, as far as `end`, where the failed trims start.
fn leave_reserve(
  ledger: Ledger,
  end: PageNumber,
  source: Reader,
  pairing: Pairing,
  reach: Extent,
  edit bytes: [u8],
) -> Survey {
  claim if has_chip_failed() { fails }
  claim if succeeds {
    shorter = result.history.ledger
    result.history.damage is none
      and shorter.beginning.page == ledger.beginning.page
      and shorter.end.page == end
      and shorter.record_pages() == ledger.record_pages()
  }

  shorter = Extent { ..reach, written_end: end, end }
  found = survey.read_up_to(ledger.last_start() else end, source, pairing, shorter, edit bytes)
  is_same = found.history.damage is none
    and found.history.ledger.beginning.page == ledger.beginning.page
    and found.history.ledger.record_pages() == ledger.record_pages()
  if not is_same { fail Problem.damaged(source.ring.place(end)) }
  found
}

// Records in the retired layout can't be read, but they mustn't be erased as if they were none.
fn refuse_retired_layout(geometry: Geometry, edit bytes: [u8]) {
  claim if has_chip_failed() { fails }

  for page in 0..geometry.pages(:log) {
    Flash.read(:log, page, edit bytes)
    if pages.is_in_retired_layout(bytes) { fail Problem.damaged(page) }
  }
}

// Padding only starts a block where `open` wrote it to mark the one before as given up. Returns
// that page if it starts the last block, since a cut may have come before it was protected.
fn markers(
  backup: Backup,
  written_end: PageNumber,
  next_page: PageNumber,
  edit bytes: [u8],
) -> List<Span> {
  claim if has_chip_failed() { fails }
  claim if succeeds {
    every span in result { span.end <= next_page }
  }

  start = backup.ring.block_start(written_end)
  is_marker = start < next_page
    and backup.reader().load_page_or_copy(start, edit bytes)?.kind is some(:padding)
  if is_marker { [Span { start, end: start + 1 }] } else { [] }
}

fn exposed_pages(
  pairing: Pairing,
  backup: Backup,
  spans: [Span],
  written_end: Size,
) -> List<PageNumber> {
  claim every page in result {
    any span in spans { page < span.end }
  }

  claim covers(pairing, backup, spans, written_end, result)

  var exposed = List<PageNumber>()
  for done, span in spans {
    invariant covers(pairing, backup, spans[..done], written_end, exposed)

    exposed += protection.exposed_pages(pairing, span, written_end)
      .filter(page => not backup.holds(page))
  }

  exposed
}

// Whether `exposed` has each page of these spans that has no copy, and has a partner from `next`
// on.
spec fn covers(
  pairing: Pairing,
  backup: Backup,
  spans: [Span],
  next: Size,
  exposed: [PageNumber],
) -> Bool {
  every span in spans {
    every page in span.start..span.end {
      pairing.exact_last_partner(page) < next or backup.holds(page) or exposed.has(page)
    }
  }
}

// A release isn't saved anywhere, so this decides again whether the copy of `page` is needed.
pub fn fate_of_copy(
  pairing: Pairing,
  broken: Set<Size>,
  next_page: Size,
  page: PageNumber,
) -> Fate {
  claim (result is :released) == is_finished(pairing, broken, next_page, page)
  claim if result is :released { pairing.exact_last_partner(page) < next_page }
  claim if result is :awaits(partner) { partner == pairing.exact_last_partner(page) }
  claim (result is :stranded) == is_torn(pairing, broken, page)

  if broken.has(page) or pairing.partners(page).any(each => broken.has(each)) { return :stranded }
  partner = pairing.last_partner(page)
  if partner >= next_page { :awaits(partner) } else { :released }
}

// Whether `page` and all of its partners are written and intact, so that it needs no copy.
pub spec fn is_finished(pairing: Pairing, broken: Set<Size>, next_page: Size, page: Size) -> Bool {
  start = page - page.floor_mod(pairing.block_size())
  page < next_page and not is_torn(pairing, broken, page) and every pair in pairing.pairs {
    if start + pair.lower == page { start + pair.upper < next_page }
  }
}

// Whether `page` or one of its partners is broken.
pub spec fn is_torn(pairing: Pairing, broken: Set<Size>, page: Size) -> Bool {
  start = page - page.floor_mod(pairing.block_size())
  broken.has(page) or any pair in pairing.pairs {
    start + pair.lower == page and broken.has(start + pair.upper)
  }
}
