// Works out a log's state from its pages and the backup area together. It only reads.

import ./backup { Backup }
import ./flash { Flash, Geometry, has_chip_failed }
import ./history { History }
import ./pages { PageNumber }
import ./pairing { Pairing }
import ./problem { Problem }

// `broken` has the pages before `next_page` that aren't intact.
pub data Recovered { history: History, backup: Backup, next_page: Size, broken: Set<Size> }

pub fn scan(geometry: Geometry, pairing: Pairing) -> Recovered {
  claim Flash.write never called and Flash.erase never called
  claim if has_chip_failed() { fails }
  claim if succeeds {
    result.history.end == result.next_page and result.next_page <= geometry.pages(:log)
  }

  // Each page that has an intact copy keeps one, unless it can do without.
  claim if succeeds {
    any Backup.scan returned found {
      every held in found.copies {
        is_finished(pairing, result.broken, result.next_page, held.page)
          or result.backup.holds(held.page)
      }
    }
  }

  claim if succeeds {
    every held in result.backup.copies {
      held.awaits is none
        or held.awaits == pairing.exact_last_partner(held.page)
          and not is_torn(pairing, result.broken, held.page)
    }
  }

  var bytes = List.filled(geometry.page_size, u8(0))
  var area = Backup.scan(geometry, edit bytes)
  next_page = end_of_log(geometry, edit bytes)

  // A copy of a page that's still to be written would later be taken for that page's.
  if area.copies.first_where(held => held.page >= next_page) is some(orphan) {
    fail Problem.damaged(orphan.page)
  }

  var history = History(next_page), broken = Set<Size>(), first_erased: Size? = none
  for page in reverse 0..next_page {
    original = pages.load(:log, page, edit bytes)
    if original is none {
      if pages.is_erased(bytes) { first_erased = page }
      broken.add(page)
    }

    history.add(page, original else area.load_copy(page, edit bytes))
  }

  history.finish()

  // After an interrupted format, it wouldn't be safe to write what's left of a block.
  if (first_erased else history.damage) is some(page) { fail Problem.damaged(page) }

  area.settle(page => fate_of_copy(pairing, broken, next_page, page))
  Recovered { history, backup: area, next_page, broken }
}

// This searches from the back, so that an erased page can't hide written ones after it.
fn end_of_log(geometry: Geometry, edit bytes: [u8]) -> Size {
  for page in reverse 0..geometry.pages(:log) {
    Flash.read(:log, page, edit bytes)
    if not pages.is_erased(bytes) { return page + 1 }
  }

  0
}

// A release isn't saved anywhere, so this decides again whether the copy of `page` is needed.
pub fn fate_of_copy(
  pairing: Pairing,
  broken: Set<Size>,
  next_page: Size,
  page: PageNumber,
) -> backup.Fate {
  claim (result is :released) == is_finished(pairing, broken, next_page, page)
  claim if result is :released { pairing.exact_last_partner(page) < next_page }
  claim if result is :awaits(partner) { partner == pairing.exact_last_partner(page) }
  claim (result is :stranded) == is_torn(pairing, broken, page)

  if broken.has(page) or pairing.partners(page).any(each => broken.has(each)) { return :stranded }
  partner = pairing.last_partner(page)
  if partner >= next_page { :awaits(partner) } else { :released }
}

// Whether `page` and all of its partners are written and intact, so that it needs no copy.
pub spec fn is_finished(pairing: Pairing, broken: Set<Size>, next_page: Size, page: Size) -> Bool {
  start = page - page.floor_mod(pairing.block_size())
  page < next_page and not is_torn(pairing, broken, page) and every pair in pairing.pairs {
    if start + pair.lower == page { start + pair.upper < next_page }
  }
}

// Whether `page` or one of its partners is broken.
pub spec fn is_torn(pairing: Pairing, broken: Set<Size>, page: Size) -> Bool {
  start = page - page.floor_mod(pairing.block_size())
  broken.has(page) or any pair in pairing.pairs {
    start + pair.lower == page and broken.has(start + pair.upper)
  }
}
