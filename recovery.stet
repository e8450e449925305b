// Works out a log's state from its pages and the backup area together. It only reads.

import ./backup { Backup }
import ./flash { Flash, Geometry, has_chip_failed }
import ./pages { Header, PageNumber }
import ./pairing { Pairing }
import ./problem { Problem }
import ./protection { Span }

// What the log area's pages have shown, as they're read in order.
pub type History {
  pub readonly commit_count: Size = 0,
  pub readonly record_pages: Size = 0,
  pub readonly padding_pages: Size = 0,
  pub readonly last_commit: Span = Span { start: 0, end: 0 },

  // The gaps between commits that have more in them than padding, in order. Readers skip them.
  pub readonly abandoned: List<Span> = [],

  // Every page from this one on could be read, or else its copy could.
  readable_from: Size = 0,
  padding_in_gap: Size = 0,

  // The end of the last commit or padding.
  pub readonly counted_until: Size = 0,
}
  // No page is counted twice.
  claim @record_pages + @padding_pages <= @counted_until
  claim @commit_count <= @last_commit.end <= @counted_until

  // The last commit can be taken out of the counts again.
  claim 0 <= @last_commit.end - @last_commit.start <= @record_pages
  claim @commit_count <= @last_commit.start + 1

// `broken` has the pages before `next_page` that aren't intact.
pub data Recovered { history: History, backup: Backup, next_page: Size, broken: Set<Size> }

pub fn scan(geometry: Geometry, pairing: Pairing) -> Recovered {
  claim Flash.write never called and Flash.erase never called
  claim if has_chip_failed() { fails }
  claim if succeeds {
    result.history.counted_until <= result.next_page <= geometry.pages(:log)
  }

  // Each page that has an intact copy keeps one, unless it can do without.
  claim if succeeds {
    any Backup.scan returned found {
      every held in found.copies {
        is_finished(pairing, result.broken, result.next_page, held.page)
          or result.backup.holds(held.page)
      }
    }
  }

  claim if succeeds {
    every held in result.backup.copies {
      held.awaits is none
        or held.awaits == pairing.exact_last_partner(held.page)
          and not is_torn(pairing, result.broken, held.page)
    }
  }

  var bytes = List.filled(geometry.page_size, u8(0))
  var area = Backup.scan(geometry, edit bytes)
  next_page = end_of_log(geometry, edit bytes)

  // A copy of a page that's still to be written would later be taken for that page's.
  if area.copies.first_where(held => held.page >= next_page) is some(orphan) {
    fail Problem.damaged(orphan.page)
  }

  var history = History {}, broken = Set<Size>()
  for page in 0..next_page {
    original = pages.load(:log, page, edit bytes)
    if original is none {
      // A format was interrupted, so it wouldn't be safe to write what's left of this block.
      if pages.is_erased(bytes) { fail Problem.damaged(page) }
      broken.add(page)
    }

    history.add(page, original else area.load_copy(page, edit bytes))
  }

  history.close_gap(next_page)
  area.settle(page => fate_of_copy(pairing, broken, next_page, page))
  Recovered { history, backup: area, next_page, broken }
}

// This searches from the back, so that an erased page can't hide written ones after it.
fn end_of_log(geometry: Geometry, edit bytes: [u8]) -> Size {
  for page in reverse 0..geometry.pages(:log) {
    Flash.read(:log, page, edit bytes)
    if not pages.is_erased(bytes) { return page + 1 }
  }

  0
}

// A release isn't saved anywhere, so this decides again whether the copy of `page` is needed.
pub fn fate_of_copy(
  pairing: Pairing,
  broken: Set<Size>,
  next_page: Size,
  page: PageNumber,
) -> backup.Fate {
  claim (result is :released) == is_finished(pairing, broken, next_page, page)
  claim if result is :released { pairing.exact_last_partner(page) < next_page }
  claim if result is :awaits(partner) { partner == pairing.exact_last_partner(page) }
  claim (result is :stranded) == is_torn(pairing, broken, page)

  if broken.has(page) or pairing.partners(page).any(each => broken.has(each)) { return :stranded }
  partner = pairing.last_partner(page)
  if partner >= next_page { :awaits(partner) } else { :released }
}

// Whether `page` and all of its partners are written and intact, so that it needs no copy.
pub spec fn is_finished(pairing: Pairing, broken: Set<Size>, next_page: Size, page: Size) -> Bool {
  start = page - page.floor_mod(pairing.block_size())
  page < next_page and not is_torn(pairing, broken, page) and every pair in pairing.pairs {
    if start + pair.lower == page { start + pair.upper < next_page }
  }
}

// Whether `page` or one of its partners is broken.
pub spec fn is_torn(pairing: Pairing, broken: Set<Size>, page: Size) -> Bool {
  start = page - page.floor_mod(pairing.block_size())
  broken.has(page) or any pair in pairing.pairs {
    start + pair.lower == page and broken.has(start + pair.upper)
  }
}

// Takes the next page's header, or none if neither the page nor a copy is intact.
fn History.add(edit self, page: Size, found: Header?) {
  proved require @counted_until <= page and page + 1 < 1 << 32
  proved require if found is some(header) { header.commit_start <= page }
  claim @counted_until <= page + 1

  header = found else {
    @readable_from = page + 1
    return
  }

  if header.kind is :padding {
    @padding_pages += 1
    @padding_in_gap += 1
    @counted_until = page + 1
    return
  }

  // An interrupted commit's number is used again, so a jump means that an acknowledged one is gone.
  is_repeat = header.commit == @commit_count - 1
  if header.commit != @commit_count and not is_repeat { fail Problem.damaged(page) }

  if header.kind is :last_records and header.commit_start >= @readable_from {
    if header.commit_start < @counted_until { fail Problem.damaged(page) }
    if is_repeat { @drop_last_commit() }
    @close_gap(header.commit_start)
    @counted_until = page + 1
    @last_commit = Span { start: header.commit_start, end: page + 1 }
    @commit_count += 1
    @record_pages += page + 1 - header.commit_start
  }
}

// A torn page can fail one read and pass a later one. So a commit may be whole now, though an
// earlier recovery dropped it and gave its number to the next. It stays dropped, as part of the
// gap.
fn History.drop_last_commit(edit self) {
  proved require @commit_count > 0

  @commit_count -= 1
  @record_pages -= @last_commit.end - @last_commit.start
  @last_commit.end = @last_commit.start
}

fn History.close_gap(edit self, end: PageNumber) {
  start = @last_commit.end
  if end - start > @padding_in_gap { @abandoned.push(Span { start, end }) }
  @padding_in_gap = 0
}
