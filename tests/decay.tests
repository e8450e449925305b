// Pages that go bad while the log is open. Reading has to give every record, unless a page of
// acknowledged records is gone, and then it has to say so and give nothing from there on.

import ../flash { Flash, Geometry }
import ../pairlog { Problem, RecordLog }
import ../simulator { Chip }
import ./support/chips { filling }

type PageCount = Int where 1 <= it <= 3
type Page = Int where 0 <= it < 32

// Each commit is one record, of this many pages. With no backup area, the commits pad.
fn check_decay(page_counts: [PageCount], decayed: Set<Page>) {
  geometry = Geometry { ..chips.staggered(), log_blocks: 5, backup_blocks: 0 }
  with Flash = Chip(geometry) {
    var log = RecordLog.format(geometry), readable = List<List<u8>>(), first_lost: Page? = none
    for index, page_count in page_counts {
      start = 32 - log.report().free_pages
      if start + page_count > 32 { break }

      record = filling(page_count, u8(index))
      log.append(record)
      _ = log.commit()
      first_lost =
        first_lost else decayed.keys().filter(page => start <= page < start + page_count).min()
      if first_lost is none { readable.push(record) }
    }

    for page in decayed { Flash.garble(:log, page) }

    var found = List<List<u8>>()
    var reported: Size? = none
    log.each_record(record => found.push(record)) catch Problem(:damaged(page)) { reported = page }

    expect found == readable and (reported is none) == (first_lost is none)

    // The failure says that the damage is at or before a page.
    if reported is some(page) and first_lost is some(lost) {
      expect lost <= page and decayed.has(page)
    }
  }
}

test "whichever two pages decay, reading fails only if one of them has records" {
  check_decay([1, 2, 3, 1, 1, 3, 2, 1], Set.of([each(0..32), each(0..32)]))
}

test "for any commits, reading fails only if a page that has decayed has records" (
  page_counts: List<PageCount>,
  decayed: Set<Page>,
) {
  check_decay(page_counts, decayed)
}
