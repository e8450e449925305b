// Tells the blank pages that power cuts leave inside a log from those that mean damage.
//
// A blank page is one that reads as erased. A cut may have ruined it, or it may be in the end of a
// block that was given up for that reason.

import ./backup { Backup }
import ./pages { PageNumber }
import ./pairing { Pairing }
import ./protection { Span }

// Returns the first of the `blanks` in the log's `span` that no cut explains.
pub fn first_unexplained(pairing: Pairing, area: Backup, blanks: Set<Size>, span: Span) -> Size? {
  for start in pairing.block_start(span.start)..span.end by pairing.block_size() {
    // The block was written as far as the last page that isn't blank, or that has a copy.
    var written_end: PageNumber = min(start + pairing.block_size(), span.end)
    while written_end > start and blanks.has(written_end - 1) and not area.holds(written_end - 1) {
      written_end -= 1
    }

    // A whole block is never given up. The end of one needs no other sign that it was, since its
    // ruined page may have come to read whole.
    if written_end == start { return start }

    for page in max(start, span.start)..written_end {
      if blanks.has(page) and not may_be_ruined(pairing, page, written_end) { return page }
    }
  }

  none
}

// Whether the write of one of this page's partners may have begun. It needn't have left a mark, but
// any pages between `written_end` and it are blank too, so it has to have ruined them as well.
pub fn may_be_ruined(pairing: Pairing, page: PageNumber, written_end: PageNumber) -> Bool {
  pairing.partners(page).any(partner => {
    every other in written_end..partner { pairing.can_ruin(partner, other) }
  })
}
