// Tells the blank pages that power cuts leave inside a log from those that mean damage.
//
// A blank page is one that reads as erased. A cut may have ruined it, or it may be in the end of a
// block that was given up for that reason.

import ./pages { PageNumber }
import ./pairing { Pairing }
import ./protection { Span }
import ./reader { Reader }

// Returns the first of the `blanks` in `span` that no cut explains. The span is part of one block.
pub fn first_unexplained(pairing: Pairing, source: Reader, blanks: Set<Size>, span: Span) -> Size? {
  // The block was written as far as the last page that isn't blank, or that has a copy.
  var written_end = span.end
  while written_end > span.start
      and blanks.has(written_end - 1)
      and not source.has_copy(written_end - 1) {
    written_end -= 1
  }

  for page in span.start..written_end {
    if blanks.has(page) and not may_be_ruined(pairing, page, written_end) { return page }
  }

  none
}

// Whether the write of one of this page's partners may have begun. It needn't have left a mark, but
// any pages between `written_end` and it are blank too, so it has to have ruined them as well.
pub fn may_be_ruined(pairing: Pairing, page: PageNumber, written_end: PageNumber) -> Bool {
  pairing.partners(page).any(partner => {
    every other in written_end..partner { pairing.can_ruin(partner, other) }
  })
}
