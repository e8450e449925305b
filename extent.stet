// Finds how far round the chip the log has got.
//
// A block only counts as reached if one of its pages is intact, or has a copy. Anything else in it
// may be decay, or what's left of an erase, so the log erases it before it writes there.

import ./backup { Backup }
import ./blanks
import ./flash { Flash, has_chip_failed }
import ./pages { PageNumber, header_size }
import ./pairing { Pairing }
import ./ring { Ring }

pub data Extent {
  start: PageNumber = 0,  // The pages before this one have been erased for later ones.
  written_end: PageNumber = 0,
  end: PageNumber = 0,   // This is past `written_end` if the rest of its block is given up.
  torn_ahead: Size = 0,  // How many pages of the next block may be torn ones of this lap.
}

pub spec fn Extent.is_on(self, ring: Ring) -> Bool {
  @written_end <= @end <= 1 << 54
    and @end <= @start + ring.page_count
    and ring.starts_block(@start)
    and @torn_ahead <= ring.reserve_size()
}

pub fn find(area: Backup, pairing: Pairing, edit bytes: [u8]) -> Extent {
  proved require every held in area.copies { held.page <= pages.max_address }
  claim if has_chip_failed() { fails }
  claim if succeeds { result.is_on(area.ring) }

  ring = area.ring
  reached = page_of_last_block(area, edit bytes) else return Extent {}
  block_start = ring.block_start(reached)
  block_end = block_start + ring.block_size

  // A page that has a copy was written, however it reads, and so was any before a written one.
  var written_end = reached + 1, first_blank = block_end
  for page in block_start..block_end {
    Flash.read(:log, ring.place(page), edit bytes)
    if pages.is_erased(bytes) {
      first_blank = min(first_blank, page)
    } else {
      written_end = max(written_end, page + 1)
    }
  }

  // A format starts at the chip's first block. If that has been erased, the log may have gone on
  // into it, and released the copy that was all that showed the next page here to be written.
  is_next_wiped = ring.blocks > 1 and first_intact(ring, block_end, edit bytes) is none
  may_hide_page = is_next_wiped
    and ring.place(block_end) == 0
    and blanks.may_be_ruined(pairing, written_end, written_end + 1)

  // A written page that reads as erased may have been ruined by a cut. But its block may instead be
  // half erased, and then it wouldn't be safe to write the rest of it.
  is_given_up = first_blank < written_end or may_hide_page
  Extent {
    start: max(block_end - ring.page_count, 0),
    written_end,
    end: if is_given_up { block_end } else { written_end },
    torn_ahead: if is_next_wiped { torn_pages(ring, block_end, edit bytes) } else { 0 },
  }
}

// Returns a written page of the last block that the log reached, with no copied page after it.
fn page_of_last_block(area: Backup, edit bytes: [u8]) -> PageNumber? {
  proved require every held in area.copies { held.page <= pages.max_address }
  claim if succeeds and result is some(page) { page <= pages.max_address }

  var found = area.copies.map(held => held.page)
  for block in 0..area.ring.blocks {
    if first_intact(area.ring, block * area.ring.block_size, edit bytes) is some(page) {
      found.push(page)
    }
  }

  found.max()
}

// Returns the first intact page, of any lap, in the chip's block where the log's `start` goes.
fn first_intact(ring: Ring, start: PageNumber, edit bytes: [u8]) -> PageNumber? {
  claim if succeeds and result is some(page) { page <= pages.max_address }

  for page in start..start + ring.block_size {
    header = pages.load_at(:log, ring.place(page), edit bytes) else continue
    if ring.place(header.address) == ring.place(page) { return header.address }
  }

  none
}

// Counts the pages that may yet read whole, in a block that has no intact one. Stray bits with no
// header never will.
fn torn_pages(ring: Ring, start: PageNumber, edit bytes: [u8]) -> Size {
  claim if succeeds { result <= ring.block_size }

  var count: Size = 0
  for page in start..start + ring.block_size {
    Flash.read(:log, ring.place(page), edit bytes)
    if not pages.is_erased(bytes.first_items(header_size)) { count += 1 }
  }

  count
}
