// Finds how far round the chip the log has got.
//
// A block only counts as reached if one of its pages is intact, or has a copy. Anything else in it
// may be decay, or what's left of an erase, so the log erases it before it writes there.

import ./backup { Backup }
import ./blanks
import ./flash { Flash, has_chip_failed }
import ./pages { PageNumber, header_size }
import ./pairing { Pairing }
import ./ring { Ring, lap_earlier_starts_block }

pub data Extent {
  start: PageNumber = 0,  // The pages before this one have been erased for later ones.
  written_end: PageNumber = 0,
  end: PageNumber = 0,   // This is past `written_end` if the rest of its block is given up.
  torn_ahead: Size = 0,  // How many pages of the next block may be torn ones of this lap.

  // The first page of each later block that has such pages, within a lap.
  torn_block_starts: List<PageNumber> = [],
}

// A block's first intact page, of any lap. If it has none, this counts the pages that may yet read
// whole. Stray bits with no header never will.
data Glance { intact: PageNumber? = none, torn_pages: Size = 0 }

pub spec fn Extent.is_on(self, ring: Ring) -> Bool {
  @written_end <= @end <= 1 << 54
    and @end <= @start + ring.page_count
    and ring.starts_block(@start)
    and @torn_ahead <= ring.reserve_size()
    and every start in @torn_block_starts { ring.starts_block(start) }
}

pub fn find(backup: Backup, pairing: Pairing, edit bytes: [u8]) -> Extent {
  proved require every held in backup.copies { held.page <= pages.max_address }
  claim if has_chip_failed() { fails }
  claim if succeeds { result.is_on(backup.ring) }

  ring = backup.ring
  var glances = glance_at_blocks(ring, edit bytes)
  furthest = last_readable(backup, glances) else return Extent {}

  // Decay may once have sent the log back a lap, to a block that only had copies left. If that
  // block now has pages of both laps, then the earlier lap's were written last.
  if page_of_earlier_lap(ring, ring.block_start(furthest), edit bytes) is some(page) {
    glances[ring.block_of(page)] = Glance { intact: page }
  }

  reached = last_readable(backup, glances) else return Extent {}
  block_start = ring.block_start(reached)
  block_end = block_start + ring.block_size

  // A page that has a copy was written, however it reads, and so was any before a written one.
  var written_end = reached + 1, first_blank = block_end
  for page in block_start..block_end {
    Flash.read(:log, ring.place(page), edit bytes)
    if pages.is_erased(bytes) {
      first_blank = min(first_blank, page)
    } else {
      written_end = max(written_end, page + 1)
    }
  }

  // A format starts at the chip's first block. If that has been erased, the log may have gone on
  // into it, and released the copy that was all that showed the next page here to be written.
  is_next_wiped = ring.blocks > 1 and glances[ring.block_of(block_end)].intact is none
  may_hide_page = is_next_wiped
    and ring.place(block_end) == 0
    and blanks.may_be_ruined(pairing, written_end, written_end + 1)

  // A written page that reads as erased may have been ruined by a cut. But its block may instead be
  // half erased, and then it wouldn't be safe to write the rest of it.
  is_given_up = first_blank < written_end or may_hide_page
  proof lap_earlier_starts_block(ring, block_end)
  Extent {
    start: max(block_end - ring.page_count, 0),
    written_end,
    end: if is_given_up { block_end } else { written_end },
    torn_ahead: if is_next_wiped { glances[ring.block_of(block_end)].torn_pages } else { 0 },
    torn_block_starts: torn_block_starts_after(ring, glances, block_start),
  }
}

fn last_readable(backup: Backup, glances: [Glance]) -> PageNumber? {
  proved require every held in backup.copies { held.page <= pages.max_address }
  proved require every glance in glances { glance.is_on(backup.ring) }
  claim (result else 0) <= pages.max_address

  (backup.copies.map(held => held.page) + glances.filter_map(glance => glance.intact)).max()
}

fn page_of_earlier_lap(ring: Ring, start: PageNumber, edit bytes: [u8]) -> PageNumber? {
  proved require start <= pages.max_address
  claim if succeeds and result is some(page) { page <= pages.max_address and ring.blocks > 0 }

  for page in start..start + ring.block_size {
    header = pages.load_at(:log, ring.place(page), edit bytes) else continue
    if header.address < page and ring.place(header.address) == ring.place(page) {
      return header.address
    }
  }

  none
}

fn torn_block_starts_after(ring: Ring, glances: [Glance], last: PageNumber) -> List<PageNumber> {
  proved require glances.size == ring.blocks
    and ring.starts_block(last)
    and last <= pages.max_address
  claim every start in result { ring.starts_block(start) }

  var starts = List<PageNumber>()
  for start in last + ring.block_size..last + ring.page_count by ring.block_size {
    if glances[ring.block_of(start)].torn_pages > 0 { starts.push(start) }
  }

  starts
}

fn glance_at_blocks(ring: Ring, edit bytes: [u8]) -> List<Glance> {
  claim if succeeds {
    result.size == ring.blocks and every glance in result { glance.is_on(ring) }
  }

  var glances = List<Glance>()
  for block in 0..ring.blocks {
    glances.push(glance_at(ring, block * ring.block_size, edit bytes))
  }

  glances
}

fn glance_at(ring: Ring, start: PageNumber, edit bytes: [u8]) -> Glance {
  claim if succeeds { result.is_on(ring) }

  var torn_pages: Size = 0
  for place in start..start + ring.block_size {
    if pages.load_at(:log, place, edit bytes) is some(header)
        and ring.place(header.address) == place {
      return Glance { intact: header.address }
    }

    if not pages.is_erased(bytes.first_items(header_size)) { torn_pages += 1 }
  }

  Glance { torn_pages }
}

spec fn Glance.is_on(self, ring: Ring) -> Bool {
  (@intact else 0) <= pages.max_address and @torn_pages <= ring.block_size
}
