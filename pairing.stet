// A checked pairing table, which says how long each page of the log area is in danger.

import ./flash { Geometry, Pair }
import ./pages { PageNumber }

// A pair whose pages are out of order, or outside the block.
pub data BadPair { pair: Pair }

BadPair is Shown {
  fn text(self) -> Text {
    "pages {@pair.lower} and {@pair.upper} aren't an earlier and a later page of one block"
  }
}

// `last_partners` has an entry for each position in a block: the last position whose write can ruin
// it, or its own if there's none.
pub type Pairing { pub readonly pairs: List<Pair>, last_partners: List<Size> }
  where 1 <= last_partners.size <= 1 << 14
  claim every position, last in @last_partners { position <= last < @last_partners.size }
  claim every pair in @pairs {
    pair.lower < @last_partners.size
      and pair.upper <= @last_partners[pair.lower] < @last_partners.size
  }

  // No page is thought to be in danger for longer than the table says, which would waste writes.
  claim every position, last in @last_partners {
    last == position or any pair in @pairs { pair.lower == position and pair.upper == last }
  }

pub fn Pairing.new(geometry: Geometry) -> Pairing {
  claim succeeds
    == every pair in geometry.pairs { pair.lower < pair.upper < geometry.pages_per_log_block }

  claim if succeeds {
    result.pairs == geometry.pairs and result.block_size() == geometry.pages_per_log_block
  }

  var last_partners: List<Size> = List.filled_by(geometry.pages_per_log_block, position => position)
  for pair in geometry.pairs {
    if not (pair.lower < pair.upper < last_partners.size) { fail BadPair { pair } }
    last_partners[pair.lower] = max(last_partners[pair.lower], pair.upper)
  }

  Pairing { pairs: geometry.pairs, last_partners }
}

pub fn Pairing.block_size(self) -> Size { @last_partners.size }

// Returns the first page of the block that `page` is in.
pub fn Pairing.block_start(self, page: Size) -> Size { page - page % @block_size() }

// Returns the later pages whose writes can ruin `page`.
pub fn Pairing.partners(self, page: PageNumber) -> List<Size> {
  start = @block_start(page)
  @pairs.filter(pair => start + pair.lower == page).map(pair => Size(start + pair.upper))
}

// Whether the write of `upper` can ruin `page`.
pub fn Pairing.can_ruin(self, upper: Size, page: Size) -> Bool {
  start = @block_start(page)
  @pairs.any(pair => start + pair.lower == page and start + pair.upper == upper)
}

// Returns the last page whose write can ruin `page`, or `page` itself if there's none.
pub fn Pairing.last_partner(self, page: PageNumber) -> Size {
  claim result == @exact_last_partner(page)
  claim page <= result < @block_start(page) + @block_size()
  claim every pair in @pairs {
    if @block_start(page) + pair.lower == page { @block_start(page) + pair.upper <= result }
  }

  @block_start(page) + @last_partners[page % @block_size()]
}

// The same for claims. It can't overflow, so a claim about every page says something about each.
pub spec fn Pairing.exact_last_partner(self, page: Int) -> Int {
  position = page.floor_mod(@last_partners.size)
  page - position + @last_partners[position]
}

// Whether the first `page_count` pages have no partners beyond them.
pub spec fn Pairing.stays_within(self, page_count: Int) -> Bool {
  every page in 0..page_count { @exact_last_partner(page) < page_count }
}
