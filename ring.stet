// The log area as a ring of blocks.
//
// The log's page numbers count on from lap to lap, so a later page always has a higher number, and
// a page or a copy that's left from an earlier lap can't pass for one of this lap's.

import ./flash { BlockCount, BlockPages, Geometry }
import ./pages { PageNumber }

pub type Ring {
  pub readonly blocks: BlockCount,
  pub readonly block_size: BlockPages,
  pub readonly page_count: Size,
}
  claim @page_count == @blocks * @block_size and @page_count < 1 << 32

pub fn Ring.new(geometry: Geometry) -> Ring {
  Ring {
    blocks: geometry.log_blocks,
    block_size: geometry.pages_per_log_block,
    page_count: geometry.pages(:log),
  }
}

// Returns the chip's own number for the log's `page`. A chip with no log area has no laps.
pub fn Ring.place(self, page: Size) -> Size {
  if @page_count == 0 { page } else { page % @page_count }
}

pub fn Ring.block_start(self, page: Size) -> Size {
  claim @starts_block(result) and result <= page < result + @block_size

  page - page % @block_size
}

// One block is kept for the trim that frees others, unless it's the only one.
pub fn Ring.reserve_size(self) -> Size {
  if @blocks > 1 { @block_size } else { 0 }
}

// Returns the first page that records can't use, in a log that begins at this page.
pub fn Ring.reserve_start(self, beginning: Size) -> Int {
  claim result >= 0 and @starts_block(result)

  @block_start(beginning) + @page_count - @reserve_size()
}

// Returns the start of the first block that has no page before this one.
pub fn Ring.next_block(self, page: PageNumber) -> Size {
  claim @starts_block(result) and page <= result < page + @block_size

  start = @block_start(page)
  if start == page { page } else { start + @block_size }
}

// Returns the start of the first block from `start` on that isn't among these, which are in order.
pub fn Ring.end_of_run(self, start: Size, starts: [PageNumber]) -> Size {
  claim if @starts_block(start) { @starts_block(result) }

  var end = start
  for each in starts {
    if each == end { end = each + @block_size }
  }

  end
}

// Returns the chip's own number for the block that the log's `page` is in.
pub fn Ring.block_of(self, page: Size) -> Size { @place(page) / @block_size }

// Whether a block is freed when the log's beginning moves from one page to another.
pub fn Ring.frees_block(self, from: Size, to: Size) -> Bool {
  @blocks > 1 and @block_start(to) > @block_start(from)
}

pub spec fn Ring.starts_block(self, page: Int) -> Bool { page % @block_size == 0 }

pub proof fn block_starts_are_apart(ring: Ring, earlier: Int, later: Int) {
  require 0 <= earlier and ring.starts_block(earlier) and ring.starts_block(later)
  claim if earlier < later { earlier + ring.block_size <= later }
}

pub proof fn lap_earlier_starts_block(ring: Ring, start: Int) {
  require start >= 0 and ring.starts_block(start)
  claim ring.starts_block(max(start - ring.page_count, 0))
}

// Pages of different blocks, within one lap of `oldest`, are in different blocks of the chip.
pub proof fn blocks_of_a_lap_differ(ring: Ring, oldest: Int, page: Int, start: Int) {
  require 0 <= oldest <= page < start < oldest + ring.page_count
  require ring.starts_block(oldest) and ring.starts_block(start)
  claim page % ring.page_count / ring.block_size != start % ring.page_count / ring.block_size

  size = ring.block_size
  prove oldest / size <= page / size < start / size
  prove start / size < oldest / size + ring.blocks
  block_of_place(page, ring.blocks, size)
  block_of_place(start, ring.blocks, size)
}

proof fn block_of_place(page: Int, blocks: Int, size: Int) {
  require page >= 0 and blocks > 0 and size > 0
  claim page % (blocks * size) / size == page / size % blocks
}
