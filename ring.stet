// The log area as a ring of blocks.
//
// The log's page numbers count on from lap to lap, so a later page always has a higher number, and
// a page or a copy that's left from an earlier lap can't pass for one of this lap's.

import ./flash { BlockCount, BlockPages, Geometry }
import ./pages { PageNumber }

pub type Ring {
  pub readonly blocks: BlockCount,
  pub readonly block_size: BlockPages,
  pub readonly page_count: Size,
}
  claim @page_count == @blocks * @block_size and @page_count < 1 << 32

pub fn Ring.new(geometry: Geometry) -> Ring {
  Ring {
    blocks: geometry.log_blocks,
    block_size: geometry.pages_per_log_block,
    page_count: geometry.pages(:log),
  }
}

// Returns the chip's own number for the log's `page`. A chip with no log area has no laps.
pub fn Ring.place(self, page: Size) -> Size {
  if @page_count == 0 { page } else { page % @page_count }
}

pub fn Ring.block_start(self, page: Size) -> Size { page - page % @block_size }

// One block is kept for the trim that frees others, unless it's the only one.
pub fn Ring.reserve_size(self) -> Size {
  if @blocks > 1 { @block_size } else { 0 }
}

// Returns the first page that records can't use, in a log that begins at this page.
pub fn Ring.reserve_start(self, beginning: Size) -> Int {
  @block_start(beginning) + @page_count - @reserve_size()
}

// Returns the start of the first block that has no page before this one.
pub fn Ring.next_block(self, page: PageNumber) -> Size {
  start = @block_start(page)
  if start == page { page } else { start + @block_size }
}

// Returns the chip's own number for the block that the log's `page` is in.
pub fn Ring.block_of(self, page: Size) -> Size { @place(page) / @block_size }

// Whether a block is freed when the log's beginning moves from one page to another.
pub fn Ring.frees_block(self, from: Size, to: Size) -> Bool {
  @blocks > 1 and @block_start(to) > @block_start(from)
}
