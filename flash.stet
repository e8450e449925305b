// What the log needs from a chip: its shape, its pairing table, and three operations.

pub module

// The log area has paired pages. The backup area has none, as with blocks that store one bit in
// each cell. Each area numbers its own pages and blocks from 0.
pub type Area = log | backup

// An operation didn't finish, and may have been done in part.
pub type Fault = power_lost | device_error

Fault is Shown {
  fn text(self) -> Text {
    match self {
      :power_lost => "the chip lost power"
      :device_error => "the chip reported an error"
    }
  }
}

pub const erased_byte: u8 = 0xff

pub port Flash {
  // Reads a whole page. A page that error correction can't mend isn't a fault, since recovery
  // expects those: give its bytes as they are, or zeros.
  read(area: Area, page: Size, edit into: [u8]) fails Fault

  // Writes a whole page. The log writes a block's pages in order, and once each between erases.
  write(area: Area, page: Size, bytes: [u8]) keeps fails Fault

  erase(area: Area, block: Size) keeps fails Fault
}

internal spec fn has_chip_failed() -> Bool {
  Flash.read failed _ or Flash.write failed _ or Flash.erase failed _
}

// Two pages of a block that share their cells, by their positions in it. An interrupted write of
// `upper` can ruin `lower`.
pub data Pair { lower: Size, upper: Size }

// A page's header counts bytes in 16 bits and a lap's pages in 32, and a trim takes 52 bytes, which
// sets these limits.
pub type PageSize = Int where 52 <= it <= 1 << 16
pub type BlockPages = Int where 1 <= it <= 1 << 14
pub type BlockCount = Int where 0 <= it < 1 << 18

// A chip as its datasheet describes it. Every block of the log area has the same pairs. A page may
// be in no pair, or in several if more than two pages share their cells.
pub data Geometry {
  page_size: PageSize,
  log_blocks: BlockCount,
  pages_per_log_block: BlockPages,
  backup_blocks: BlockCount,
  pages_per_backup_block: BlockPages,
  pairs: List<Pair>,
}

pub fn Geometry.blocks(self, area: Area) -> BlockCount {
  match area {
    :log => @log_blocks
    :backup => @backup_blocks
  }
}

pub fn Geometry.pages_per_block(self, area: Area) -> BlockPages {
  match area {
    :log => @pages_per_log_block
    :backup => @pages_per_backup_block
  }
}

pub fn Geometry.pages(self, area: Area) -> Size { @blocks(area) * @pages_per_block(area) }

// Returns the table that many two-bit chips use: 0 with 2, 1 with 4, 3 with 6, 5 with 8 and so on.
pub fn staggered_pairs(pages_per_block: BlockPages) -> List<Pair> {
  require pages_per_block % 2 == 0

  List.filled_by(pages_per_block / 2, row => Pair {
    lower: max(2 * row - 1, 0),
    upper: min(2 * row + 2, pages_per_block - 1),
  })
}
