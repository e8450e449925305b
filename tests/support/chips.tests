// Small chips for the tests. Their log blocks have eight pages.

import ../../flash { Geometry, Pair }

// 0 is paired with 2, 1 with 4, 3 with 6, and 5 with 7.
pub fn staggered() -> Geometry {
  Geometry {
    page_size: 52,
    log_blocks: 4,
    pages_per_log_block: 8,
    backup_blocks: 2,
    pages_per_backup_block: 3,
    pairs: flash.staggered_pairs(8),
  }
}

pub fn paired(pairs: [(Size, Size)]) -> Geometry {
  Geometry { ..staggered(), pairs: pairs.map(((lower, upper)) => Pair { lower, upper }) }
}

// Pages 0, 1 and 2 share their cells, and so do 3, 5 and 7.
pub fn in_threes() -> Geometry { paired([(0, 2), (0, 1), (1, 2), (3, 5), (3, 7), (5, 7)]) }

// A record that exactly fills this many pages.
pub fn filling(page_count: Int, byte: u8 = 'a') -> List<u8> {
  List.filled(12 * page_count - 4, byte)
}
