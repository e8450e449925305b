// Chips that are drawn at random. Tests name seeds that once found bugs, so a change to these draws
// would quietly lose those cases.

import random
import ../../flash { BlockPages, Geometry, PageSize, Pair }

// The most of each thing that a chip may have, and how likely a page is to have an earlier partner.
data Bounds {
  log_blocks: Int,
  pages_per_log_block: Int,
  backup_blocks: Int,
  pages_per_backup_block: Int,
  pair_chance: F64,
}

// Returns a chip with pages of 64 bytes, and at least two log blocks.
fn within(bounds: Bounds, edit rng: random.Rng) -> Geometry {
  var pairs = List<Pair>()
  block_size: BlockPages = 1 + rng.below(bounds.pages_per_log_block)
  for upper in 1..block_size {
    if rng.chance(bounds.pair_chance) { pairs.push(Pair { lower: rng.below(upper), upper }) }
  }

  Geometry {
    page_size: 64,
    log_blocks: 2 + rng.below(bounds.log_blocks - 1),
    pages_per_log_block: block_size,
    backup_blocks: rng.below(bounds.backup_blocks + 1),
    pages_per_backup_block: 1 + rng.below(bounds.pages_per_backup_block),
    pairs,
  }
}

pub fn small(edit rng: random.Rng) -> Geometry {
  bounds = Bounds {
    log_blocks: 5,
    pages_per_log_block: 8,
    backup_blocks: 3,
    pages_per_backup_block: 3,
    pair_chance: 0.6,
  }

  within(bounds, edit rng)
}

// A few commits fill this one's log, and a few cuts its backup area.
pub fn cramped(edit rng: random.Rng) -> Geometry {
  bounds = Bounds {
    log_blocks: 3,
    pages_per_log_block: 6,
    backup_blocks: 2,
    pages_per_backup_block: 2,
    pair_chance: 0.7,
  }

  within(bounds, edit rng)
}

// Returns a chip with any pairing table, and pages and blocks of many sizes. The pages are often
// too large for a half-done write to reach their headers.
pub fn varied(edit rng: random.Rng) -> Geometry {
  page_sizes: List<PageSize> = [53, 61, 64, 512, 2048, 4320]
  block_sizes: List<BlockPages> = [1, 2, 5, 6, 16, 32, 64]
  block_size = block_sizes[rng.below(block_sizes.size)]
  var pairs = List<Pair>()
  if block_size % 2 == 0 and rng.chance(0.5) {
    pairs = flash.staggered_pairs(block_size)
  } else {
    for _ in 0..block_size {
      a = rng.below(block_size)
      b = rng.below(block_size)
      if a != b { pairs.push(Pair { lower: min(a, b), upper: max(a, b) }) }
    }
  }

  Geometry {
    page_size: page_sizes[rng.below(page_sizes.size)],
    log_blocks: 64.ceil_div(block_size),
    pages_per_log_block: block_size,
    backup_blocks: rng.below(5),
    pages_per_backup_block: 1 + rng.below(8),
    pairs,
  }
}

// Returns one of those that has so few pages that a run goes round it many times.
pub fn varied_and_short(edit rng: random.Rng) -> Geometry {
  var shape = varied(edit rng)
  while shape.pages_per_log_block > 16 or shape.page_size > 512 { shape = varied(edit rng) }
  Geometry { ..shape, log_blocks: rng.below(4) }
}
