// The backup area: which copies it holds, where the next one goes, and which blocks may be erased.

import ./flash { Flash, Geometry }
import ./pages { Header }

// A copy of the log's `page`, at `position` in a `block` of the backup area. It's held until the
// page that it `awaits` is completely written. If that's none, the copy is stranded, and is held
// for good.
pub data PageCopy { page: Size, block: Size, position: Size, awaits: Size? }

pub type Fate = released | awaits(Size) | stranded

// `used` counts the pages of each block that can't be written until it's erased.
pub type Backup {
  pub readonly copies: List<PageCopy>,
  block_size: Size,
  used: List<Size>,
  current_block: Size,
}

// Describes an area whose blocks have all just been erased.
pub fn Backup.erased(geometry: Geometry) -> Backup {
  Backup {
    copies: [],
    block_size: geometry.pages_per_backup_block,
    used: List.filled(geometry.backup_blocks, 0),
    current_block: 0,
  }
}

// Reads the area, and holds every intact copy in it until `settle` says which are needed.
pub fn Backup.scan(geometry: Geometry, edit bytes: [u8]) -> Backup {
  var area = Backup.erased(geometry)
  for block in 0..geometry.backup_blocks {
    for position in 0..area.block_size {
      if pages.load(:backup, block * area.block_size + position, edit bytes) is some(header) {
        area.copies.push(PageCopy { page: header.address, block, position, awaits: none })
      }

      // A written page after an erased one shows an unfinished erase, so none of the block is free.
      if not pages.is_erased(bytes) {
        area.used[block] = if area.used[block] == position { position + 1 } else { area.block_size }
      }
    }
  }

  area
}

// Finishes a recovery, given the fate of each log page's copy.
pub fn Backup.settle(edit self, fate: fn(Size) -> Fate) {
  @copies = @copies.filter_map(held => match fate(held.page) {
    :released => none
    :awaits(partner) => some(PageCopy { ..held, awaits: partner })
    :stranded => some(PageCopy { ..held, awaits: none })
  })

  // A block whose erase was interrupted can look erased, so an idle one is erased again before use.
  for block in 0..@used.size {
    if @is_idle(block) { @used[block] = @block_size }
  }
}

pub fn Backup.holds(self, page: Size) -> Bool { @copies.any(held => held.page == page) }

// Returns the page of the backup area that has a copy of the log's `page`.
fn Backup.find(self, page: Size) -> Size? {
  held = try @copies.first_where(each => each.page == page)
  held.block * @block_size + held.position
}

// Reads the copy of the log's `page` into `bytes`, and returns its header if it's there and intact.
pub fn Backup.load_copy(self, page: Size, edit bytes: [u8]) -> Header? {
  pages.load(:backup, try @find(page), edit bytes)
}

// Returns how many more copies would fit, once every block that holds none was erased.
pub fn Backup.room(self) -> Size {
  var room: Size = 0
  for block in 0..@used.size { room += @room_in(block) }
  room
}

fn Backup.room_in(self, block: Size) -> Size {
  if @is_idle(block) { @block_size } else { @block_size - @used[block] }
}

fn Backup.is_idle(self, block: Size) -> Bool { @copies.all(held => held.block != block) }

// Erases blocks until `count` copies can be stored. Blocks take turns, so that they wear evenly.
// This comes before the first copy, which could otherwise land in a block that's needed whole.
pub fn Backup.make_room(edit self, count: Size) {
  require count <= @room()
  claim @copies == old @copies
  claim before Flash.erase(area, block) {
    area is :backup and every held in old @copies { held.block != block }
  }

  for turn in 1..=@used.size {
    if @used.size * @block_size - @used.sum() >= count { return }
    block = (@current_block + turn) % @used.size
    if @used[block] > 0 and @is_idle(block) {
      Flash.erase(:backup, block)
      @used[block] = 0
    }
  }
}

// Writes a copy of the log's `page`, in room that `make_room` has made.
pub fn Backup.store(edit self, page: Size, partner: Size, bytes: [u8]) {
  require @used.any(used => used < @block_size)
  claim every held in old @copies { @copies.has(held) }
  claim every held in @copies {
    (old @copies).has(held) or held.page == page and held.awaits == partner
  }

  claim if succeeds { @holds(page) }

  while @used[@current_block] == @block_size { @current_block = (@current_block + 1) % @used.size }
  block = @current_block
  position = @used[block]
  Flash.write(:backup, block * @block_size + position, bytes)
  @used[block] += 1
  @copies.push(PageCopy { page, block, position, awaits: partner })
}

// Releases the copies that were waiting for a page of the log, which is now completely written.
pub fn Backup.release(edit self, written: Size) {
  claim @copies == (old @copies).filter(held => held.awaits != written)

  @copies.retain(held => held.awaits != written)
}
