// The backup area: which copies it holds, where the next one goes, and which blocks may be erased.

import ./flash { BlockPages, Flash, Geometry, has_chip_failed }
import ./pages { PageNumber }
import ./problem { Problem }
import ./reader { Reader }
import ./ring { Ring }

// A copy of the log's `page`, at `position` in a `block` of the backup area. It's held until the
// page that it `awaits` is completely written. If that's none, the copy is stranded, and is held
// until its page's block is freed.
pub data PageCopy { page: PageNumber, block: Size, position: Size, awaits: Size? }

pub type Fate = released | awaits(Size) | stranded

pub spec fn PageCopy.has_fate(self, fate: Fate) -> Bool {
  match fate {
    :released => false
    :awaits(partner) => @awaits == partner
    :stranded => @awaits is none
  }
}

spec fn PageCopy.is_at(self, other: PageCopy) -> Bool {
  @page == other.page and @block == other.block and @position == other.position
}

// `used` counts the pages of each block that can't be written until it's erased.
pub type Backup {
  pub readonly copies: List<PageCopy>,
  pub readonly writes: Size = 0,
  pub readonly ring: Ring,  // Where the originals are.
  block_size: BlockPages,
  used: List<Size>,
  current_block: Size,

  // The backup blocks with a page that's neither intact nor erased. It may be a torn copy, which
  // could yet read whole.
  blocks_with_torn_copy: Set<Size> = Set(),

  // The backup blocks with a copy that a trim has freed, which a recovery may hold again.
  blocks_with_freed_copy: Set<Size> = Set(),

  // The log's pages that aren't intact, and have copies that differ. None of those is held.
  pub readonly disputed: List<PageNumber> = [],
}
  claim @used.size < 1 << 18 and @current_block < max(@used.size, 1)
  claim every used in @used { used <= @block_size }

  // A copy is always among its block's used pages, so no later one is written over it.
  claim every held in @copies {
    held.block < @used.size and held.position < @used[held.block]
  }

  claim every method {
    if has_chip_failed() { fails }
  }

// Describes an area whose blocks have all just been erased.
pub fn Backup.erased(geometry: Geometry) -> Backup {
  Backup {
    copies: [],
    ring: Ring(geometry),
    block_size: geometry.pages_per_backup_block,
    used: List.filled(geometry.backup_blocks, 0),
    current_block: 0,
  }
}

// Reads the area, and holds its intact copies until `settle` says which are needed. If a page's
// copies differ, it holds only those that match the page, or none if the page isn't intact.
pub fn Backup.scan(geometry: Geometry, edit bytes: [u8]) -> Backup {
  claim if succeeds {
    result.ring == Ring(geometry) and every held in result.copies { held.page <= pages.max_address }
  }

  claim if succeeds { result.block_count() == geometry.backup_blocks }

  var backup = Backup.erased(geometry), checksums = Map<Size, u32>()
  for block in 0..geometry.backup_blocks {
    for position in 0..backup.block_size {
      found = pages.load_at(:backup, block * backup.block_size + position, edit bytes)
      if pages.is_erased(bytes) { continue }

      // A written page after an erased one shows an unfinished erase, so none of the block is free.
      backup.used[block] = if backup.used[block] == position {
        position + 1
      } else {
        backup.block_size
      }

      if found is some(header) {
        backup.copies.push(PageCopy { page: header.address, block, position, awaits: none })
        checksums[block * backup.block_size + position] = pages.checksum(bytes)
      } else {
        backup.blocks_with_torn_copy.add(block)
      }
    }
  }

  backup.drop_stale_copies(checksums, edit bytes)

  // The blocks' turns carry on from the newest copy, or each restart would wear the same block.
  if backup.copies.max_by(held => held.page) is some(newest) { backup.current_block = newest.block }
  backup
}

// An older release could leave a failed commit's copy beside that of the page that took its
// place. Only the page itself can say which is right. `checksums` has each copy's, by its place.
fn Backup.drop_stale_copies(edit self, checksums: Map<Size, u32>, edit bytes: [u8]) {
  claim every held in @copies { (old @copies).has(held) }

  var believed = Map<PageNumber, u32?>()
  for held in @copies {
    checksum = copy checksums.get(@place_of(held))
    if believed.get_or_insert(held.page, checksum) == checksum { continue }

    is_intact = pages.load(@ring, held.page, edit bytes) is not none
    believed[held.page] = if is_intact { pages.checksum(bytes) } else { none }
    if not is_intact { @disputed.push(held.page) }
  }

  @copies = @copies.filter(held => {
    believed.get(held.page) is some(checksum) and checksum == checksums.get(@place_of(held))
  })
}

fn Backup.place_of(self, held: PageCopy) -> Size {
  require held.block < @used.size and held.position < @block_size

  held.block * @block_size + held.position
}

// Finishes a recovery, given the fate of each log page's copy.
pub fn Backup.settle(edit self, fate: fn(PageNumber) -> Fate) {
  // A page keeps a copy unless its fate says otherwise, and none is made up.
  claim every earlier in old @copies { fate(earlier.page) is :released or @holds(earlier.page) }
  claim every held in @copies {
    held.has_fate(fate(held.page)) and any earlier in old @copies { held.is_at(earlier) }
  }

  @copies = @copies.filter_map(held => match fate(held.page) {
    :released => none
    :awaits(partner) => some(PageCopy { ..held, awaits: partner })
    :stranded => some(PageCopy { ..held, awaits: none })
  })

  @drop_duplicates()

  // A block whose erase was interrupted can look erased, so an idle one is erased again before use.
  busy = Set.of(@copies.map(held => held.block))
  for block in 0..@used.size {
    if not busy.has(block) { @used[block] = @block_size }
  }
}

// A copy that was moved stays in its old block too, until that's erased. The block that it was
// moved to has more stranded copies, so this holds the one there.
fn Backup.drop_duplicates(edit self) {
  claim every earlier in old @copies { @holds(earlier.page) }
  claim every held in @copies { (old @copies).has(held) }

  counts = @stranded_counts()
  ranked = @copies.sorted_by(held => -counts[held.block])
  var kept = List<PageCopy>(), seen = Set<Size>()
  for done, held in ranked {
    invariant every page in seen { kept.any(each => each.page == page) }
    invariant every earlier in ranked[..done] { seen.has(earlier.page) }

    if seen.add(held.page) { kept.push(held) }
  }

  @copies = kept
}

fn Backup.stranded_counts(self) -> List<Int> {
  claim result.size == @used.size

  var counts = List.filled(@used.size, 0)
  for held in @copies { counts[held.block] += Int(held.awaits is none) }
  counts
}

pub fn Backup.holds(self, page: Size) -> Bool { @copies.any(held => held.page == page) }

// Whether there's a copy of `page` that nothing but the write of `partner` would release.
pub spec fn Backup.holds_until(self, page: Int, partner: Int) -> Bool {
  any held in @copies {
    held.page == page and (held.awaits is none or held.awaits == partner)
  }
}

// Returns a reader for the copies that are held now.
pub fn Backup.reader(self) -> Reader {
  Reader { ring: @ring, places: Map.of(@copies, held => (Size(held.page), @place_of(held))) }
}

// Returns how many more copies would fit, once every block that holds none was erased.
pub fn Backup.room(self) -> Size {
  claim result == @room_beside(@copies)

  var room: Size = 0
  for block in 0..@used.size { room += @room_in(block) }
  room
}

// The room that there would be if just these copies were held.
pub spec fn Backup.room_beside(self, copies: [PageCopy]) -> Int {
  range_list(0, @used.size).sum(block => {
    if any held in copies { held.block == block } {
      @block_size - @used[block]
    } else {
      @block_size
    }
  })
}

// Whether every block holds one of these copies.
pub spec fn Backup.is_tied_up_by(self, copies: [PageCopy]) -> Bool {
  every block in 0..@used.size {
    any held in copies { held.block == block }
  }
}

// Counts the pages that can be written with no erase.
pub spec fn Backup.erased_pages(self) -> Int { @used.size * @block_size - @used.sum() }

fn Backup.room_in(self, block: Size) -> Size {
  if @is_idle(block) { @block_size } else { @block_size - @used[block] }
}

fn Backup.is_idle(self, block: Size) -> Bool { @copies.all(held => held.block != block) }

// Erases blocks until `count` copies can be stored. Blocks take turns, so that they wear evenly.
// This comes before the first copy, which could otherwise land in a block that's needed whole.
pub fn Backup.make_room(edit self, count: Size) {
  proved require count <= @room_beside(@copies)
  claim if succeeds { count <= @erased_pages() }
  claim @copies == old @copies
  claim before Flash.erase(area, block) {
    area is :backup and every held in old @copies { held.block != block }
  }

  for turn in 1..@used.size + 1 {
    invariant @room_beside(@copies) == (old self).room_beside(old @copies)
    invariant every block, used in @used {
      waits = if block > @current_block {
        block - @current_block
      } else {
        block + @used.size - @current_block
      }

      if waits < turn and @is_idle(block) { used == 0 }
    }

    proof sum_bounds(@used, used => used, 0, 1 << 14)
    if @used.size * @block_size - @used.sum() >= count { return }
    @erase_if_idle((@current_block + turn) % @used.size)
  }

  proof all_room_is_erased(self)
}

proof fn all_room_is_erased(backup: Backup) {
  require every block, used in backup.used {
    if backup.is_idle(block) { used == 0 }
  }

  claim backup.room_beside(backup.copies) == backup.erased_pages()
}

// Whether a torn copy may be in a block that can't be erased yet.
pub fn Backup.holds_torn_copy(self) -> Bool {
  @copies.any(held => @blocks_with_torn_copy.has(held.block))
}

// Erases all the other torn copies.
pub fn Backup.erase_torn_copies(edit self) {
  claim before Flash.erase { not has_chip_failed() }
  claim @copies == old @copies

  for block in 0..@used.size {
    if @blocks_with_torn_copy.has(block) { @erase_if_idle(block) }
  }
}

// Whether a recovery might find any block to be tied up.
pub fn Backup.may_hold_any(self) -> Bool {
  not (@copies.is_empty() and @blocks_with_freed_copy.is_empty())
}

// Returns the first block in turn that holds no copy.
pub fn Backup.idle_block(self) -> Size? {
  claim if result is some(block) { block < @used.size }
  claim (result is none) == @is_tied_up_by(@copies)

  for block in @current_block + 1..@used.size {
    if @is_idle(block) { return block }
  }

  for block in 0..@used.size {
    if @is_idle(block) { return block }
  }

  none
}

// Sends the next copy to that block, so that no other copy keeps it from being erased.
pub fn Backup.turn_to_idle_block(edit self) {
  claim Flash.write never called
  claim if fails { has_chip_failed() }
  claim @copies == old @copies and @room_beside(@copies) == (old self).room_beside(old @copies)

  block = @idle_block() else return
  @erase_if_idle(block)
  @current_block = block
}

// Erases every block, even one that's thought to be erased already.
pub fn Backup.erase_all(edit self) {
  proved require @copies.is_empty()
  claim Flash.write never called
  claim before Flash.erase(area, _) { area is :backup }
  claim if fails { has_chip_failed() }
  claim if succeeds { @was_erased() }

  for block in 0..@used.size {
    Flash.erase(:backup, block)
    @note_erased(block)
  }
}

// Whether the chip has confirmed an erase of every block.
pub spec fn Backup.was_erased(self) -> Bool {
  every block in 0..@block_count() { Flash.erase(:backup, block) returned _ }
}

pub spec fn Backup.block_count(self) -> Int { @used.size }

// Every erase that makes room for copies goes through here.
fn Backup.erase_if_idle(edit self, block: Size) {
  require block < @used.size
  claim Flash.write never called
  claim before Flash.erase(area, erased) {
    area is :backup and every held in old @copies { held.block != erased }
  }

  claim if succeeds { @block_size - @used[block] == (old self).room_in(block) }
  claim @room_beside(@copies) == (old self).room_beside(old @copies)

  if @used[block] > 0 and @is_idle(block) {
    Flash.erase(:backup, block)
    @note_erased(block)
  }
}

fn Backup.note_erased(edit self, block: Size) {
  proved require block < @used.size and @is_idle(block)

  @used[block] = 0
  @blocks_with_torn_copy.swap_remove(block)
  @blocks_with_freed_copy.swap_remove(block)
}

// Writes a copy of the log's `page`, in room that `make_room` has made.
pub fn Backup.store(edit self, page: PageNumber, partner: Size, bytes: [u8]) {
  proved require @erased_pages() > 0
  proved require pages.is_intact(bytes, page)
  claim if succeeds { @erased_pages() == (old self).erased_pages() - 1 }
  claim every held in old @copies { @copies.has(held) }
  claim every held in @copies {
    (old @copies).has(held) or held.page == page and held.awaits == partner
  }

  claim if fails { @copies == old @copies }
  claim if succeeds {
    @holds_until(page, partner) and @was_written(@copies[@copies.size - 1])
  }

  spec open_block = @used.find_where(used => used < @block_size) else 0
  while @used[@current_block] == @block_size {
    decreases if open_block >= @current_block {
      open_block - @current_block
    } else {
      open_block + @used.size - @current_block
    }

    @current_block = (@current_block + 1) % @used.size
  }

  block = @current_block
  position = @write_in(block, bytes)
  @copies.push(PageCopy { page, block, position, awaits: partner })
}

// Whether the chip has confirmed a write of this copy, in the place where it's said to be.
spec fn Backup.was_written(self, held: PageCopy) -> Bool {
  any Flash.write(area, at, bytes) returned _ {
    area is :backup
      and at == held.block * @block_size + held.position
      and pages.is_intact(bytes, held.page)
  }
}

// Writes a block's next page, and returns its position.
fn Backup.write_in(edit self, block: Size, bytes: [u8]) -> Size {
  require @used[block] < @block_size
  claim Flash.erase never called
  claim before Flash.write(area, at) {
    area is :backup
      and every held in old @copies { at != held.block * old @block_size + held.position }
  }

  position = @used[block]
  Flash.write(:backup, block * @block_size + position, bytes)
  @used[block] += 1
  @writes += 1
  position
}

// Releases the copies that were waiting for a page of the log, which is now completely written.
pub fn Backup.release(edit self, written: Size) {
  claim @copies == (old @copies).filter(held => held.awaits != written)

  @copies.retain(held => held.awaits != written)
}

// Releases the copies of the pages before `oldest`, whose blocks have been freed.
pub fn Backup.release_before(edit self, oldest: Size) {
  claim @copies == (old @copies).filter(held => held.page >= oldest)

  for held in @copies {
    if held.page < oldest { @blocks_with_freed_copy.add(held.block) }
  }

  @copies.retain(held => held.page >= oldest)
}

// Moves stranded copies together. Otherwise each power cut could cost the area a whole block, since
// one such copy keeps its block from ever being erased.
pub fn Backup.gather_stranded(edit self, edit bytes: [u8]) {
  claim before Flash.write { not has_chip_failed() }
  claim before Flash.erase { not has_chip_failed() }

  // Even if it's interrupted, the same pages have copies, for just as long.
  claim holds_the_same(old @copies, @copies)

  // Each pass leaves fewer blocks with stranded copies.
  for _ in 0..@used.size {
    invariant not has_chip_failed() and holds_the_same(old @copies, @copies)

    merge = @plan_merge() else return
    @erase_if_idle(merge.target)
    for done, index in merge.moves {
      invariant merge.moves.size - done <= @block_size - @used[merge.target]
      invariant not has_chip_failed() and holds_the_same(old @copies, @copies)

      @move_copy(index, merge.target, edit bytes)
    }
  }
}

pub spec fn holds_the_same(earlier: [PageCopy], later: [PageCopy]) -> Bool {
  later.size == earlier.size and every index, held in later {
    held.page == earlier[index].page and held.awaits == earlier[index].awaits
  }
}

// `moves` has indexes into the list of copies.
data Merge { target: Size, moves: List<Size> }

spec fn Backup.can_do(self, merge: Merge) -> Bool {
  merge.target < @used.size
    and merge.moves.size <= @room_in(merge.target)
    and every index in merge.moves { index < @copies.size }
}

// Finds the cheapest way to get the two smallest groups of stranded copies into one block.
fn Backup.plan_merge(self) -> Merge? {
  claim if result is some(merge) { @can_do(merge) }

  counts = @stranded_counts()
  blocks = List.filled_by(counts.size, block => Size(block))
  [first, second, ..] =
    blocks.filter(block => counts[block] > 0).sorted_by(block => counts[block]) else return none

  var merges = List<Merge>()
  for target in blocks {
    invariant every merge in merges { @can_do(merge) }

    var moves = List<Size>()
    for index, held in @copies {
      is_in_group = held.awaits is none and (held.block == first or held.block == second)
      if is_in_group and held.block != target { moves.push(index) }
    }

    if moves.size <= @room_in(target) { merges.push(Merge { target, moves }) }
  }

  merges.min_by(merge => merge.moves.size)
}

// The copy is held in its old place until it's completely written in the new one.
fn Backup.move_copy(edit self, index: Size, block: Size, edit bytes: [u8]) {
  require index < @copies.size and block < @used.size and @used[block] < @block_size
  claim before Flash.write(_, _, moved) { pages.is_intact(moved, old @copies[index].page) }
  claim holds_the_same(old @copies, @copies)
  claim if fails { @copies == old @copies }
  claim if succeeds { @was_written(@copies[index]) }

  held = @copies[index]
  if pages.load_at(:backup, @place_of(held), edit bytes)?.address != held.page {
    fail Problem.damaged(@ring.place(held.page))
  }

  position = @write_in(block, bytes)
  @copies[index] = PageCopy { ..held, block, position }
}
