// A chip that watches the log from outside. It knows only the pairing table and the bytes that it's
// given, and calls none of the log's code.

import ../flash { Area, Fault, Flash, Geometry }
import ../simulator { Chip }

pub data Referee {
  chip: Chip,
  written: List<List<u8>> = [],  // What each used page of the log area was meant to hold.
  has_erased_too_soon: Bool = false,
  reads_until_fault: Size? = none,
}

pub Referee is Flash {
  fn read(edit self, area: Area, page: Size, edit into: [u8]) {
    if @reads_until_fault.take() is some(count) {
      if count == 0 { fail Fault.device_error }
      @reads_until_fault = count - 1
    }

    into.copy_from(@chip.peek(area, page))
  }

  fn write(edit self, area: Area, page: Size, bytes: [u8]) {
    with Flash = edit @chip { Flash.write(area, page, bytes) } catch fault {
      @chip.restart()
      if area is :log and @chip.peek(area, page).any(byte => byte != 0xff) { @written.push(bytes) }
      fail fault
    }

    if area is :log { @written.push(bytes) }
  }

  fn erase(edit self, area: Area, block: Size) {
    if area is :backup and not @can_spare(block) { @has_erased_too_soon = true }
    with Flash = edit @chip { Flash.erase(area, block) } catch fault {
      @chip.restart()
      fail fault
    }
  }
}

// Makes a used page of the log area read as it was meant to.
pub fn Referee.heal(edit self, page: Int) { @chip.poke(:log, page, @written[page]) }

pub fn Referee.partners(self, page: Int) -> List<Int> {
  position = page % @chip.geometry.pages_per_log_block
  @chip.geometry.pairs
    .filter(pair => pair.lower == position)
    .map(pair => page - position + pair.upper)
}

// Counts the backup pages that come after a block's last written one, or are in a block that has no
// needed copy.
pub fn Referee.backup_room(self) -> Int {
  @room_after_erasing(block => @needed_copies(block).is_empty())
}

// This is the same, unless a copy was moved and is in two blocks. The log may then give up either.
pub fn Referee.most_backup_room(self) -> Int { @room_after_erasing(block => @can_spare(block)) }

fn Referee.room_after_erasing(self, is_erased: fn(Int) -> Bool) -> Int {
  var room = 0
  for block in @backup_blocks() {
    contents = @backup_pages(block)
    room += contents.size
    last = contents.find_last_where(bytes => bytes.any(byte => byte != 0xff)) else continue
    if not is_erased(block) { room -= last + 1 }
  }

  room
}

// Whether each needed copy in this block is in another one too.
fn Referee.can_spare(self, block: Int) -> Bool {
  others = @backup_blocks().filter(other => other != block)
  elsewhere = others.flat_map(other => @needed_copies(other))
  @needed_copies(block).all(page => elsewhere.has(page))
}

// Counts the intact pages whose header gives a payload size of 0.
pub fn Referee.padding_pages(self) -> Int {
  var count = 0
  for page, bytes in @written { count += Int(bytes.le16(16) == 0 and @is_whole(page)) }
  count
}

// Counts the pages whose copies a later write will release, and those whose copies none will.
pub fn Referee.needed_copy_counts(self) -> (Int, Int) {
  needed = Set.of(@backup_blocks().flat_map(block => @needed_copies(block)))
  stranded = needed.count(page => @is_torn(page) or @partners(page).any(each => @is_torn(each)))
  (needed.size - stranded, stranded)
}

// Returns the log pages that have a copy in this block, and can't do without one.
fn Referee.needed_copies(self, block: Int) -> List<Int> {
  var needed = List<Int>()
  for bytes in @backup_pages(block) {
    page = @written.find(bytes) else continue
    var is_safe = @is_whole(page)
    for partner in @partners(page) { is_safe = is_safe and @is_whole(partner) }
    if not is_safe { needed.push(page) }
  }

  needed
}

// Whether each of these pages is whole, or has a copy that is.
pub fn Referee.can_read(self, start: Int, end: Int) -> Bool {
  copies = @backup_blocks().flat_map(block => @backup_pages(block))
  every page in start..end { @is_whole(page) or copies.has(@written[page]) }
}

fn Referee.is_whole(self, page: Int) -> Bool {
  page < @written.size and @chip.peek(:log, page) == @written[page]
}

fn Referee.is_torn(self, page: Int) -> Bool { page < @written.size and not @is_whole(page) }

fn Referee.backup_blocks(self) -> List<Int> {
  List.filled_by(@chip.geometry.backup_blocks, block => block)
}

fn Referee.backup_pages(self, block: Int) -> List<List<u8>> {
  size = @chip.geometry.pages_per_backup_block
  List.filled_by(size, position => copy @chip.peek(:backup, block * size + position))
}
