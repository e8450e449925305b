// A chip that watches the log from outside. It knows only the pairing table and the bytes that it's
// given, and calls none of the log's code.

import ../../flash { Area, Fault, Flash, Geometry }
import ../../simulator { Chip }
import ./layout

pub data Referee {
  chip: Chip,

  // What each used page of the log was meant to hold, which is nothing if it was skipped. Pages
  // count on from lap to lap.
  written: List<List<u8>> = [],
  beginning: Int? = none,    // This is none while the log has no commits.
  coming_trim: Int? = none,  // Where it will begin once `append` has saved a trim there.
  next_page: Int = 0,
  passable_end: Int = 0,  // `open` may give up the torn blocks before this page.
  spoiled_reserve: Int = 0,
  wiped: Set<Int> = Set(),        // Pages that an erase, finished or not, has left past healing.
  blanks_partners: Bool = false,  // Whether a cut leaves its page's partners reading as erased.
  has_erased_too_soon: Bool = false,
  reads_until_fault: Size? = none,
}

pub Referee is Flash {
  fn read(edit self, area: Area, page: Size, edit into: [u8]) {
    if @reads_until_fault.take() is some(count) {
      if count == 0 { fail Fault.device_error }
      @reads_until_fault = count - 1
    }

    into.copy_from(@chip.peek(area, page))
  }

  fn write(edit self, area: Area, place: Size, bytes: [u8]) {
    if area is :log { @pass_over_to(place) }
    page = @next_page
    if area is :log { expect place == @place(page) }
    with Flash = edit @chip { Flash.write(area, place, bytes) } catch fault {
      @chip.restart()
      if area is :log and not @is_blank(page) { @note_write(page, bytes) }
      if area is :log and @blanks_partners { @blank_partners(page) }
      fail fault
    }

    if area is :log {
      @note_write(page, bytes)
      @next_page += 1
      @spoiled_reserve = 0
    }

    if @coming_trim is some(trim) and @is_protected(trim) { @beginning = @coming_trim.take() }
  }

  fn erase(edit self, area: Area, block: Size) {
    if area is :backup and not @can_spare(block) { @has_erased_too_soon = true }
    is_ruined = area is :log and @is_ruined(block)
    with Flash = edit @chip { Flash.erase(area, block) } catch fault {
      @chip.restart()
      if area is :log { @note_erase(block, is_ruined, is_finished: false) }
      fail fault
    }

    if area is :log { @note_erase(block, is_ruined, is_finished: true) }
  }
}

// A log with commits may only erase a block that's been freed, and only if it comes to that next,
// or cuts have ruined all of it.
fn Referee.note_erase(edit self, block: Int, is_ruined: Bool, is_finished: Bool) {
  var start = block * @block_size()
  lap = @chip.geometry.pages(:log)
  if @beginning is not none {
    start = @next_page.round_up(@block_size())
    while (is_ruined or start < @passable_end) and @place(start) != block * @block_size() {
      start += @block_size()
    }

    expect @place(start) == block * @block_size() and start - lap < @oldest_page()
  }

  end = start + @block_size()
  for page in start..end { @wiped.extend([page, page - lap]) }
  if is_finished {
    @written.truncate(start)
  } else if not @is_blank(end - 1) {
    // Garbling uses up the block, and can happen to complete a page that was half written.
    @written.grow_to(end, [])
  }
}

// Whether a block isn't erased, and has no whole page of any lap.
fn Referee.is_ruined(self, block: Int) -> Bool {
  first = block * @block_size()
  for start in first..@written.size by @chip.geometry.pages(:log) {
    if any page in start..start + @block_size() { @is_whole(page) } { return false }
  }

  any page in first..first + @block_size() { not @is_blank(page) }
}

fn Referee.is_protected(self, page: Int) -> Bool {
  if page >= @next_page { return false }
  @partners(page).all(partner => partner < @next_page)
    or @backup_blocks().any(block => @backup_pages(block).has(@written[page]))
}

fn Referee.place(self, page: Int) -> Int { page % @chip.geometry.pages(:log) }
fn Referee.peek(self, page: Int) -> [u8] { @chip.peek(:log, @place(page)) }

// Returns the first page of the block where the log begins.
pub fn Referee.oldest_page(self) -> Int { (@beginning else 0) / @block_size() * @block_size() }

fn Referee.block_size(self) -> Int { @chip.geometry.pages_per_log_block }

fn Referee.note_write(edit self, page: Size, bytes: [u8]) {
  @written.truncate(page)
  @written.grow_to(page, [])
  @written.push(bytes)
  @wiped.swap_remove(page)
}

// Works out where a log that's opened now has to go on from.
pub fn Referee.restart(edit self, beginning: Int?) {
  @garble_if_unseen()  // Erasing the reserve may have taken the only later pages.
  @beginning = beginning
  @next_page = min(@used_end(), @reserve_start())
  @spoiled_reserve = @used_reserve()

  // A block that was left half erased while it was the reserve is used again from its start.
  end = @written_end()
  start = max(end - 1, 0) / @block_size() * @block_size()
  if any page in start..end { @is_blank(page) and not @could_cut_blank(page, end) } {
    @next_page = min(@next_page, start)
  }

  @passable_end = @next_page.round_up(@block_size())
  if not @backup_blocks().any(block => @has_torn_page_and_copy(block)) { return }
  while @passable_end < @reserve_start() and @is_ruined(@place(@passable_end) / @block_size()) {
    @passable_end += @block_size()
  }
}

// Follows the log past the blocks that it may give up, as far as the page where it goes on.
pub fn Referee.pass_over_to(edit self, place: Int) {
  while @place(@next_page) != @place(place)
      and @next_page % @block_size() == 0
      and @next_page < @passable_end {
    @next_page += @block_size()
  }
}

fn Referee.has_torn_page_and_copy(self, block: Int) -> Bool {
  used = @backup_pages(block).filter(bytes => bytes.any(byte => byte != 0xff))
  used.any(bytes => @written.has(bytes)) and used.any(bytes => not @written.has(bytes))
}

// Whether one cut could have blanked this page, and left no mark from the page `end` on.
fn Referee.could_cut_blank(self, page: Int, end: Int) -> Bool {
  @partners(page).any(partner => every other in end..partner { @partners(other).has(partner) })
}

// A block with a written page that reads as erased may be half erased, so the log has to leave it.
fn Referee.used_end(self) -> Int {
  end = @written_end()
  is_safe = @blank_pages(end).is_empty() and not @could_format_hide(end)
  if is_safe { end } else { end.round_up(@block_size()) }
}

// Whether the chip looks as it would if a cut had blanked this page of its last block, and a format
// had then erased the first block, where the log had gone on.
fn Referee.could_format_hide(self, page: Int) -> Bool {
  lap = @chip.geometry.pages(:log)
  first = page.round_up(@block_size()) - lap
  if @chip.geometry.log_blocks == 1 or first < 0 or first % lap != 0 { return false }
  if any other in first..first + @block_size() { @is_whole(other) } { return false }

  @could_cut_blank(page, page)
}

// Counts the pages that failed trims have used in a full log's reserve.
fn Referee.used_reserve(self) -> Int {
  start = @reserve_start()
  if @next_page < start or @chip.geometry.log_blocks == 1 { return 0 }
  if @used_end() > start { return @used_end() - start }

  reserve = List.filled_by(@block_size(), position => start + position)
  lap = @chip.geometry.pages(:log)
  if reserve.any(page => page >= lap and @is_whole(page - lap)) { return 0 }
  reserve.count(page => @peek(page)[..layout.header_size].any(byte => byte != 0xff))
}

// A block in which nothing can be read is used again from its start.
fn Referee.written_end(self) -> Int {
  var readable_end = @written.size
  while readable_end > 0 and not @can_read(readable_end - 1, readable_end) { readable_end -= 1 }

  @before_skipped(min(@written.size, readable_end.round_up(@block_size())))
}

fn Referee.before_skipped(self, page: Int) -> Int {
  var end = page
  while end > 0 and @written[end - 1].is_empty() and @is_blank(end - 1) { end -= 1 }
  end
}

pub fn Referee.reserve_start(self) -> Int {
  @oldest_page() + max(@chip.geometry.log_blocks - 1, 1) * @chip.geometry.pages_per_log_block
}

// Returns the pages before `end` in its block that read as erased.
fn Referee.blank_pages(self, end: Int) -> List<Int> {
  List.filled_by(end % @block_size(), back => end - 1 - back).filter(page => @is_blank(page))
}

fn Referee.is_blank(self, page: Int) -> Bool { @peek(page).all(byte => byte == 0xff) }

fn Referee.blank_partners(edit self, cut_page: Int) {
  blank = List.filled(@chip.geometry.page_size, u8(0xff))
  for page in cut_page - cut_page % @block_size()..cut_page {
    if @partners(page).has(cut_page) { @chip.poke(:log, @place(page), blank) }
  }

  @garble_if_unseen()
}

// If no copy and no later page shows that a blank page was written, no log could tell that it was.
fn Referee.garble_if_unseen(edit self) {
  end = @written_end()
  blanks = @blank_pages(end)
  is_seen = blanks.any(page => page < end - blanks.size or @can_read(page, page + 1))
  if not is_seen {
    for page in blanks { @chip.garble(:log, @place(page)) }
  }
}

// Makes the chosen pages of the log area read as they were meant to.
pub fn Referee.heal(edit self, is_chosen: fn() -> Bool) {
  for page, bytes in @written {
    if not bytes.is_empty() and not @wiped.has(page) and is_chosen() {
      @chip.poke(:log, @place(page), bytes)
    }
  }

  @garble_if_unseen()
}

// Whether the log has given up the end of its last block, where these pages have partners, and has
// no room to copy them. It then has nowhere to note that those partners mustn't be written.
pub fn Referee.is_cornered(self, start: Int, end: Int) -> Bool {
  written_end = @before_skipped(min(@written_end(), @next_page))
  if written_end == @next_page or @next_page < @reserve_start() { return false }

  copies = @backup_blocks().flat_map(block => @backup_pages(block))
  var exposed = 0
  for page in start..end {
    is_exposed = @partners(page).any(partner => partner >= written_end)
    exposed += Int(is_exposed and not copies.has(@written[page]))
  }

  exposed > @backup_room()
}

// Whether a blank page shows why the block that the log has just left was given up.
pub fn Referee.shows_given_up(self) -> Bool {
  not @blank_pages(@before_skipped(min(@written_end(), @next_page))).is_empty()
}

pub fn Referee.partners(self, page: Int) -> List<Int> {
  position = page % @chip.geometry.pages_per_log_block
  @chip.geometry.pairs
    .filter(pair => pair.lower == position)
    .map(pair => page - position + pair.upper)
}

// Counts the backup pages that come after a block's last written one, or are in a block that has no
// needed copy. A half-erased block has no room until it's erased again.
pub fn Referee.backup_room(self) -> Int {
  @room_after_erasing(block => @needed_copies(block).is_empty())
}

// Whether every backup block has needed copies, all of them from before the block of `page`.
pub fn Referee.is_backup_tied_up(self, page: Int) -> Bool {
  @backup_blocks().all(block => {
    @needed_copies(block).max() is some(newest) and newest < page - page % @block_size()
  })
}

// This is `backup_room`, unless a copy was moved and is in two blocks. The log may then give up
// either.
pub fn Referee.most_backup_room(self) -> Int { @room_after_erasing(block => @can_spare(block)) }

fn Referee.room_after_erasing(self, is_erased: fn(Int) -> Bool) -> Int {
  var room = 0
  for block in @backup_blocks() {
    contents = @backup_pages(block)
    room += contents.size
    last = contents.find_last_where(bytes => bytes.any(byte => byte != 0xff)) else continue
    is_half_erased = contents[..last].any(bytes => bytes.all(byte => byte == 0xff))
    if not is_erased(block) {
      room -= if is_half_erased { contents.size } else { last + 1 }
    }
  }

  room
}

// Whether each needed copy in this block is in another one too.
fn Referee.can_spare(self, block: Int) -> Bool {
  others = @backup_blocks().filter(other => other != block)
  elsewhere = others.flat_map(other => @needed_copies(other))
  @needed_copies(block).all(page => elsewhere.has(page))
}

// Counts the readable pages from the log's beginning on whose header says that they're padding.
pub fn Referee.padding_pages(self) -> Int {
  var count = 0
  for page in (@beginning else 0)..@next_page {
    is_padding = @written.get(page) is some(bytes) and layout.is_padding(bytes)
    count += Int(is_padding and @can_read(page, page + 1))
  }

  count
}

// Counts the pages whose copies a later write will release, and those whose copies none will.
pub fn Referee.needed_copy_counts(self) -> (Int, Int) {
  needed = Set.of(@backup_blocks().flat_map(block => @needed_copies(block)))
  stranded = needed.count(page => @is_torn(page) or @partners(page).any(each => @is_torn(each)))
  (needed.size - stranded, stranded)
}

// Whether anything but whole padding has been written, or given up, in these pages.
pub fn Referee.has_torn_page(self, start: Int, end: Int) -> Bool {
  any page in start..end { not @is_whole(page) or not layout.is_padding(@written[page]) }
}

// The same, from this page on.
pub fn Referee.has_torn_page_from(self, start: Int) -> Bool {
  next_block = @next_page.round_up(@block_size())
  @has_torn_page(start, @next_page) or any page in next_block..next_block + @block_size() {
    not @is_blank(page) and not @is_whole_from_last_lap(page)
  }
}

fn Referee.is_whole_from_last_lap(self, page: Int) -> Bool {
  earlier = page - @chip.geometry.pages(:log)
  earlier >= 0 and @is_whole(earlier)
}

// Whether the backup area has the only good copy of a page whose block has been freed.
pub fn Referee.has_sole_copy_of_freed_page(self) -> Bool {
  @backup_blocks().flat_map(block => @backup_pages(block)).any(bytes => {
    page = Size.of(layout.address(bytes)) else return false
    page < @oldest_page() and @written.get(page) == bytes and not @is_whole(page)
  })
}

// Returns the page after the last partner of any page whose copy is needed.
pub fn Referee.end_of_awaited(self) -> Int {
  needed = @backup_blocks().flat_map(block => @needed_copies(block))
  last = needed.flat_map(page => @partners(page)).max() else return @next_page
  last + 1
}

// Returns the log pages that have a copy in this block, and can't do without one.
fn Referee.needed_copies(self, block: Int) -> List<Int> {
  var needed = List<Int>()
  for bytes in @backup_pages(block) {
    page = Size.of(layout.address(bytes)) else continue
    if page < @oldest_page() or @written.get(page) != bytes { continue }

    var is_safe = @is_whole(page)
    for partner in @partners(page) { is_safe = is_safe and @is_whole(partner) }
    if not is_safe { needed.push(page) }
  }

  needed
}

// Whether each of these pages is whole, or has a copy that is.
pub fn Referee.can_read(self, start: Int, end: Int) -> Bool {
  copies = @backup_blocks().flat_map(block => @backup_pages(block))
  end <= @written.size
    and every page in start..end { @is_whole(page) or copies.has(@written[page]) }
}

// Whether a later page was written by a log without the trim at `start`, which never came back to
// it.
pub fn Referee.has_gone_on_without(self, start: Int) -> Bool {
  var has_gone_on = false
  for page in start + 1..@written.size {
    if not @can_read(page, page + 1) { continue }

    own_start = page - layout.back_to_own_commit(@written[page])
    previous_start = page - layout.back_to_previous_commit(@written[page])
    if previous_start == start { return false }
    if min(own_start, previous_start) < start { has_gone_on = own_start != start }
  }

  has_gone_on
}

// Whether a log with this beginning has been overwritten, or has a page of its reserve copied.
pub fn Referee.has_overrun(self, beginning: Int) -> Bool {
  start = @reserve_start() - @oldest_page() + beginning / @block_size() * @block_size()
  copies = @backup_blocks().flat_map(block => @backup_pages(block))
  @written_end() > start + @block_size()
    or any page in start..@written.size { copies.has(@written[page]) }
}

fn Referee.is_whole(self, page: Int) -> Bool {
  page < @written.size and @peek(page) == @written[page]
}

fn Referee.is_torn(self, page: Int) -> Bool { page < @next_page and not @is_whole(page) }

fn Referee.backup_blocks(self) -> List<Int> {
  List.filled_by(@chip.geometry.backup_blocks, block => block)
}

fn Referee.backup_pages(self, block: Int) -> List<List<u8>> {
  size = @chip.geometry.pages_per_backup_block
  List.filled_by(size, position => copy @chip.peek(:backup, block * size + position))
}
