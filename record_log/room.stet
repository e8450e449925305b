// How much room the log has, and how a trim makes more.

part of pairlog

// Returns the first page of the block where the log begins. All earlier ones have been freed.
fn RecordLog.oldest_page(self) -> Size { @ring.block_start(@ledger.beginning.page) }

// No room is set aside for protection, since padding only takes pages that happen to be left.
fn RecordLog.free_bytes(self) -> Int {
  if @next_page == @limit { return 0 }
  in_later_pages = (@limit - @next_page - 1) * (@buffer.size - header_size)
  in_buffer = @buffer.size - @filled
  if in_buffer < prefix_size { in_later_pages } else { in_later_pages + in_buffer }
}

// Returns the room that `start_afresh` is sure to leave, or 0 unless the log is empty.
fn RecordLog.promised_bytes(self) -> Int {
  is_pending = @filled != header_size or @ledger.end.page != @next_page
  if is_pending or @ledger.kept.first != @ledger.kept.next { return 0 }

  trim_pages = 1 + @pairing.last_partner(0)
  (@ring.page_count - @ring.block_size - trim_pages) * (@buffer.size - header_size)
}

// Makes an empty log begin at the start of a block, so that its trimmed pages take up no room.
fn RecordLog.start_afresh(edit self) {
  proved require @has_nothing_pending() and not @needs_recovery
  proved require @ledger.kept.first == @ledger.kept.next and @ring.blocks > 1
  claim keeps_protection(old self, self)
  claim keeps_copies(old self, self, from: @oldest_page())
  claim @ledger.kept.first == old @ledger.kept.first and @next_record == old @next_record
  claim if (old self).is_at_rest() {
    @ledger.kept.next == old @ledger.kept.next
      and if fails {
        @needs_recovery and (has_chip_failed() or pages.load returned none)
      } else {
        @is_at_rest() and @filled == header_size and @limit - @next_page >= @promised_pages()
      }
  }

  start = @ring.next_block(@next_page)
  @pad(start - @next_page)
  prove not @needs_recovery and if (old self).is_at_rest() { @is_at_rest() }
  prove @ring.block_start(start) == start
  prove @pairing.exact_last_partner(start) == start + @pairing.exact_last_partner(0)
  _ = @trim(@ledger.kept.next)
}

// Drops this many whole commits, and their blocks' copies, for a trim that's been saved.
fn RecordLog.free_blocks(edit self, dropped: Size, first_record: Size) {
  proved require dropped < @ledger.commits.size
  claim keeps_protection(old self, self)
  claim keeps_copies(old self, self, from: @oldest_page())
  claim every held in @backup.copies { held.page >= @oldest_page() }
  claim @ledger.beginning == old @ledger.commits[dropped].start and @ledger.end == old @ledger.end
  claim @ledger.kept
    == Numbers { ..old @ledger.kept, first: max(old @ledger.kept.first, first_record) }
  claim @limit == old @limit

  @ledger.drop_commits(dropped)
  @ledger.drop_records(below: first_record)
  @backup.release_before(@oldest_page())
}

// Settles where the log begins, and puts the reserve in the block before that. The newest trim has
// to be protected by now, since records may then be written in the blocks that it freed.
fn RecordLog.place_reserve(edit self) {
  claim @limit == max(old @limit, @ring.reserve_start(@ledger.beginning.page))
  claim @ledger.kept == old @ledger.kept and @ledger.end.page == old @ledger.end.page
  claim if (old self).is_at_rest() { @is_at_rest() }
  claim keeps_protection(old self, self)
  claim identical(@ledger, old @ledger) and (@limit > old @limit or identical(self, old self))
    or @ring.blocks == 2
      and @ledger.kept.first == @ledger.kept.next
      and @oldest_page() > (old self).oldest_page()

  if @begins_after_trim() { @ledger = Ledger.empty_at(@ledger.end.page, @ledger.kept) }
  limit = @ring.reserve_start(@ledger.beginning.page)
  if limit > @limit { @raise_limit(limit) }
}

// A log with no records usually begins at its trim. But if there are two blocks, and every trim's
// page and padding fill one, the reserve would leave no room for a record ever again. Such a log
// begins after its trim, and its next commit follows none.
fn RecordLog.begins_after_trim(self) -> Bool {
  claim if result {
    @ring.blocks == 2
      and @ledger.kept.first == @ledger.kept.next
      and @ring.block_start(@ledger.end.page) > @oldest_page()
  }

  is_lone = @ledger.ends_with_trim()
    and @ledger.kept.first == @ledger.kept.next
    and @ledger.padding_pages() == @ring.block_size - 1
    and @ring.frees_block(@ledger.beginning.page, @ledger.end.page)

  // No copy is ever made either, so none can be left of a commit that fails in the next block.
  always_pads = @backup.copies.is_empty() and (@ring.block_size <= 2 or @backup.room() == 0)
  @ring.blocks == 2 and is_lone and always_pads
}

// What was spoiled in the reserve is then within the limit, and is erased as the log reaches it.
fn RecordLog.raise_limit(edit self, limit: Int) {
  proved require @limit <= limit <= @oldest_page() + @ring.page_count
  proved require @ring.starts_block(limit)

  if limit > pages.max_address { panic("no chip lasts for 2^53 writes") }
  @limit = limit
  @spoiled_reserve = 0
}
