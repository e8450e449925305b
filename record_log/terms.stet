// The terms that the log's claims are written in. None of this runs, and it's kept apart from the
// code that it judges, however alike the two look.

part of pairlog

// Whether the other claims speak of this chip's own table and size.
spec fn RecordLog.is_for(self, geometry: Geometry) -> Bool {
  @pairing.pairs == geometry.pairs
    and @pairing.block_size() == geometry.pages_per_log_block
    and @ring.blocks == geometry.log_blocks
    and @ring.page_count == geometry.log_blocks * geometry.pages_per_log_block
    and @backup.block_count() == geometry.backup_blocks
    and @buffer.size == geometry.page_size
    and @is_at_rest()
}

// What holds between calls. Records stop just one block short of the log's beginning, or at a lone
// block's end, and no number is used up except by a record that awaits a commit.
spec fn RecordLog.is_at_rest(self) -> Bool {
  reserved = if @ring.blocks > 1 { @ring.block_size } else { 0 }
  @limit + reserved == @oldest_page() + @ring.page_count
    and (@filled > header_size or @has_nothing_pending() and @next_record == @ledger.kept.next)
}

spec fn RecordLog.can_write(self, kind: Kind) -> Bool {
  if kind is :trim(trim) { @ledger.beginning.page <= trim.beginning <= @next_page }
}

// Whether each page of the commit that was pending is protected, by the cheapest way. That's judged
// as things stand once its last page is written, which may release copies.
spec fn has_protected(earlier: RecordLog, later: RecordLog, chosen: Protection) -> Bool {
  start = earlier.ledger.end.page
  end = earlier.next_page + 1
  exposed = protection.exposed_in(later.pairing, start, end, end)
  still_held = earlier.backup.copies.filter(held => held.awaits != earlier.next_page)
  room = earlier.backup.room_beside(still_held)

  // A block's first copy may need a backup block that earlier blocks' copies don't tie up.
  may_lack_room = earlier.backup.is_tied_up_by(still_held)
    and (earlier.ledger.last_start() else 0) < later.ring.block_start(end)
    and every held in still_held { held.page < later.ring.block_start(end) }
  is_cheapest = protection.is_cheapest(chosen, later.pairing, exposed, end, room)
    or may_lack_room and protection.is_cheapest(chosen, later.pairing, exposed, end, 0)
  is_cheapest and every page in start..end { later.is_protected(page) }
}

// Whether the report has gained just that commit's pages and its protection. Readers then see those
// pages, and nothing is left over for the next commit.
spec fn has_counted(earlier: RecordLog, later: RecordLog, chosen: Protection) -> Bool {
  own_pages = earlier.next_page + 1 - earlier.ledger.end.page
  later.ledger.record_pages() == earlier.ledger.record_pages() + own_pages
    and later.ledger.padding_pages() == earlier.ledger.padding_pages() + chosen.padding_writes()
    and later.backup.writes == earlier.backup.writes + chosen.copy_writes()
    and later.has_nothing_pending()
}

// What the pages that aren't written yet could hold, less what's in the buffer, and less any end of
// it that's too short for a record's size.
spec fn RecordLog.bytes_left(self) -> Int {
  used = if @buffer.size - @filled < prefix_size { @buffer.size } else { @filled }
  (@limit - @next_page) * (@buffer.size - header_size) - (used - header_size)
}

// All the blocks but one, less a trim in a block's first page and the most padding that it needs.
spec fn RecordLog.promised_pages(self) -> Int {
  @ring.page_count - @ring.block_size - 1 - @pairing.exact_last_partner(0)
}

// Whether the log holds no record, and one of this size fits in those pages.
spec fn RecordLog.has_promised(self, record_size: Int) -> Bool {
  @has_nothing_pending()
    and @ledger.kept.first == @ledger.kept.next
    and record_size < 1 << 32
    and prefix_size + record_size <= @promised_pages() * (@buffer.size - header_size)
}

spec fn RecordLog.has_nothing_pending(self) -> Bool {
  @ledger.end.page == @next_page and @filled == header_size
}

// Whether no write can cost the log this page: its partners are all behind it, or a copy outlasts
// them.
spec fn RecordLog.is_protected(self, page: Size) -> Bool {
  partner = @pairing.exact_last_partner(page)
  partner < @next_page or @backup.holds_until(page, partner)
}

// Whether each copy is of a page that's written, and awaits one that isn't.
spec fn RecordLog.can_pad_past_copies(self) -> Bool {
  every held in @backup.copies {
    held.awaits is some(partner) and held.page < @next_page <= partner
  }
}

// Whether it holds no new copy, and none that awaits a page that it has written since.
spec fn RecordLog.has_released_since(self, earlier: RecordLog) -> Bool {
  every held in @backup.copies {
    earlier.backup.copies.has(held)
      and not (held.awaits is some(partner) and earlier.next_page <= partner < @next_page)
  }
}

spec fn RecordLog.has_stranded(self, broken: Set<Size>) -> Bool {
  every held in @backup.copies {
    if recovery.is_torn(@pairing, broken, held.page) { held.awaits is none }
  }
}

spec fn keeps_protection(earlier: RecordLog, later: RecordLog) -> Bool {
  every page: Size {
    if earlier.is_protected(page) { later.is_protected(page) }
  }
}

spec fn keeps_commits(earlier: Ledger, later: Ledger) -> Bool {
  identical(later.commits, earlier.commits)
    and later.kept == earlier.kept
    and later.end.record_pages == earlier.end.record_pages
}

// Whether the chip has confirmed an erase of every block.
spec fn has_erased_chip(geometry: Geometry) -> Bool {
  every area: Area {
    every block in 0..geometry.blocks(area) { Flash.erase(area, block) returned _ }
  }
}

// Whether the call made just so many writes to each area.
spec fn wrote(log_pages: Int, copies: Int) -> Bool {
  Flash.write(:log).calls.size == log_pages and Flash.write(:backup).calls.size == copies
}

// Whether each copy of a page `from` on is still held, unless the log has since written the page
// that it awaited.
spec fn keeps_copies(earlier: RecordLog, later: RecordLog, from: Int) -> Bool {
  earlier.next_page <= later.next_page and every held in earlier.backup.copies {
    held.page < from
      or later.backup.copies.has(held)
      or held.awaits is some(partner) and earlier.next_page <= partner < later.next_page
  }
}
