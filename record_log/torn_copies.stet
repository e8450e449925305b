// Keeps a torn copy from ever passing for a later page.
//
// A block with no page that can be read is erased and used again, and so are its pages' numbers. If
// one of those pages left a torn copy, that could come to read whole, and pass for the new page. So
// the copy has to be erased first, or else the block has to be given up. `avoid_torn_copies` does
// one or the other after a cut. Some blocks can't be given up, so `copies_apart` plans ahead for
// those, and sees that the copy is written where it can be erased.

part of pairlog

// Erases the torn copies. If one has to stay, since it's beside a needed one, this pads to the end
// of the log's block, and gives up the torn blocks that follow.
fn RecordLog.avoid_torn_copies(edit self, torn_block_starts: [PageNumber]) {
  proved require @has_nothing_pending()
  claim before Flash.write { not has_chip_failed() }
  claim before Flash.erase { not has_chip_failed() }
  claim keeps_protection(old self, self)
  claim @has_nothing_pending() and keeps_commits(old @ledger, @ledger)
  claim keeps_copies(old self, self, from: 0)

  start = @ring.next_block(@next_page)
  end = min(@ring.end_of_run(start, torn_block_starts), @limit)

  // After a trim, the log needs a page there before it reuses a freed block, to show that any rival
  // was passed over. `copies_apart` has kept that block's first copy where it can be erased.
  if start < end and @backup.holds_torn_copy() and not @ledger.ends_with_trim() {
    @pad(start - @next_page)
    @ledger.add_spoiled(end - start)
    @next_page = end
    @erased_until = end
  }

  @needs_recovery = true
  @backup.erase_torn_copies()
  @needs_recovery = false
}

// Whether the next copy has to stay out of the blocks that hold others, where it couldn't be erased
// if it were torn. That's so if it's the first for a block that `avoid_torn_copies` can't give up.
// Later ones are safe, since no cut can take a block out of use once a page of it is protected.
fn RecordLog.copies_apart(self) -> Bool {
  start = @ring.block_start(@next_page)
  @ledger.has_only_newest_from(start)
    and @backup.may_hold_any()
    and @backup.copies.all(held => held.page < start)
    and @ledger.may_have_recent_trim()
}
