// What `open` writes and erases once recovery.stet has read the chip, in the order that it does so.
// One more step, `avoid_torn_copies`, comes second, and is in torn_copies.stet.

part of pairlog

// Protects pages that recovery found with no copy, and with partners that aren't written. The power
// may have failed before their commit was protected, or a copy may have decayed. Returns true if
// they're only safe because the rest of their block is given up, which `mark_given_up` has to save.
fn RecordLog.protect_recovered(edit self, exposed: [PageNumber]) -> Bool {
  proved require @has_nothing_pending() and every page in exposed { page < @next_page }
  claim before Flash.write { not has_chip_failed() }
  claim before Flash.erase { not has_chip_failed() }
  claim keeps_protection(old self, self)
  claim if succeeds {
    every page in exposed { @is_protected(page) }
  }

  claim @has_nothing_pending() and keeps_commits(old @ledger, @ledger)
  claim keeps_copies(old self, self, from: 0)
  claim if exposed.is_empty() { @next_page == old @next_page and succeeds and not result }

  not exposed.is_empty() and @protect(exposed) is :not_needed
}

// The partners of the `exposed` pages have been given up, but only a blank page shows that. If it
// came to read whole, a later recovery could write them after all. A marker, which is one page of
// padding in the next block, rules that out, so long as it can be read.
fn RecordLog.mark_given_up(edit self, exposed: [PageNumber]) {
  proved require @has_nothing_pending()
  claim before Flash.write { not has_chip_failed() }
  claim before Flash.erase { not has_chip_failed() }
  claim keeps_protection(old self, self)
  claim @has_nothing_pending() and keeps_commits(old @ledger, @ledger)
  claim keeps_copies(old self, self, from: @oldest_page())

  if @next_page < @limit {
    marker = Span { start: @next_page, end: @next_page + 1 }
    @pad(1)
    _ = @protect(protection.exposed_pages(@pairing, marker, @next_page))
  } else {
    // The next block is the reserve, so the pages are copied instead. No more is written beside
    // them, so a trim's copy can take the room that the trim frees.
    @backup.release_before(@oldest_page())
    if exposed.size <= @backup.room() { @back_up(exposed) }
  }
}

// The log may once have got further, before pages decayed or the rest of a block was given up. A
// commit that was torn there would outrank those that are written now, if it came to read whole.
fn RecordLog.erase_torn_blocks(edit self, starts: [PageNumber]) {
  proved require every start in starts { @ring.starts_block(start) }
  claim before Flash.erase { not has_chip_failed() }

  for start in starts {
    // The next write erases the block that it starts.
    if start <= @next_page or start >= @oldest_page() + @ring.page_count { continue }

    if start == @erased_until {
      @erase_next_block()
    } else if start > @erased_until {
      @erase_block(start)
    }
  }
}

// Decides again which copies are needed, now that the last commit is protected, and packs them.
fn RecordLog.finish_recovery(edit self, broken: Set<Size>, threat: Threat) {
  claim before Flash.write { not has_chip_failed() }
  claim before Flash.erase { not has_chip_failed() }
  claim keeps_protection(old self, self)
  claim @has_stranded(broken)
  claim every held in old @backup.copies {
    @backup.holds(held.page)
      or held.page < @oldest_page()
      or recovery.is_finished(@pairing, broken, @next_page, held.page)
  }

  oldest = @oldest_page()
  frees_copies = @backup.copies.any(held => held.page < oldest)
  @backup.release_before(oldest)

  // A page that was only just copied may have another partner that's already torn.
  @backup.settle(page => recovery.fate_of_copy(@pairing, broken, @next_page, page))
  prove every held in old @backup.copies {
    partner = @pairing.exact_last_partner(held.page)
    partner < @next_page or @backup.holds_until(held.page, partner)
  }

  spec settled = self
  prove keeps_protection(old self, settled)

  // A torn commit may yet take the place of the trim that freed them, and packing could erase them.
  if frees_copies and threat is not :nothing_torn { return }

  @needs_recovery = true
  @backup.gather_stranded(edit @buffer)
  @needs_recovery = false
}
