// Finishes a commit, and writes the padding or the copies that protection.stet chooses for it.

part of pairlog

// Writes the last page of a commit or a trim, and protects all of its pages.
fn RecordLog.finish_commit(edit self, kind: Kind) -> Protection {
  proved require @next_page < @limit and @can_write(kind)
  claim @ledger.kept.next == @next_record or fails and @ledger.kept.next == old @ledger.kept.next
  claim never uses Flash except [
    Flash.read,
    RecordLog.write_page,
    Backup.write_in,
    Backup.erase_if_idle,
  ]
  claim if succeeds { @ledger.has_one_more(old @ledger) }
  claim if succeeds { @next_page == old @next_page + 1 + result.padding_writes() }
  claim keeps_protection(old self, self)
  claim before Backup.release(_, written) {
    Flash.write(:log, (old @ring).place(written)) returned _
  }

  claim if succeeds {
    has_protected(old self, self, result) and has_counted(old self, self, result)
  }

  claim if succeeds {
    wrote(log_pages: 1 + result.padding_writes(), copies: result.copy_writes())
  }

  claim terminates
  claim if fails {
    @needs_recovery and (has_chip_failed() or pages.load returned none)
  }

  @write_records(kind)
  spec still_held = (old @backup.copies).filter(held => held.awaits != old @next_page)

  // That write released the copies that awaited it, which leaves the room that the claim speaks of.
  prove @backup.room_beside(@backup.copies) == (old @backup).room_beside(still_held)

  span = Span { start: @ledger.end.page, end: @next_page }
  @ledger.add_commit(span.end, @next_record)
  @next_commit_number = @next_commit_number +% 1
  @may_need_freed_copy = false
  @protect(protection.exposed_pages(@pairing, span, @next_page))
}

// Protects a commit's exposed pages, and starts the next commit after any padding. Interrupted
// padding can ruin the very pages that it's for, so they can't be acknowledged any sooner.
fn RecordLog.protect(edit self, exposed: [PageNumber]) -> Protection {
  proved require @has_nothing_pending() and every page in exposed { page < @next_page }
  claim before Flash.write { not has_chip_failed() }
  claim before Flash.erase { not has_chip_failed() }
  claim before Backup.release(_, written) {
    Flash.write(:log, (old @ring).place(written)) returned _
  }

  claim @has_nothing_pending() and keeps_commits(old @ledger, @ledger)
  claim terminates
  claim if fails {
    @needs_recovery and (has_chip_failed() or pages.load returned none)
  }

  claim keeps_protection(old self, self)
  claim if succeeds {
    every page in exposed { @is_protected(page) }
  }

  claim if succeeds {
    has_no_room = (old self).copies_apart() and (old @backup).is_tied_up_by(old @backup.copies)
    usable = if has_no_room { 0 } else { (old @backup).room_beside(old @backup.copies) }
    protection.is_cheapest(result, @pairing, exposed, old @next_page, usable)
      and wrote(log_pages: result.padding_writes(), copies: result.copy_writes())
      and @next_page == old @next_page + result.padding_writes()
      and @ledger.padding_pages() == (old @ledger).padding_pages() + result.padding_writes()
      and @backup.writes == old @backup.writes + result.copy_writes()
  }

  is_apart = @copies_apart()
  room = if is_apart and @backup.idle_block() is none { 0 } else { @backup.room() }
  chosen = protection.choose(@pairing, exposed, @next_page, room)
  match chosen {
    :not_needed => {}
    :padding(count) => @pad(count)
    :copies(_) => @back_up(exposed, is_apart)
  }

  chosen
}

fn RecordLog.pad(edit self, count: Size) {
  proved require @has_nothing_pending() and @next_page + count <= @limit
  claim before Flash.write { not has_chip_failed() }
  claim before Flash.erase { not has_chip_failed() }
  claim if old @next_page + count <= old @erased_until { Flash.erase never called }
  claim if succeeds and not old @needs_recovery { not @needs_recovery }
  claim @has_released_since(old self)
  claim keeps_commits(old @ledger, @ledger)
  claim @has_nothing_pending()
  claim keeps_protection(old self, self)
  claim if succeeds {
    @next_page == old @next_page + count
      and wrote(log_pages: count, copies: 0)
      and @ledger.padding_pages() == (old @ledger).padding_pages() + count
      and @backup.writes == old @backup.writes
  }

  for done in 0..count {
    invariant @has_nothing_pending() and wrote(log_pages: done, copies: 0)
    invariant header_size <= @filled <= @buffer.size == old @buffer.size
    invariant @next_page == old @next_page + done and @limit == old @limit
    invariant @has_released_since(old self)

    // Padding may ruin its commit, and is then all that shows what that commit passed over. Nothing
    // more than a lap back is still on the chip.
    @write_page(Header {
      kind: :padding,
      address: @next_page,
      commit_start: @ledger.last_start() else @next_page,
      previous_start: @ledger.previous_start.map(
        start => PageNumber(max(start, @next_page - @ring.page_count))
      ),
    })

    @ledger.add_padding()
  }
}

fn RecordLog.back_up(edit self, exposed: [PageNumber], is_apart: Bool = false) {
  proved require exposed.size <= @backup.room_beside(@backup.copies)
  claim before Flash.write { not has_chip_failed() }
  claim before Flash.erase { not has_chip_failed() }
  claim if fails {
    @needs_recovery and (has_chip_failed() or pages.load returned none)
  }

  claim keeps_protection(old self, self)
  claim if succeeds {
    every page in exposed { @is_protected(page) }
  }

  claim if succeeds {
    wrote(log_pages: 0, copies: exposed.size)
      and @backup.writes == old @backup.writes + exposed.size
  }

  @needs_recovery = true
  if is_apart { @backup.turn_to_idle_block() }
  @backup.make_room(exposed.size)
  for done, page in exposed {
    invariant exposed.size - done <= @backup.erased_pages()
    invariant wrote(log_pages: 0, copies: done) and @backup.writes == old @backup.writes + done
    invariant every held in old @backup.copies { @backup.copies.has(held) }
    invariant every copied in exposed[..done] {
      @backup.holds_until(copied, @pairing.exact_last_partner(copied))
    }

    if pages.load(@ring, page, edit @buffer) is none { fail Problem.damaged(@ring.place(page)) }
    @backup.store(page, @pairing.last_partner(page), @buffer)
  }

  @needs_recovery = false
}

// Returns how many pages it takes to write every partner that a copy awaits, or none if there's a
// copy that no padding would release.
fn RecordLog.padding_to_release_copies(self) -> Size? {
  claim (result is not none) == @can_pad_past_copies()
  claim if result is some(count) {
    @next_page + count <= min(@limit, @erased_until)
      and every held in @backup.copies {
        @pairing.exact_last_partner(held.page) < @next_page + count
      }
      and (count == 0 or any held in @backup.copies { held.awaits == @next_page + count - 1 })
  }

  var end = @next_page
  for held in @backup.copies {
    partner = try held.awaits
    if not (held.page < @next_page <= partner) { return none }
    end = max(end, partner + 1)
  }

  end - @next_page
}
