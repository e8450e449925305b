// A record log for flash where an interrupted write can ruin an earlier page.
//
// Records are packed into consecutive pages, each after its size. Before a commit returns, it pads
// past the partners of its exposed pages, or copies those pages to the backup area. A trim frees
// the oldest blocks, and the log goes round the chip through them.
//
// This file has the log's state and its public calls, with what each of them claims.

pub module

part record_log/protecting   // Padding and copying
part record_log/repairs      // What `open` writes and erases
part record_log/room         // Free space, and freeing blocks
part record_log/terms        // The spec functions that the claims use
part record_log/torn_copies  // Keeping a torn copy from passing for a later page
part record_log/writing      // Packing, writing and erasing pages

// Neither a full log nor anything that a chip holds may crash a device.
must only panic explicitly

import ./backup { Backup }
import ./failed_trims { Threat }
import ./flash { Area, Fault, Flash, Geometry, has_chip_failed }
import ./ledger { Ledger }
import ./pages { Header, Kind, Numbers, PageNumber, Trim, header_size }
import ./pairing { Pairing }
import ./problem
import ./protection { Span }
import ./records { Unpacker, prefix_size }
import ./recovery
import ./report
import ./rescue
import ./ring { Ring, block_starts_are_apart, blocks_of_a_lap_differ }

pub type BadPair = pairing.BadPair
pub type Problem = problem.Problem
pub type Protection = protection.Protection
pub type Report = report.Report

// It's unique because two logs on one chip would write the same pages.
pub unique type RecordLog {
  pairing: Pairing,
  backup: Backup,
  ring: Ring,
  next_page: Size = 0,
  limit: PageNumber,   // Writes stop here, at the reserve, or after it while a trim frees a block.
  erased_until: Size,  // The pages from `next_page` up to this one can be written with no erase.
  ledger: Ledger = Ledger.empty_at(0),
  spoiled_reserve: Size = 0,   // The pages of the reserve that failed trims have used.
  next_commit_number: u8 = 0,  // This counts commits and trims, modulo 256.
  next_record: Size = 0,       // The number of the next record to be appended.

  // Whether `open` found this threat to a trim (see failed_trims.stet). The next commit ends it.
  may_need_freed_copy: Bool = false,

  // The page that's being filled. It isn't written until it overflows, so that a commit always has
  // a last page to mark.
  buffer: List<u8>,
  filled: Size = header_size,

  // This is set while the chip is being written, so it stays set if that fails.
  needs_recovery: Bool = false,
}
  claim @ledger.end.page <= @next_page <= @limit
  claim header_size <= @filled <= @buffer.size and 52 <= @buffer.size <= 1 << 16

  // No write or erase can come round to the block where the log begins.
  claim @limit + @spoiled_reserve <= @oldest_page() + @ring.page_count
  claim @next_page <= @erased_until <= @oldest_page() + @ring.page_count
  claim @ring.starts_block(@erased_until) and @ring.starts_block(@limit)
  claim @ring.block_size == @pairing.block_size()

  // What's been appended has a page to go in, and any page can be padded past its partners.
  claim @filled == header_size or @next_page < @limit
  claim @pairing.stays_within(@limit)

  // A copy that will ever be released awaits its page's last partner, and is held until that's
  // written.
  claim every held in @backup.copies {
    held.awaits is none or held.awaits == @pairing.exact_last_partner(held.page)
  }

  claim every method { identical(@pairing, old @pairing) and @ring == old @ring }
  claim every method { @backup.block_count() == (old @backup).block_count() }
  claim every method except [
    mark_given_up,
    finish_recovery,
    append,
    start_afresh,
    trim,
    free_blocks,
  ] { keeps_copies(old self, self, from: 0) }

  // Only a trim moves the log's beginning or its limit, and it leaves a whole block in reserve.
  claim every method except [append, start_afresh, trim, free_blocks, place_reserve, raise_limit] {
    @ledger.beginning == old @ledger.beginning
      and @limit == old @limit
      and @ledger.kept.first == old @ledger.kept.first
  }

  claim every pub method {
    if (old self).is_at_rest() and not @needs_recovery { @is_at_rest() }
  }

  // A call that the chip lets down stops the log, and later ones leave the chip alone. These two
  // only cover the methods that edit it, so each of the others claims its own refusal.
  claim every method {
    if has_chip_failed() { fails and @needs_recovery }
  }

  claim every pub method {
    if old @needs_recovery {
      fails Problem.needs_recovery
        and @needs_recovery
        and Flash.write never called
        and Flash.erase never called
    }
  }

// Erases the whole chip, and starts an empty log. If it's interrupted, call it again.
pub fn RecordLog.format(geometry: Geometry) -> RecordLog fails Fault | BadPair uses Flash {
  claim if has_chip_failed() { fails }
  claim if succeeds { result.is_for(geometry) }
  claim Flash.write never called
  claim if succeeds { has_erased_chip(geometry) }

  table = Pairing(geometry)
  ring = Ring(geometry)
  erase_chip(geometry)
  RecordLog {
    pairing: table,
    backup: Backup.erased(geometry),
    ring,
    limit: ring.reserve_start(0),
    erased_until: ring.page_count,
    buffer: List.filled(geometry.page_size, 0),
  }
}

// Recovers the log that's on the chip, which needs the geometry that it was written with. Every
// record that it finds counts as acknowledged from then on, within the limits in README.md. If it
// finds no commit or trim, and no sign that any were lost, it erases the chip.
pub fn RecordLog.open(geometry: Geometry) -> RecordLog fails Fault | BadPair | Problem uses Flash {
  claim if succeeds { result.is_for(geometry) }

  // A block can look erased when it isn't, so an empty log never relies on how the chip looks.
  claim if succeeds {
    any recovery.scan returned found {
      if found.history.ledger.record_pages() == 0 {
        has_erased_chip(geometry) and result.next_page == 0
      }
    }
  }

  // A failed read says nothing about its page, so nothing may be decided or changed after one.
  // The six helpers that change the chip claim the same of their own calls.
  claim if has_chip_failed() { fails }
  claim before erase_chip { not has_chip_failed() }
  claim before RecordLog.protect_recovered { not has_chip_failed() }
  claim before RecordLog.avoid_torn_copies { not has_chip_failed() }
  claim before RecordLog.mark_given_up { not has_chip_failed() }
  claim before RecordLog.erase_torn_blocks { not has_chip_failed() }
  claim before RecordLog.finish_recovery { not has_chip_failed() }
  claim never uses Flash except [
    Flash.read,
    erase_chip,
    RecordLog.protect_recovered,
    RecordLog.avoid_torn_copies,
    RecordLog.mark_given_up,
    RecordLog.erase_torn_blocks,
    RecordLog.finish_recovery,
  ]

  // It never erases a log that has records, or that's known to have lost some.
  claim before erase_chip {
    any recovery.scan returned found {
      found.history.ledger.record_pages() == 0 and found.history.damage is none
    }
  }

  // Nothing else goes around the functions that are proved to spare the copies.
  claim never uses Flash except [
    Flash.read,
    erase_chip,
    RecordLog.erase_block,
    RecordLog.write_page,
    Backup.write_in,
    Backup.erase_if_idle,
  ]

  // The newest commits that it finds are protected, as if `commit` had just returned.
  claim if succeeds {
    any recovery.scan returned found {
      every span in found.history.recent {
        every page in span.start..span.end { result.is_protected(page) }
      }
    }
  }

  // A copy that the scan kept is still held, unless the padding has since finished its page, or its
  // block has been freed.
  claim if succeeds {
    any recovery.scan returned found {
      every held in found.backup.copies {
        result.backup.holds(held.page)
          or held.page < result.oldest_page()
          or recovery.is_finished(result.pairing, found.broken, result.next_page, held.page)
      }
    }
  }

  // No later write will release the copy of a page that's broken, or whose partner is.
  claim if succeeds {
    any recovery.scan returned found { result.has_stranded(found.broken) }
  }

  table = Pairing(geometry)
  found = recovery.scan(geometry, table)
  ring = Ring(geometry)
  is_empty = found.history.ledger.record_pages() == 0
  if is_empty { erase_chip(geometry) }

  limit = ring.reserve_start(found.history.ledger.beginning.page)
  var log = RecordLog {
    pairing: table,
    backup: found.backup,
    ring,
    next_page: found.next_page,
    limit,
    erased_until: if is_empty { ring.page_count } else { ring.next_block(found.next_page) },
    ledger: found.history.ledger,
    spoiled_reserve: if found.next_page == limit { found.torn_ahead } else { 0 },
    next_commit_number: found.history.next_commit_number,
    next_record: found.history.ledger.kept.next,
    may_need_freed_copy: found.threat is :may_need_freed_copy,
    buffer: List.filled(geometry.page_size, 0),
  }

  spec scanned = log

  // This comes first, since any other write in the newest commit's block could ruin that commit.
  needs_marker = log.protect_recovered(found.exposed)

  // The marker goes in the next block, so that block's torn copies have to be dealt with before it.
  has_torn_block = found.torn_ahead > 0 or not found.torn_block_starts.is_empty()
  if has_torn_block { log.avoid_torn_copies(found.torn_block_starts) }
  if needs_marker { log.mark_given_up(found.exposed) }
  prove keeps_copies(scanned, log, from: log.oldest_page())

  // The latest trim is now protected, so the rest may erase, release and reuse what it freed.
  log.erase_torn_blocks(found.torn_block_starts)
  log.finish_recovery(found.broken, found.threat)
  log.place_reserve()
  log
}

// Adds a record to the next commit. One that's refused as :full changes nothing, so the records
// before it can still be committed. An empty log may pad and save a trim to make room for it.
pub fn RecordLog.append(edit self, record: [u8]) fails Fault | Problem uses Flash {
  spec fits = prefix_size + record.size <= (old self).bytes_left()
  spec makes_room = not fits and (old self).has_promised(record.size)

  claim keeps_protection(old self, self)
  claim keeps_copies(old self, self, from: if makes_room { @oldest_page() } else { 0 })
  claim before Backup.release(_, written) {
    Flash.write(:log, (old @ring).place(written)) returned _
  }

  claim never uses Flash except [RecordLog.write_page, RecordLog.trim]
  claim before RecordLog.trim(_, number) { makes_room and number == old @ledger.kept.first }

  // Nothing is acknowledged yet, so the pages that it writes are left for `commit` to protect.
  claim @ledger.kept.first == old @ledger.kept.first
  claim if (old self).is_at_rest() { @ledger.kept.next == old @ledger.kept.next }
  claim makes_room or identical(@ledger, old @ledger) and @limit == old @limit

  // A record is refused only for the reasons given, and then nothing changes.
  claim if not old @needs_recovery and not has_chip_failed() {
    if record.size >= 1 << 32 {
      fails Problem.record_too_large
    } else if fits {
      succeeds
    } else if not makes_room {
      fails Problem.full
    }
  }

  // Wherever an empty log ends, only the chip can keep it from taking the promised size.
  claim if not old @needs_recovery
      and (old self).is_at_rest()
      and (old self).has_promised(record.size)
      and fails {
    has_chip_failed() or pages.load returned none
  }

  claim if succeeds {
    @filled > header_size and @next_record == old @next_record + 1
  }

  claim if fails and not has_chip_failed() and not makes_room {
    identical(self, old self) and Flash.write never called and Flash.erase never called
  }

  if @needs_recovery { fail Problem.needs_recovery }
  if record.size >= 1 << 32 { fail Problem.record_too_large }

  needed = prefix_size + record.size
  if needed > @free_bytes() {
    if needed <= @promised_bytes() { @start_afresh() }
    if needed > @free_bytes() { fail Problem.full }
  }

  @pack(record)
}

// Saves the records that were appended since the last commit, which are acknowledged once this
// returns. If it fails, recovery finds either all of them or none.
pub fn RecordLog.commit(edit self) -> Protection fails Fault | Problem uses Flash {
  claim keeps_protection(old self, self)
  claim before Backup.release(_, written) {
    Flash.write(:log, (old @ring).place(written)) returned _
  }

  claim never uses Flash except [
    Flash.read,
    RecordLog.write_page,
    Backup.write_in,
    Backup.erase_if_idle,
  ]

  claim if succeeds and old @filled != header_size {
    has_protected(old self, self, result) and has_counted(old self, self, result)
  }

  // It writes its last page and what it chose, and nothing else.
  claim if succeeds and old @filled != header_size {
    wrote(log_pages: 1 + result.padding_writes(), copies: result.copy_writes())
  }

  // Its records take the next numbers, and the earlier ones keep theirs.
  claim @ledger.kept.first == old @ledger.kept.first and @next_record == old @next_record
  claim if succeeds and old @filled != header_size { @ledger.kept.next == @next_record }

  claim if succeeds and old @filled == header_size {
    result is :not_needed and Flash.write never called
  }

  // However full the log and the backup area are, only the chip can keep it from succeeding.
  claim terminates
  claim if fails {
    old @needs_recovery or has_chip_failed() or pages.load returned none
  }

  // Pages that it couldn't protect are never read as if they were acknowledged.
  claim if fails { @needs_recovery }

  if @needs_recovery { fail Problem.needs_recovery }
  if @filled == header_size { return :not_needed }

  @finish_commit(:last_records)
}

// Drops the records numbered below `number`, and frees the blocks before the first that's kept.
// It's saved as a commit of one page, so if it fails, recovery finds either all of it or none.
pub fn RecordLog.trim(edit self, number: Int) -> Protection fails Fault | Problem uses Flash {
  spec is_allowed =
    not old @needs_recovery and old @filled == header_size and number <= old @ledger.kept.next

  spec drops_all = (old self).is_at_rest() and number == old @ledger.kept.next

  claim if not old @needs_recovery and not is_allowed {
    if old @filled != header_size {
      fails Problem.uncommitted
    } else {
      fails Problem.no_such_record
    }
  }

  // It's either refused, and changes nothing, or it's saved just as a commit is.
  claim if fails and not @needs_recovery {
    identical(self, old self) and RecordLog.finish_commit never called
  }

  claim never uses Flash except [RecordLog.finish_commit]
  claim if succeeds and number > old @ledger.kept.first {
    any RecordLog.finish_commit(_, kind) returned _ {
      kind is :trim(saved) and saved.first_record == number
    }
  }

  // It drops just the records below `number`, and no number is given out again.
  claim if succeeds { @ledger.kept.first == max(number, old @ledger.kept.first) }
  claim if fails { @ledger.kept.first == old @ledger.kept.first }
  claim if (old self).is_at_rest() { @ledger.kept.next == old @ledger.kept.next }

  // Nothing is freed until the trim is protected, and the blocks that are left lose no protection.
  claim before Ledger.drop_commits { RecordLog.finish_commit returned _ }
  claim before Backup.release_before { RecordLog.finish_commit returned _ }
  claim keeps_protection(old self, self)
  claim keeps_copies(old self, self, from: @oldest_page())

  // However full the log is, only the chip can keep it from being trimmed of everything.
  claim terminates
  claim if is_allowed and drops_all and @ring.blocks > 1 and fails {
    @needs_recovery and (has_chip_failed() or pages.load returned none)
  }

  claim if succeeds and drops_all and @ring.blocks > 2 { @next_page < @limit }
  claim if succeeds and drops_all and @ring.blocks > 1 {
    @is_at_rest()
      and @filled == header_size
      and @oldest_page() >= @ring.block_start(old @next_page)
      and @next_page <= @pairing.exact_last_partner(old @next_page) + 1
  }

  if @needs_recovery { fail Problem.needs_recovery }
  if @filled != header_size { fail Problem.uncommitted }
  if number > @ledger.kept.next { fail Problem.no_such_record }

  first_record = max(number, @ledger.kept.first)
  dropped = @ledger.commits_below(first_record)
  beginning = @ledger.commits.get(dropped)?.start.page else @ledger.end.page
  frees_block = @ring.frees_block(@ledger.beginning.page, beginning)
  if first_record == @ledger.kept.first and not frees_block { return :not_needed }

  limit = if frees_block { @oldest_page() + @ring.page_count } else { @limit }
  if @next_page == limit { fail Problem.full }
  @raise_limit(limit)

  // Until its page is protected, a cut could undo the trim, so nothing is freed before that.
  chosen = @finish_commit(:trim(Trim { first_record, beginning }))
  @free_blocks(dropped, first_record)
  prove @ledger.beginning.page == beginning
  proof block_starts_are_apart(@ring, (old self).oldest_page(), @oldest_page())
  proof block_starts_are_apart(@ring, @oldest_page(), (old self).oldest_page())
  prove if @ring.blocks <= 1 { @ring.page_count <= @ring.block_size }
  prove frees_block or @oldest_page() == (old self).oldest_page()

  @place_reserve()
  prove if (old self).is_at_rest() { @is_at_rest() }

  // The trim's padding ends in its own block.
  spec partner = @pairing.exact_last_partner(old @next_page)
  prove partner < @ring.block_start(old @next_page) + @ring.block_size
  prove if drops_all { @next_page <= partner + 1 }
  prove if @ring.blocks > 2 { @ring.page_count >= 3 * @ring.block_size }
  chosen
}

// Pads until no copy is waiting, and erases the whole backup area, so that something else can use
// it. Returns the number of pages padded. If anything then writes there, open the log again.
pub fn RecordLog.vacate(edit self) -> Size fails Fault | Problem uses Flash {
  // It's refused only for the reasons given, and then nothing changes.
  claim terminates
  claim if not old @needs_recovery and not has_chip_failed() {
    if not (old self).has_nothing_pending() {
      fails Problem.uncommitted
    } else if not (old self).can_pad_past_copies() {
      fails Problem.stranded
    } else if old @may_need_freed_copy {
      fails Problem.unsettled_trim
    } else {
      succeeds
    }
  }

  claim if fails and not has_chip_failed() {
    identical(self, old self) and Flash.write never called and Flash.erase never called
  }

  // Each backup block is erased, and it writes nothing but its padding.
  claim if succeeds { @backup.was_erased() and wrote(log_pages: result, copies: 0) }

  // With one page fewer, a partner of a copied page would still be unwritten.
  claim if succeeds and result > 0 {
    any held in old @backup.copies {
      @pairing.exact_last_partner(held.page) == old @next_page + result - 1
    }
  }

  // No erase can cost a page its copy while a write could still ruin that page, or already may
  // have.
  claim keeps_protection(old self, self)
  claim before Flash.erase(area, _) { area is :backup }
  claim before Flash.erase { not old @may_need_freed_copy }
  claim never uses Flash except [RecordLog.pad, Backup.erase_all]
  claim before Backup.erase_all {
    not has_chip_failed() and every held in old @backup.copies {
      held.awaits is some(partner) and partner < old @next_page + Flash.write(:log).calls.size
    }
  }

  claim before Backup.release(_, written) {
    Flash.write(:log, (old @ring).place(written)) returned _
  }

  // It isn't a commit, and its pages count as padding.
  claim keeps_commits(old @ledger, @ledger) and @next_record == old @next_record
  claim if succeeds {
    @ledger.padding_pages() == (old @ledger).padding_pages() + result
  }

  if @needs_recovery { fail Problem.needs_recovery }
  if @filled != header_size or @ledger.end.page != @next_page { fail Problem.uncommitted }

  // Either kind of copy may be all that's left of an acknowledged record.
  padding = @padding_to_release_copies() else fail Problem.stranded
  if @may_need_freed_copy { fail Problem.unsettled_trim }

  @pad(padding)

  @needs_recovery = true
  @backup.erase_all()
  @needs_recovery = false
  padding
}

// Visits every kept record, oldest first, and stops if `visit` fails.
pub fn RecordLog.each_record<E>(self, visit: fn([u8]) fails E) fails E | Fault | Problem
    uses Flash {
  claim never uses Flash except [Flash.read, visit]
  claim if @needs_recovery { fails Problem.needs_recovery and Flash.read never called }
  claim if has_chip_failed() { fails }

  @each_from(0, (_, record) => visit(record))
}

// Visits each kept record numbered `from` or more, with its number, and stops if `visit` fails. It
// starts to read at the commit that holds the first of them.
pub fn RecordLog.each_from<E>(self, from: Int, visit: fn(Size, [u8]) fails E)
    fails E | Fault | Problem uses Flash {
  claim never uses Flash except [Flash.read, visit]
  claim if @needs_recovery { fails Problem.needs_recovery and Flash.read never called }
  claim if has_chip_failed() { fails }

  if @needs_recovery { fail Problem.needs_recovery }

  first = max(from, @ledger.kept.first)
  source = @backup.reader()
  var bytes = List.filled(@buffer.size, u8(0)), unpacker = Unpacker()
  for index in @ledger.commits_below(first)..@ledger.commits.size {
    commit = @ledger.commits[index]
    var number: Size = commit.records.first
    for page in commit.start.page..commit.end {
      header =
        source.load_page_or_copy(page, edit bytes) else fail Problem.damaged(@ring.place(page))
      unpacker.unpack(@ring.place(page), bytes[header_size..][..header.payload_size], record => {
        if number >= first { visit(number, record) }
        number += 1
      })
    }
  }
}

// Returns the oldest kept record's number, or `next_number` if none is kept.
pub fn RecordLog.first_number(self) -> Size fails Problem {
  claim if @needs_recovery {
    fails Problem.needs_recovery
  } else {
    succeeds and result == @ledger.kept.first
  }

  if @needs_recovery { fail Problem.needs_recovery }
  @ledger.kept.first
}

// Returns the number after that of the newest acknowledged record.
pub fn RecordLog.next_number(self) -> Size fails Problem {
  claim if @needs_recovery {
    fails Problem.needs_recovery
  } else {
    succeeds and result == @ledger.kept.next
  }

  if @needs_recovery { fail Problem.needs_recovery }
  @ledger.kept.next
}

// Returns every kept record, oldest first. For a large log, use `each_record`.
pub fn RecordLog.records(self) -> List<List<u8>> fails Fault | Problem uses Flash {
  claim never uses Flash except [Flash.read]
  claim if @needs_recovery { fails Problem.needs_recovery }
  claim if has_chip_failed() { fails }

  var found = List<List<u8>>()
  @each_record(record => found.push(record))
  found
}

// Visits what's left of a log, even one that `open` refuses: the records of each commit that can be
// read whole, oldest first, unless the chip shows that it was dropped. Returns the number of gaps,
// which are the runs of lost commits that a visited one shows to be missing.
pub fn RecordLog.rescue<E>(geometry: Geometry, visit: fn([u8]) fails E) -> Size
    fails E | Fault | BadPair uses Flash {
  claim never uses Flash except [Flash.read, visit]
  claim if has_chip_failed() { fails }

  rescue.each_record(geometry, Pairing(geometry), visit)
}

// Says how the chip's pages have been spent. It doesn't read the chip.
pub fn RecordLog.report(self) -> Report fails Problem {
  claim if @needs_recovery { fails Problem.needs_recovery } else { succeeds }
  claim if succeeds {
    result.trimmed_pages
        + result.record_pages
        + result.pending_pages
        + result.padding_pages
        + result.spoiled_pages
        + result.free_pages
        + result.reserved_pages
      == @ring.page_count
  }

  if @needs_recovery { fail Problem.needs_recovery }

  stranded_copies = @backup.copies.count(held => held.awaits is none)
  Report {
    trimmed_pages: @ledger.beginning.page - @oldest_page(),
    record_pages: @ledger.record_pages(),
    pending_pages: @next_page - @ledger.end.page,
    padding_pages: @ledger.padding_pages(),
    spoiled_pages: @ledger.spoiled_pages() + @spoiled_reserve,
    free_pages: @limit - @next_page,
    reserved_pages: @oldest_page() + @ring.page_count - @limit - @spoiled_reserve,
    waiting_copies: @backup.copies.size - stranded_copies,
    stranded_copies,
    backup_room: @backup.room(),
    copies_written: @backup.writes,
  }
}
