// Packs records into pages, and writes and erases the log area.

part of pairlog

// Puts a record in the buffer after its size, and writes each page that overflows.
inline fn RecordLog.pack(edit self, record: [u8]) {
  proved require record.size < 1 << 32 and prefix_size + record.size <= @bytes_left()
  claim keeps_protection(old self, self)
  claim if fails {
    has_chip_failed()
  } else {
    @filled > header_size and @next_record == old @next_record + 1
  }

  if @buffer.size - @filled < prefix_size { @write_records(:records) }
  @buffer.store_le32(@filled, u32(record.size))
  @filled += prefix_size
  @next_record += 1

  var rest = record
  while not rest.is_empty() {
    invariant @filled > header_size and @limit == old @limit
    invariant rest.size
      <= (@limit - @next_page - 1) * (@buffer.size - header_size) + @buffer.size - @filled

    if @filled == @buffer.size { @write_records(:records) }
    count = min(rest.size, @buffer.size - @filled)
    @buffer[@filled..@filled + count].copy_from(rest[..count])
    @filled += count
    rest = rest[count..]
  }
}

fn RecordLog.write_records(edit self, kind: Kind) {
  proved require @next_page < @limit and @can_write(kind)
  claim keeps_protection(old self, self)
  claim if fails { has_chip_failed() }
  claim if succeeds {
    wrote(log_pages: 1, copies: 0) and @next_page == old @next_page + 1 and @filled == header_size
  }

  @write_page(Header {
    kind,
    address: @next_page,
    commit_start: @ledger.end.page,
    previous_start: @ledger.last_start(),
    commit_number: @next_commit_number,
    records: Numbers { first: @ledger.kept.next, next: @next_record },
    payload_size: u16(@filled - header_size),
  })
}

// Every write to the log area goes through here.
fn RecordLog.write_page(edit self, header: Header) {
  proved require header.fits(@buffer.size)
  proved require @next_page < @limit
  claim keeps_protection(old self, self)
  claim before Flash.write(area, page) {
    area is :log and page == (old @ring).place(old @next_page)
  }

  claim before Flash.write { not has_chip_failed() }
  claim before Flash.erase { not has_chip_failed() }
  claim never uses Flash except [Flash.write, RecordLog.erase_next_block]
  claim @next_page == old @next_page + if succeeds { 1 } else { 0 }
  claim @filled == if succeeds { header_size } else { old @filled }
  claim if succeeds { wrote(log_pages: 1, copies: 0) }

  if @next_page == @erased_until { @erase_next_block() }

  pages.seal(edit @buffer, header)
  @needs_recovery = true
  Flash.write(:log, @ring.place(@next_page), @buffer)
  @needs_recovery = false
  @backup.release(written: @next_page)
  @next_page += 1
  @filled = header_size
}

// A block is erased only as it's needed, since no restart could tell that its erase had finished.
fn RecordLog.erase_next_block(edit self) {
  proved require @erased_until < @oldest_page() + @ring.page_count
  claim if succeeds {
    Flash.erase(:log, (old @ring).block_of(old @erased_until)) returned _
  }

  claim @erased_until == old @erased_until + if succeeds { @ring.block_size } else { 0 }
  claim never uses Flash except [RecordLog.erase_block]

  @erase_block(@erased_until)
  @erased_until += @ring.block_size
}

fn RecordLog.erase_block(edit self, start: Size) {
  proved require @next_page <= start < @oldest_page() + @ring.page_count
  proved require @ring.starts_block(start)

  // No page of the log is in the block that it erases.
  claim before Flash.erase(area, block) {
    area is :log and every page in (old self).oldest_page()..old @next_page {
      page % old @ring.page_count / old @ring.block_size != block
    }
  }

  prove every page in @oldest_page()..@next_page {
    page % @ring.page_count / @ring.block_size != start % @ring.page_count / @ring.block_size
  } by {
    blocks_of_a_lap_differ(@ring, @oldest_page(), page, start)
  }

  @needs_recovery = true
  Flash.erase(:log, @ring.block_of(start))
  @needs_recovery = false
}

// The copies go last, since one may be all that shows a page of the log to have been written.
fn erase_chip(geometry: Geometry) {
  claim before Flash.erase { not has_chip_failed() }
  claim Flash.write never called
  claim if has_chip_failed() { fails }
  claim if succeeds { has_erased_chip(geometry) }

  for block in 0..geometry.log_blocks { Flash.erase(:log, block) }
  for block in 0..geometry.backup_blocks { Flash.erase(:backup, block) }
}
