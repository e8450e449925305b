import crc
import ./flash { Fault }
import ./pairlog { RecordLog }
import ./simulator { Chip, Damage, Remains }
import ./tests/support/chips { filling }

// 0 is paired with 2, 1 with 4, 3 with 6, and 5 with 7.
with Flash = Chip(chips.staggered())

// Commits each record by itself.
fn log_with(records: [List<u8>]) -> RecordLog {
  var log = RecordLog.format(chips.staggered())
  for record in records {
    log.append(record)
    _ = log.commit()
  }

  log
}

// Commits the `saved` records. The power then fails in the commit of `last`, `after` this many
// writes.
fn interrupted(
  saved: [List<u8>],
  last: [u8] = "cut",
  after: Size = 0,
  damage: Damage = Damage {},
) -> Chip {
  var chip = Chip(chips.staggered())
  var log = with Flash = edit chip { log_with(saved) }
  chip.cut_power(after, damage)
  with Flash = edit chip {
    log.append(last)
    expect log.commit() fails Fault.power_lost
  }

  chip.restart()
  chip
}

fn recovered() -> List<List<u8>> { RecordLog.open(chips.staggered()).records() }

// Each page whose copy recovery holds, and the page that the copy awaits.
fn held_copies() -> List<(Size, Size?)> {
  scan(chips.staggered(), Pairing(chips.staggered())).backup.copies
    .map(held => (held.page, held.awaits))
}

test "an erased chip is an empty log" { expect recovered().is_empty() }

test "opening a log that was left in good order writes nothing" {
  saved = List.filled_by(each(0..=20), at => filling(1, u8(at)))
  _ = log_with(saved)
  writes = Flash.write.calls.size
  expect recovered() == saved and Flash.write.calls.size == writes
}

test "recovery holds just the copies whose partners are still to be written" {
  _ = log_with([filling(2), filling(1)])
  expect held_copies() == [(1, 4)]
}

test "a ruined page comes back from its copy, which is then held for good" {
  with Flash = interrupted([filling(2)], damage: Damage { remains: each(Remains.all) }) {
    expect recovered().first() == filling(2)
    expect held_copies() == [(0, none), (1, 4)]
  }
}

test "a copy is held if its partner was torn, though its own page looks fine" {
  with Flash = interrupted([filling(2)], damage: Damage { ruins_partners: false }) {
    expect recovered() == [filling(2)]
    expect held_copies() == [(0, none), (1, 4)]
  }
}

test "a commit that was written but not protected is protected before it's read" {
  with Flash = interrupted([], filling(1), after: 1) {
    expect held_copies().is_empty()
    expect recovered() == [filling(1)]
    expect held_copies() == [(0, 2)]
  }
}

// The second commit writes pages 3 to 5, and then the padding in page 6 ruins page 3.
test "a commit that its own padding ruined is dropped whole"
    with Flash = interrupted([filling(3)], filling(3, 'b'), after: 3) {
  var reopened = RecordLog.open(chips.staggered())
  reopened.append(filling(1, 'c'))
  _ = reopened.commit()
  expect reopened.records() == [filling(3), filling(1, 'c')]
  expect recovered() == reopened.records()
}

// The cut comes as page 1 is nearly written, so error correction mends it only on a later day.
test "a dropped commit that turns out to be whole doesn't cost the log its later ones"
    with Flash = interrupted(["a"], damage: Damage { remains: :done }) {
  weak_page = copy Flash.peek(:log, 1)
  Flash.garble(:log, 1)
  var log = RecordLog.open(chips.staggered())
  for record in ["b", "c"] {
    log.append(record)
    _ = log.commit()
  }

  Flash.poke(:log, 1, weak_page)
  expect recovered() == ["a", "b", "c"]
  expect RecordLog.open(chips.staggered()).report().spoiled_pages == 1
}

test "an earlier commit that has decayed is reported, and not skipped" {
  _ = log_with([filling(8), filling(1)])
  Flash.garble(:log, each(0..8))
  expect recovered() fails Problem.damaged(8)
}

test "a log whose first commit has decayed is refused, and not erased, if any page shows that" {
  var log = log_with([filling(8)])
  log.append(filling(2))
  Flash.garble(:log, 0)
  erases = Flash.erase.calls.size
  expect recovered() fails Problem.damaged(8)
  expect Flash.erase.calls.size == erases
}

test "copies that outlived their log are refused" {
  _ = log_with([filling(1)])
  Flash.cut_power(after: 1, damage: Damage { remains: :untouched })
  expect RecordLog.format(chips.staggered()) fails Fault.power_lost
  Flash.restart()
  expect recovered() fails Problem.damaged(0)
  _ = log_with([])
  expect recovered().is_empty()
}

test "a log that was half erased is refused" {
  _ = log_with([filling(6), filling(1)])
  Flash.cut_power(damage: Damage { remains: :half_done })
  expect RecordLog.format(chips.staggered()) fails Fault.power_lost
  Flash.restart()
  expect recovered() fails Problem.damaged(8)
}

test "wherever a format is cut, formatting again if open refuses the chip gives a log that fills" {
  _ = log_with(List.filled(each(0, 1, 2, 10, 24), filling(1)))
  Flash.cut_power(after: each(0..6), damage: Damage { remains: each(Remains.all) })
  expect RecordLog.format(chips.staggered()) fails Fault.power_lost
  Flash.restart()

  var log = RecordLog.open(chips.staggered()) catch Problem(:damaged(_)) {
    RecordLog.format(chips.staggered())
  }

  var saved = log.records()
  while log.report().free_pages > 0 {
    log.append("new")
    _ = log.commit()
    saved.push("new")
  }

  expect recovered() == saved
}

// Pages 0, 1 and 3 fill the first backup block, and page 5 starts the second.
test "cuts that strand a copy in each backup block don't use up the area" {
  var chip = interrupted([filling(1), filling(1), filling(2)])
  var log = with Flash = edit chip { RecordLog.open(chips.staggered()) }
  chip.cut_power(after: 4)  // That's page 5, an erase, a copy and page 6.
  with Flash = edit chip {
    log.append(filling(1))
    _ = log.commit()
    log.append(filling(2))
    expect log.commit() fails Fault.power_lost
  }

  chip.restart()
  spent = with Flash = edit chip { RecordLog.open(chips.staggered()).report() }
  expect spent.stranded_copies == 2 and spent.backup_room == 4
}

test "an intact page that's in the wrong place isn't believed" {
  _ = log_with([filling(1)])
  first_page = copy Flash.peek(:log, 0)
  Flash.write(:log, 1, first_page)
  expect recovered() == [filling(1)]
}

// No log writes such a page, but its checksum is right. Believing it once made `report` panic.
test "a commit that claims pages of an earlier commit, or of its padding, is refused" {
  _ = log_with([filling(6)])  // Pages 6 and 7 are padding.
  var bytes = [u8(0); 52]
  commit_start: Size = each(0..8)
  pages.seal(edit bytes, pages.Header {
    kind: :last_records,
    address: 8,
    commit_start,
    previous_start: 0,
  })

  Flash.write(:log, 8, bytes)
  expect recovered() fails Problem.damaged(8)
}

test "an intact page that ends inside a record's size is reported" {
  var bytes = [u8(0); 52]
  pages.seal(edit bytes, pages.Header {
    kind: :last_records,
    address: 0,
    records: pages.Numbers { next: 1 },
    payload_size: each(1, 2, 3),
  })

  Flash.write(:log, 0, bytes)
  expect recovered() fails Problem.damaged(0)
}

test "a chip in the retired layout is refused, and neither misread nor erased" {
  first: Size = each(0..3)
  for page in 0..3 {
    // That's the page's address, the previous commit, its own, and one empty record.
    var rest = List<u8>()
    for field in [u32(page), u32(page) -% 1, u32(page), 0x03_0004] { rest.put_le32(field) }
    rest.grow_to(48, 0)
    Flash.write(:log, page, concat([crc.crc32c(0, rest).le_bytes(), rest]))
    if page < first { Flash.garble(:log, page) }
  }

  expect recovered() fails Problem.damaged(_)
  expect Flash.erase never called
}

test "an unfinished commit's page is enough to show that the one before it has decayed" {
  var log = log_with([filling(2), filling(1)])
  log.append(filling(2))
  Flash.garble(:log, 2)
  expect recovered() fails Problem.damaged(3)
}
