// A rescue gives what's left of a damaged log. `Device.rescue` checks that it changes nothing.

import random
import ../flash { Area, Flash, Geometry }
import ../pages { Header }
import ../pairlog { BadPair, Problem, RecordLog }
import ../simulator { Chip }
import ./support/chips
import ./support/letters { Device, TornPage }

test "the commits on both sides of a bad page are rescued" {
  var device = Device.formatted()
  device.commit_each("abcde")
  device.chip.garble(:log, 2)
  expect device.open() fails Problem.damaged(3)
  expect device.rescue() == (["a", "b", "d", "e"], 1)
}

test "a commit that has lost a page is left out whole" {
  var device = Device.formatted()
  device.commit_each("a")
  device.commit(["x", List.filled(100, u8('y'))])
  device.commit_each("b")
  device.chip.garble(:log, 2)
  expect device.rescue() == (["a", "b"], 1)
}

test "a stray bit beyond the log's end costs nothing" {
  var device = Device.formatted()
  device.commit_each("abc")
  device.chip.poke(:log, each(6, 20), letters.stray_bit)
  expect device.rescue() == (["a", "b", "c"], 0)
}

test "a failure of the visitor is passed on, even one that the log has too" {
  var device = Device.formatted(), visits = 0
  device.commit_each("ab")
  with Flash = edit device.chip {
    expect RecordLog.rescue(letters.geometry, _ => {
      visits += 1
      fail Problem.damaged(99)
    }) fails Problem.damaged(99)
  }

  expect visits == 1
}

test "a bad pairing table is refused" with Flash = Chip(chips.staggered()) {
  expect RecordLog.rescue(chips.paired([(4, 1)]), _ => {}) fails BadPair { .. }
}

// No log writes such a page, but its checksum is right.
test "a commit that ends inside a record, or its size, is a gap" {
  var device = Device.formatted()
  device.commit_each("abcd")
  var bytes = copy device.chip.peek(:log, 2)
  header = pages.unseal(bytes) else panic("the page is intact")
  pages.seal(edit bytes, Header { ..header, payload_size: each(3, 4, 6) })
  device.chip.poke(:log, 2, bytes)
  expect device.rescue() == (["a", "b", "d"], 1)
}

// A chip on which one page of the log goes bad after it's been read.
data Fading { chip: Chip, weak_page: Size }

Fading is Flash {
  fn read(edit self, area: Area, page: Size, edit into: [u8]) {
    into.copy_from(@chip.peek(area, page))
    if area is :log and page == @weak_page { @chip.garble(:log, page) }
  }

  fn write(self, _area: Area, _page: Size, _bytes: [u8]) { panic("a rescue wrote") }
  fn erase(self, _area: Area, _block: Size) { panic("a rescue erased") }
}

test "a commit whose page goes bad during the rescue is left out whole" {
  shape = Geometry { ..letters.geometry, pairs: [] }
  var device = Device.formatted(shape), found = List<List<u8>>()
  device.commit_each("a")
  device.commit(["x", List.filled(50, u8(0)), "z"])
  device.commit_each("b")
  with Flash = Fading { chip: device.chip, weak_page: each(1, 2, 3) } {
    expect RecordLog.rescue(shape, record => found.push(record)) == 1
  }

  expect found == ["a", "b"]
}

// An acknowledged commit, and the bytes of its pages from `start` on.
data Saved { records: List<List<u8>>, start: Int, pages: List<List<u8>> }

// Commits two records, which together take this many pages.
fn Device.commit_pages(
  edit self,
  page_count: Int,
  edit rng: random.Rng,
  oldest_page: Int = 0,
) -> Saved {
  start = oldest_page + @next_page()
  records: List<List<u8>> = [rng.bytes(8), rng.bytes(24 * page_count - 20)]
  @commit(records)
  Saved { records, start, pages: List.filled_by(page_count, at => copy @peek(start + at)) }
}

fn Device.peek(self, page: Int) -> [u8] { @chip.peek(:log, page % @chip.geometry.pages(:log)) }

// Counts a commit's pages that are intact, or have a copy that is.
fn Device.readable_pages(self, commit: Saved) -> Int {
  var count = 0
  for index, bytes in commit.pages {
    has_copy = any at in 0..@chip.geometry.pages(:backup) { @chip.peek(:backup, at) == bytes }
    count += Int(has_copy or @peek(commit.start + index) == bytes)
  }

  count
}

// Garbles pages of both areas, written or not, and makes others read as erased.
fn Device.decay(edit self, edit rng: random.Rng) {
  rate = rng.float() * rng.float()
  for area in Area.all {
    for page in 0..@chip.geometry.pages(area) {
      if rng.chance(rate / 2.0) { @chip.garble(area, page) }
      if rng.chance(rate / 4.0) { @chip.poke(area, page, List.filled(64, u8(0xff))) }
    }
  }
}

// Decay can make the last written page look free, or the first free one look torn. No log could
// tell, so this chip lets `open` pad from wherever the log seems to end.
data Rewritable { chip: Chip }

Rewritable is Flash {
  fn read(self, area: Area, page: Size, edit into: [u8]) { into.copy_from(@chip.peek(area, page)) }
  fn write(edit self, area: Area, page: Size, bytes: [u8]) { @chip.poke(area, page, bytes) }

  fn erase(edit self, area: Area, block: Size) {
    with Flash = edit @chip { Flash.erase(area, block) }
  }
}

fn rescue_after_random_decay(seed: u64) {
  var rng = random.new(seed), commits = List<Saved>()
  var device =
    Device.formatted(Geometry { ..letters.geometry, log_blocks: 5, backup_blocks: rng.below(3) })
  pages_to_leave = 3 + rng.below(24)
  while device.log.report().free_pages >= pages_to_leave {
    commits.push(device.commit_pages(1 + rng.below(3), edit rng))
  }

  device.decay(edit rng)
  device.expect_rescue_of(commits)
}

fn Device.expect_rescue_of(edit self, commits: [Saved]) {
  var expected = List<List<u8>>(), gaps = 0, follows_loss = false
  for commit in commits {
    is_whole = @readable_pages(commit) == commit.pages.size
    if is_whole { expected.extend(commit.records) }
    gaps += Int(is_whole and follows_loss)
    follows_loss = not is_whole
  }

  expect @rescue() == (expected, gaps)
  with Flash = Rewritable { chip: @chip } {
    log = RecordLog.open(@chip.geometry) catch Problem(:damaged(_)) { return }
    expect log.records() == expected and gaps == 0
  }
}

test "whatever decays, a rescue gives each whole commit, and counts the runs of lost ones" {
  for seed in 0..1000 { rescue_after_random_decay(u64(seed)) }
}

test "from any seed, a rescue gives each whole commit, and counts the gaps" (seed: u64) {
  rescue_after_random_decay(seed)
}

test "a rescue is right when the last padding looks free, or the first free page looks torn" {
  seed: u64 = each(14593946721381648158, 1844665146192312639)
  rescue_after_random_decay(seed)
}

// Takes the log round the chip, and trims it in the middle of a commit. That trim stays readable.
fn rescue_on_later_lap(seed: u64) {
  var rng = random.new(seed), commits = List<Saved>()
  var device =
    Device.formatted(Geometry { ..letters.geometry, log_blocks: 6, backup_blocks: rng.below(3) })
  for _ in 0..rng.below(40) {
    _ = device.commit_pages(1 + rng.below(3), edit rng)
    device.trim(device.log.next_number())
  }

  // With no cuts, every page has been written once.
  for _ in 0..3 {
    commits.push(
      device.commit_pages(1 + rng.below(3), edit rng, device.chip.writes(:log) - device.next_page())
    )
  }

  trim_page = device.chip.writes(:log) % 48
  device.trim(device.log.next_number() - 3)
  trim = TornPage { page: trim_page, bytes: device.peek(trim_page) }
  commits.remove(0)
  commits[0].records.remove(0)
  commits.push(Saved { records: [], start: trim.page, pages: [trim.bytes] })
  while device.log.report().free_pages >= 3 and rng.chance(0.9) {
    commits.push(
      device.commit_pages(1 + rng.below(3), edit rng, device.chip.writes(:log) - device.next_page())
    )
  }

  device.decay(edit rng)
  device.heal(trim)
  device.expect_rescue_of(commits)
}

test "on any lap, a rescue gives the whole commits that weren't trimmed, and counts the gaps" {
  for seed in 0..1000 { rescue_on_later_lap(u64(seed)) }
}

test "from any seed, a rescue on a later lap gives the whole commits that weren't trimmed" (
  seed: u64,
) {
  rescue_on_later_lap(seed)
}

// The commits' numbers wrap around at 256.
test "a dropped commit is left out though the one that replaced it is lost, however long the log" {
  // With blocks of this size x is never a block's first page, which would be erased and used again.
  shape = Geometry { ..letters.geometry, log_blocks: 40, pages_per_log_block: 7, pairs: [] }
  var device = Device.formatted(shape)
  count: Size = each(1, 254, 255, 256)
  device.commit_each(List.filled(count, u8('a')))
  x = device.tear("x")
  _ = device.open()
  device.commit_each("bc")
  device.heal(x)
  device.chip.garble(:log, count + 1)
  expect device.rescue() == (List<List<u8>>.filled(count, "a") + ["c"], 1)
}

test "a run of lost commits is one gap, however long it is" {
  var device = Device.formatted(Geometry { ..letters.geometry, log_blocks: 70, pairs: [] })
  count: Size = each(128, 255, 256, 257, 512)
  device.commit_each(concat(["ab", "x".repeat(count), "c"]))
  for page in 2..2 + count { device.chip.garble(:log, page) }
  expect device.rescue() == (["a", "b", "c"], 1)
}

// A torn commit of one record, which `open` dropped after this many acknowledged ones.
data Dropped { record: List<u8>, torn: TornPage, commits_before: Size }

fn rescue_among_dropped_commits(seed: u64) {
  var rng = random.new(seed), commits = List<Saved>(), dropped = List<Dropped>()
  var device = Device.formatted()
  while device.log.report().free_pages >= 3 {
    if commits.is_empty() or rng.chance(0.6) {
      commits.push(device.commit_pages(1 + rng.below(3), edit rng))
    } else {
      record = rng.bytes(8)
      torn = device.tear(record)
      _ = device.open()

      // A block with nothing in it but a torn page is erased, so that page can't heal.
      if torn.page % 8 != 0 {
        dropped.push(Dropped { record, torn, commits_before: commits.size })
      }
    }
  }

  for commit in dropped { device.heal(commit.torn) }
  device.decay(edit rng)
  (found, _) = device.rescue()

  // The chip shows that a commit was dropped if the one that replaced it is whole, or if any page
  // of the next can be read. Otherwise a rescue may give it, in its place.
  var expected = List<List<u8>>()
  for index in 0..=commits.size {
    is_whole =
      commits.get(index) is some(commit) and device.readable_pages(commit) == commit.pages.size
    is_named = commits.get(index + 1) is some(next) and device.readable_pages(next) > 0
    if is_whole {
      expected.extend(commits[index].records)
    } else if not is_named {
      rival = dropped.last_where(each => each.commits_before == index and found.has(each.record))
      if rival is some(given) { expected.push(given.record) }
    }
  }

  expect found == expected
}

test "whatever decays, a rescue leaves out the commits that the chip shows were dropped" {
  for seed in 0..1000 { rescue_among_dropped_commits(u64(seed)) }
}

test "from any seed, a rescue leaves out the commits that the chip shows were dropped" (seed: u64) {
  rescue_among_dropped_commits(seed)
}
