// Devices whose pages are torn, heal and decay at random, and that go on being used afterwards.
// They're judged by their records and numbers: `open` has to give the newest successful commit
// that can be read, or something that was tried after it. Only after decay may it fail instead.

import random
import ../flash { Area, Fault, Flash }
import ../pairlog { Problem, RecordLog }
import ../simulator { Chip, Damage, Remains }
import ./support/layout
import ./support/random_chips

// What can happen besides cuts, and pages of the log area that come to read whole.
data Mishaps { garbles: Bool = false, blanks: Bool = false, heals_copies: Bool = false }

data Written { area: Area, page: Size, bytes: List<u8> }

// A chip that loses its power at random.
data Unsteady {
  chip: Chip,
  rng: random.Rng,
  cut_rate: F64 = 0.0,
  has_decayed: Bool = false,
  has_stale_copy: Bool = false,
  curable: List<Written> = [],  // The pages that haven't since decayed or been erased.
  newest: List<Written> = [],   // The pages of the latest commit or trim.
}

Unsteady is Flash {
  fn read(self, area: Area, page: Size, edit into: [u8]) { into.copy_from(@chip.peek(area, page)) }

  fn write(edit self, area: Area, page: Size, bytes: [u8]) {
    if area is :log and @may_have_copy_from(layout.address(bytes)) { @has_stale_copy = true }
    if @draw_cut(@cut_rate) != :untouched {
      @curable.push(Written { area, page, bytes })
      if area is :log and not layout.is_padding(bytes) {
        if layout.back_to_own_commit(bytes) == 0 { @newest.clear() }
        @newest.push(Written { area, page, bytes })
      }
    }

    with Flash = edit @chip { Flash.write(area, page, bytes) }
  }

  fn erase(edit self, area: Area, block: Size) {
    size = @chip.geometry.pages_per_block(area)
    if @draw_cut(@cut_rate / 4.0) != :untouched {
      @curable.retain(each => each.area != area or each.page / size != block)
    }

    with Flash = edit @chip { Flash.erase(area, block) }
  }
}

// Whether a copy of this page of the log, or of a later one, could read whole.
fn Unsteady.may_have_copy_from(self, address: u64) -> Bool {
  @curable.any(each => each.area is :backup and layout.address(each.bytes) >= address)
}

// Returns what will be left of the next operation.
fn Unsteady.draw_cut(edit self, rate: F64) -> Remains {
  if not @rng.chance(rate) { return :done }
  remains = if @rng.chance(0.6) { Remains.garbled } else { Remains.all[@rng.below(4)] }
  @chip.cut_power(0, Damage { remains, ruins_partners: @rng.chance(0.7) })
  remains
}

fn Unsteady.heal(edit self, mishaps: Mishaps) {
  for each in @curable {
    if (each.area is :log or mishaps.heals_copies) and @rng.chance(0.4) {
      @chip.poke(each.area, each.page, each.bytes)
    }
  }
}

// Harms a written page, or all of its block. A block's last written page isn't blanked, since no
// log could tell it from a free one.
fn Unsteady.decay(edit self, mishaps: Mishaps) {
  Written { area, page, .. } = copy @rng.choice(@curable) else return
  size = @chip.geometry.pages_per_block(area)
  erased = List.filled(@chip.geometry.page_size, u8(0xff))
  var start = page, end = page + 1
  if mishaps.blanks and @rng.chance(0.5) {
    if end % size == 0 or @chip.peek(area, end) == erased { return }
    @chip.poke(area, page, erased)
  } else {
    if @rng.chance(0.3) {
      (start, end) = (page - page % size, page - page % size + size)
    }

    for harmed in start..end { @chip.garble(area, harmed) }
  }

  @curable.retain(each => each.area != area or not (start <= each.page < end))
}

fn Unsteady.can_read(self, own: Written) -> Bool {
  @chip.peek(:log, own.page) == own.bytes
    or any at in 0..@chip.geometry.pages(:backup) { @chip.peek(:backup, at) == own.bytes }
}

data Contents { first: Int = 0, kept: List<List<u8>> = [] }

// A commit or a trim. It's owed to the user if it succeeded, until its own pages decay.
data Attempt { contents: Contents, pages: List<Written> = [], is_owed: Bool = false }

type Life {
  flash: Unsteady,
  log: RecordLog,
  contents: Contents = Contents {},
  attempts: List<Attempt> = [Attempt { contents: Contents {}, is_owed: true }],
  commits_since_trim: Int = 0,  // Those that have succeeded since a trim was last tried.
}

fn Life.commit(edit self, record: [u8]) {
  with Flash = edit @flash { @log.append(record) } catch Problem(:full) { return }
  @attempts.push(Attempt { contents: Contents { ..@contents, kept: @contents.kept + [record] } })
  _ = with Flash = edit @flash { @log.commit() }
  @commits_since_trim += 1
  @acknowledge()
}

fn Life.trim(edit self, count: Size) {
  trimmed = Contents { first: @contents.first + count, kept: @contents.kept[count..] }
  @attempts.push(Attempt { contents: trimmed })
  @commits_since_trim = 0
  writes = @flash.chip.writes(:log)
  _ = with Flash = edit @flash { @log.trim(trimmed.first) } catch Problem(:full) {}
  if @flash.chip.writes(:log) == writes { _ = @attempts.pop() } else { @acknowledge() }
}

fn Life.acknowledge(edit self) {
  edit attempt = @attempts[@attempts.size - 1]
  attempt.pages = @flash.newest
  attempt.is_owed = true
  @contents = attempt.contents
}

fn Life.vacate(edit self) {
  _ = with Flash = edit @flash { @log.vacate() } catch Problem(problem) {
    // The chip doesn't show that the first commit succeeded until a second follows it.
    may_have_rival = @commits_since_trim < 2 or @flash.has_decayed
    expect problem is :stranded or problem is :unsettled_trim and may_have_rival
  }
}

// Returns false if `open` refuses the chip.
fn Life.reopen(edit self) -> Bool {
  shape = copy @flash.chip.geometry
  loop {
    @flash.chip.restart()
    if @flash.has_decayed {
      for edit attempt in @attempts {
        attempt.is_owed = attempt.is_owed and attempt.pages.all(own => @flash.can_read(own))
      }
    }

    var rescued = List<List<u8>>()
    gaps = with Flash = edit @flash { RecordLog.rescue(shape, record => rescued.push(record)) }
    @log = with Flash = edit @flash { RecordLog.open(shape) } catch failure {
      if failure is Fault(_) { continue }
      expect failure is Problem(:damaged(_)) and @flash.has_decayed
      @expect_owed_records(rescued)
      return false
    }

    kept = with Flash = edit @flash { @log.records() }
    @contents = Contents { first: @log.first_number(), kept }
    newest = @attempts.find_last_where(attempt => attempt.is_owed) else panic("the format is owed")
    expect @attempts[newest..].any(attempt => attempt.contents == @contents)
    expect @log.next_number() == @contents.first + kept.size and rescued == kept and gaps == 0
    @expect_no_dropped_trim()
    return true
  }
}

// One page of a successful commit is enough to show which trims came before it.
fn Life.expect_no_dropped_trim(self) {
  newest = @attempts.find_last_where(attempt => attempt.pages.any(own => @flash.can_read(own)))
  expect @attempts[(newest else 0)..].any(attempt => attempt.contents.first >= @contents.first)
}

// A rescue gives each owed record that no trim has tried to drop.
fn Life.expect_owed_records(self, rescued: [List<u8>]) {
  first = @attempts.map(attempt => attempt.contents.first).max() else 0
  for attempt in @attempts {
    own = attempt.contents.kept.last() else continue
    is_commit = attempt.is_owed and not layout.is_trim(attempt.pages[0].bytes)
    if is_commit and attempt.contents.first + attempt.contents.kept.size > first {
      expect rescued.has(own)
    }
  }
}

fn live(seed: u64, mishaps: Mishaps, usual_size: Size = 8) {
  var rng = random.new(seed)
  shape = random_chips.small(edit rng)
  var unsteady = Unsteady { chip: Chip(shape), rng: random.new(~seed) }
  log = with Flash = edit unsteady { RecordLog.format(shape) }
  var life = Life { flash: unsteady, log }
  decay_rate = if mishaps.garbles or mishaps.blanks { 0.2 * rng.float() } else { 0.0 }
  for _ in 0..100 {
    if rng.chance(0.2) { life.flash.cut_rate = 0.35 * F64(rng.below(3)) }

    var restarts = rng.chance(0.3)
    {
      match rng.below(10) {
        0 => life.vacate()
        1 => life.commit(rng.bytes(8 + rng.below(12 * shape.pages(:log))))
        2 | 3 => life.trim(life.contents.kept.size)
        4 => life.trim(rng.below(life.contents.kept.size + 1))
        else => life.commit(rng.bytes(usual_size))
      }
    } catch Fault(_) {
      restarts = true
    }

    // Such a copy could outrank what's been written since, though few runs go on to show it.
    expect life.flash.has_decayed or not life.flash.has_stale_copy

    if restarts and rng.chance(0.4) { life.flash.heal(mishaps) }
    if rng.chance(decay_rate) {
      life.flash.decay(mishaps)
      life.flash.has_decayed = true
    }

    if restarts and not life.reopen() { return }
  }
}

test "whatever heals or decays, no successful commit that can be read is silently lost" {
  set_time_limit(120s)
  live(u64(each(0..3000)), Mishaps {
    garbles: true,
    blanks: each(false, true),
    heals_copies: each(false, true),
  })
}

test "no successful commit is lost to a dropped trim, when only part of the newest one decays" {
  set_time_limit(120s)
  live(u64(each(5000..10_500)), Mishaps { garbles: true }, usual_size: 40)
}

test "without decay, open keeps each successful commit, whichever torn pages and copies heal" {
  set_time_limit(120s)
  live(u64(each(0..5000)), Mishaps { heals_copies: true })
}
