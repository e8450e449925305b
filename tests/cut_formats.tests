// After an interrupted format, `open` has to refuse the chip or give a log that keeps every rule.

import random
import ../flash { Fault, Flash, Geometry }
import ../pairlog { Problem, RecordLog }
import ../simulator { Chip, Damage, Remains }
import ./support/chips
import ./support/letters { Device }

test "whichever erase of a new chip is half done, it opens as an empty log that can be filled" {
  var device = Device.formatted()
  device.cut_format(after: each(0..6), remains: :half_done)
  expect device.open().is_empty()

  alphabet = List.filled_by(24, index => u8('A' + index))
  device.commit_each(alphabet)
  expect device.open() == alphabet.map(letter => List.filled(1, letter))
}

// The chip has six blocks to erase.
type Erases = Int where 0 <= it < 6
data Cut { after: Erases, remains: Remains }

fn all_cuts() -> List<Cut> {
  List.filled_by(24, index => Cut { after: index / 4, remains: Remains.all[index % 4] })
}

// Returns a device with a copy of this chip. Its log has to be opened before it's used.
fn device_with(chip: Chip) -> Device {
  var device = Device.formatted(chip.geometry)
  device.chip = chip
  device
}

fn Device.cut_open(edit self, cut: Cut) {
  @chip.cut_power(cut.after, Damage { remains: cut.remains })
  _ = @open() catch Fault(_) {}
  @chip.restart()
}

// The chip panics if this writes to a block that's only partly erased.
fn Device.expect_refusal_or_sound_log(edit self) {
  var saved = @open() catch Problem(:damaged(_)) { return }
  if @log.next_number() == 0 { expect @log.report().free_pages == 24 }

  // Within a block of the old records, a cut mustn't cost any of them.
  cuts_until = if @log.next_number() == 0 { 0 } else { saved.size + 8 }
  while @log.report().free_pages > 0 {
    if saved.size < cuts_until {
      var other = device_with(@chip)
      expect other.open() == saved

      // That may have given up the end of the chip's last block, and so filled the log.
      if other.log.report().free_pages > 0 { other.cut_commit("cut", Damage {}) }
      expect other.open() == saved
    }

    @commit(["new"])
    saved.push("new")
  }

  expect @open() == saved

  // The next lap reaches the blocks that the format had begun on.
  for _ in 0..2 {
    @trim(@log.next_number())
    saved.clear()
    while @log.report().free_pages > 0 {
      @commit(["next"])
      saved.push("next")
    }

    expect @open() == saved
  }
}

// Commits each letter, but at a ! cuts a commit and opens the log again. At a - it trims all but
// one record, if there's room to.
fn chip_after(story: Str, shape: Geometry = letters.geometry) -> Chip {
  var device = Device.formatted(shape)
  for letter in story.bytes {
    if letter == '-' {
      _ = device.trim(device.log.next_number() - 1) catch Problem(:full) {}
    } else if device.log.report().free_pages == 0 {
      continue
    } else if letter == '!' {
      device.cut_commit("!", Damage {})
      _ = device.open()
    } else {
      device.commit_each([letter])
    }
  }

  device.chip
}

// In the last two stories every record of the first block has a copy, so the log outlives it.
test "wherever two formats are cut, open refuses the chip or gives a sound log" {
  set_time_limit(120s)
  chip = chip_after(each("", "!", "a", "ab", "abcdefghij", "a!!!!!!!bc", "!a!!!!!!!bcdefghijk"))
  for first in all_cuts() {
    for second in all_cuts() {
      var device = device_with(chip)
      for cut in [first, second] { device.cut_format(cut.after, cut.remains) }
      device.expect_refusal_or_sound_log()
    }
  }
}

test "a cut format leaves a refused chip or a sound log, wherever on a later lap the log lies" {
  set_time_limit(120s)
  chip = chip_after("abcd-".repeat(each(5..13)) + "e".repeat(each(0, 6, 17)))
  for cut in all_cuts() {
    var device = device_with(chip)
    device.cut_format(cut.after, cut.remains)
    device.expect_refusal_or_sound_log()
  }
}

// Only its copy shows that page 25 was written, and that's erased for a copy that's never made.
test "a cut format is safe when the log seems to end in a freed block, at a page that looks free" {
  pairs = chips.paired([(1, 2), (1, 5)]).pairs
  shape = Geometry { ..letters.geometry, pairs, backup_blocks: 1, pages_per_backup_block: 1 }
  var device = Device.formatted(shape)
  device.commit_each(letters.a_to_x)
  device.trim(24)
  device.commit_each("y")
  device.cut_commit("!", Damage { remains: :untouched })
  device.blank(25)
  expect device.open() == ["y"]
  device.trim(25)
  device.cut_commit("z", Damage { remains: :untouched }, after: 2)

  device.cut_format(after: 0, remains: each(Remains.all))
  device.expect_refusal_or_sound_log()
}

fn cut_formats_at_random(seed: u64, trims: Bool) {
  var rng = random.new(seed), story = ""
  for _ in 0..rng.below(if trims { 120 } else { 24 }) {
    if trims and rng.chance(0.15) { story.push('-') }
    story.push(if rng.chance(0.6) { '!' } else { 'a' })
  }

  shape = if rng.chance(0.5) { chips.in_threes() } else { letters.geometry }
  var device = device_with(chip_after(story, shape))
  for _ in 0..=rng.below(4) {
    cut = all_cuts()[rng.below(if rng.chance(0.4) { 4 } else { 24 })]
    device.cut_format(cut.after, cut.remains)
  }

  device.expect_refusal_or_sound_log()
}

test "up to four cut formats leave a refused chip or a sound log, after any commits and trims" {
  set_time_limit(120s)
  trims = each(false, true)
  for seed in 0..1000 { cut_formats_at_random(u64(seed), trims) }
}

test "from any seed, cut formats leave a refused chip or a sound log" (seed: u64, trims: Bool) {
  cut_formats_at_random(seed, trims)
}

// The unfinished commit has no pages, or a few, or some in each block that it can reach.
test "wherever opening a log with no records is cut, twice, it still opens" {
  set_time_limit(120s)
  var original = Device.formatted()
  pages_written: Size = each(0, 6, 21)
  original.cut_commit(List.filled(570, u8('x')), Damage { remains: :untouched }, pages_written)
  for first in all_cuts() {
    for second in all_cuts() {
      var device = device_with(original.chip)
      for cut in [first, second] { device.cut_open(cut) }
      expect device.open().is_empty()
      device.commit([List.filled(570, u8('y'))])
      expect device.open() == [List.filled(570, u8('y'))]
    }
  }
}
