// Runs the log through appends, commits, trims, firmware updates and power cuts, and checks the
// rules in NOTES.md as it goes.

import random
import ./support/chips
import ../flash { Fault, Flash, Geometry }
import ../pairlog { Problem, Protection, RecordLog }
import ../simulator { Chip, Damage, Remains }
import ./support/layout
import ./support/random_chips
import ./support/referee { Referee }

type RecordSize = Int where 0 <= it <= 40
type Few = Int where 0 <= it <= 3
type Position = Int where 0 <= it <= 7

// A cut comes this many writes and erases after the one before it, so it can interrupt a recovery.
data Cut { after: u8, damage: Damage, blanks_partners: Bool = false }

// A blank record looks like erased flash, so a half-done write of its page may be as good as whole.
// `heal` is a restart after which the pages that cuts have harmed read whole. After
// `heal_some`, only some of them do. An `update` vacates the backup area, and fills it with
// rubbish.
type Step =
  | append(RecordSize)
  | append_blank(RecordSize)
  | commit
  | trim_oldest(RecordSize)
  | trim_all_but(Few)
  | vacate
  | update
  | reopen
  | heal
  | heal_some
  | fail_read(after: u8)

// A commit's pages, and the number after that of its last record.
data Saved { start: Int, end: Int, next_number: Int }

// Every record since the format, the number of the first that's kept, and the commits from the
// log's beginning on.
data Contents {
  records: List<List<u8>> = [],
  first: Int = 0,
  commits: List<Saved> = [],
  lone_trim: Saved? = none,
}

fn Contents.kept(self) -> [List<u8>] { @records[@first..] }
fn Contents.beginning(self) -> Int? { @commits.first()?.start }
fn Contents.pages(self) -> Int { @commits.sum(commit => commit.end - commit.start) }

// A commit that failed after its last page was at least partly written, and what the log would have
// held if it hadn't.
data Attempt { contents: Contents, start: Int, end: Int, last_page: List<u8> }

fn Attempt.is_trim(self) -> Bool { layout.is_trim(@last_page) }

// `pending` has the records that aren't committed yet, whose pages begin at `pending_start`.
type Trial {
  referee: Referee,
  log: RecordLog,
  cuts: List<Cut>,
  acknowledged: Contents = Contents {},
  before_failed_trim: Contents? = none,  // `open` may go back to this, until a commit succeeds.
  pending: List<List<u8>> = [],
  pending_start: Int = 0,
  attempts: List<Attempt> = [],    // Those after the last acknowledged commit.
  can_heal: Bool = true,           // This rules out a limit that NOTES.md states.
  may_be_unsettled: Bool = false,  // Whether `vacate` may wait for the next commit.
  earlier_backup_writes: Int = 0,  // Those from before the log was last opened.
  rng: random.Rng = random.new(0),
}

// The chip gets one more block than `shape` has, for the reserve.
fn run(shape: Geometry, steps: [Step], cuts: [Cut]) {
  geometry = Geometry { ..shape, log_blocks: shape.log_blocks + 1 }
  var judge = Referee { chip: Chip(geometry) }
  log = with Flash = edit judge { RecordLog.format(geometry) }
  var trial = Trial { referee: judge, log, cuts: cuts.reversed() }
  trial.arm_next_cut()
  for step in steps {
    trial.perform(step) catch Fault(_) {
      trial.arm_next_cut()
      trial.reopen()
    }
  }

  trial.reopen()
  expect not trial.referee.has_erased_too_soon
}

fn Trial.arm_next_cut(edit self) {
  cut = @cuts.pop() else return
  @referee.chip.cut_power(cut.after, cut.damage)
  @referee.blanks_partners = cut.blanks_partners
}

fn Trial.perform(edit self, step: Step) {
  match step {
    :append(size) => @append(@rng.bytes(@scaled(size)))
    :append_blank(size) => @append(List.filled(@scaled(size), u8(0xff)))
    :commit => @commit()
    :trim_oldest(count) => @trim(@acknowledged.first + count - 1)
    :trim_all_but(count) => @trim(@acknowledged.records.size - count)
    :vacate => _ = @vacate()
    :update => if @vacate() { @run_boot_loader() }
    :reopen => @reopen()
    :heal | :heal_some => {
      if @can_heal { @referee.heal(() => step is :heal or @rng.chance(0.4)) }
      @reopen()
    }
    :fail_read(after) => @referee.reads_until_fault = after
  }
}

fn Trial.payload_size(self) -> Int { @referee.chip.geometry.page_size - layout.header_size }

// A step's size is for pages that hold 12 bytes. On larger ones, this ends the record at the same
// sort of place: near a page's start, in its middle, or near its end.
fn Trial.scaled(self, size: RecordSize) -> Int {
  rest = size % 12
  size / 12 * @payload_size() + match rest {
    0..=3 => rest
    4 | 5 => rest * @payload_size() / 12
    else => @payload_size() - 12 + rest
  }
}

fn Trial.append(edit self, record: [u8]) {
  fits = @pending_start + @pages_for(@pending + [record]) <= @referee.reserve_start()
  if not fits and @is_promised(record) { return @append_to_new_block(record) }

  with Flash = edit @referee {
    if fits { @log.append(record) } else { expect @log.append(record) fails Problem.full }
  }

  if fits { @pending.push(record) }
  expect @log.report().pending_pages == @referee.next_page - @pending_start
}

fn Trial.is_promised(self, record: [u8]) -> Bool {
  geometry = @referee.chip.geometry
  trim_pages = 1 + (@referee.partners(0).max() else 0)
  room = geometry.pages(:log) - geometry.pages_per_log_block - trim_pages
  @pending.is_empty() and @acknowledged.kept().is_empty() and @pages_for([record]) <= room
}

// The log has to pad to the end of its block, and save a trim in the next one's first page.
fn Trial.append_to_new_block(edit self, record: [u8]) {
  start = @pending_start.round_up(@referee.chip.geometry.pages_per_log_block)
  own = Saved { start, end: start + 1, next_number: @acknowledged.records.size }
  trimmed = Contents { ..@acknowledged, commits: [own] }
  earlier_page = copy @referee.written.get(start)
  @referee.coming_trim = start
  with Flash = edit @referee { @log.append(record) } catch Fault(fault) {
    if @referee.coming_trim.take() is none {
      @acknowledge(trimmed)
    } else if @referee.written.get(start) != earlier_page {
      @note_attempt(trimmed)
    }

    fail fault
  }

  expect @referee.coming_trim is none
  @acknowledge(trimmed)
  @pending = [record]
  @pending_start = start + 1 + @referee.padding_pages()
  expect @log.report().pending_pages == @referee.next_page - @pending_start
}

fn Trial.commit(edit self) {
  if not @pending.is_empty() { return @save(@with_pending(), none) }

  writes = @referee.chip.writes(:log)
  with Flash = edit @referee { expect @log.commit() == :not_needed }
  expect @referee.chip.writes(:log) == writes
  @start_commit()
}

fn Trial.trim(edit self, number: Int) {
  next_number = @acknowledged.records.size
  if not @pending.is_empty() { return @expect_refusal(number, :uncommitted) }
  if number > next_number { return @expect_refusal(number, :no_such_record) }

  first = max(number, @acknowledged.first)
  earlier = @acknowledged.commits
  holder = earlier.find_where(commit => commit.next_number > first) else earlier.size
  own = Saved { start: @pending_start, end: @pending_start + 1, next_number }
  trimmed = Contents { ..@acknowledged, first, commits: earlier[holder..] + [own] }

  geometry = @referee.chip.geometry
  frees_block = geometry.log_blocks > 1
    and trimmed.commits[0].start >= @referee.oldest_page() + geometry.pages_per_log_block
  if not frees_block and first == @acknowledged.first {
    with Flash = edit @referee { expect @log.trim(number) == :not_needed }
    @start_commit()
  } else if not frees_block and @pending_start == @referee.reserve_start() {
    @expect_refusal(number, :full)
  } else {
    @save(trimmed, number)
  }
}

fn Trial.expect_refusal(edit self, number: Int, expected: Problem) {
  earlier = @log.report()
  _ = with Flash = edit @referee { @log.trim(number) } catch Problem(problem) {
    expect problem == expected and @log.report() == earlier
    return
  }

  panic("a trim wasn't refused")
}

// Returns false if it's refused.
fn Trial.vacate(edit self) -> Bool {
  refusal = @reason_not_to_vacate()
  start = @referee.next_page
  end = @referee.end_of_awaited()
  earlier = @log.report()
  newest = @acknowledged.commits.last()?.end else 0
  rivals = @attempts.filter(attempt => attempt.start >= newest and @could_heal(attempt))
  (log_writes, log_erases, backup_writes, backup_erases) = @operations()
  padded = with Flash = edit @referee { @log.vacate() } catch Problem(problem) {
    expect problem == (refusal else :unsettled_trim) and (refusal is not none or @may_be_unsettled)
    expect @log.report() == earlier
    expect @operations() == (log_writes, log_erases, backup_writes, backup_erases)
    return false
  }

  geometry = copy @referee.chip.geometry
  expect refusal is none and padded == end - start
  expect @operations()
    == (log_writes + padded, log_erases, backup_writes, backup_erases + geometry.backup_blocks)
  for page in 0..geometry.pages(:backup) {
    expect @referee.chip.peek(:backup, page).all(byte => byte == 0xff)
  }

  expect rivals.all(attempt => @could_heal(attempt))
  @start_commit()
  true
}

// Whether all that a failed commit needs is still there, apart from its own pages.
fn Trial.could_heal(self, attempt: Attempt) -> Bool {
  earlier = attempt.contents.commits.filter(commit => commit.start < attempt.start)
  @referee.written.get(attempt.end - 1) == attempt.last_page
    and not @referee.wiped.has(attempt.end - 1)
    and not @referee.has_overrun(attempt.contents.commits[0].start)
    and earlier.all(commit => @referee.can_read(commit.start, commit.end))
}

fn Trial.reason_not_to_vacate(self) -> Problem? {
  if not @pending.is_empty() { return :uncommitted }
  if @referee.needed_copy_counts().1 > 0 { return :stranded }
  none
}

fn Trial.operations(self) -> (Int, Int, Int, Int) {
  chip = @referee.chip
  (chip.writes(:log), chip.erases(:log), chip.writes(:backup), chip.erases(:backup))
}

// It writes some of each backup block's pages, which may still look erased. Cuts fall on it too.
fn Trial.run_boot_loader(edit self) {
  geometry = copy @referee.chip.geometry
  size = geometry.pages_per_backup_block
  for block in 0..geometry.backup_blocks {
    for position in 0..@rng.below(size + 1) {
      var bytes = List.filled(geometry.page_size, u8(0xff))
      if @rng.chance(0.7) { bytes = @rng.bytes(geometry.page_size) }
      with Flash = edit @referee { Flash.write(:backup, block * size + position, bytes) }
    }
  }

  @reopen()
}

// Commits, or trims below a number, which should leave the log with these `contents`.
fn Trial.save(edit self, take contents: Contents, trim_number: Int?) {
  end = contents.commits[contents.commits.size - 1].end
  var exposed = 0, padding = 0
  for page in @pending_start..end {
    if @referee.partners(page).max() is some(partner) and partner >= end {
      exposed += 1
      padding = max(padding, partner + 1 - end)
    }
  }

  room = if @needs_idle_block(end, trim_number) and @referee.is_backup_tied_up(end) {
    0
  } else {
    @referee.backup_room()
  }

  earlier = @log.report()
  earlier_copies = @referee.chip.writes(:backup)
  earlier_page = copy @referee.written.get(end - 1)
  chosen = with Flash = edit @referee {
    if trim_number is some(number) { @log.trim(number) } else { @log.commit() }
  } catch Fault(fault) {
    if @referee.written.get(end - 1) != earlier_page { @note_attempt(contents) }
    fail fault
  }

  writes = (@referee.next_page - end, @referee.chip.writes(:backup) - earlier_copies)
  match chosen {
    :not_needed => expect exposed == 0 and writes == (0, 0)
    :padding(count) => {
      expect count == padding and writes == (padding, 0)
      expect padding <= exposed or exposed > room
    }
    :copies(count) => expect count == exposed and writes == (0, exposed) and exposed < padding
  }

  spent = @log.report()
  expect spent.copies_written - earlier.copies_written == writes.1

  // A trim may drop earlier padding too, so only the total that `start_commit` checks applies to
  // it.
  if trim_number is none {
    expect spent.padding_pages - earlier.padding_pages == writes.0
  }

  @acknowledge(contents)
  @start_commit()
}

// Whether this commit, which ends at `end`, is the first in its block, and is a trim or follows one
// or a torn page.
fn Trial.needs_idle_block(self, end: Int, trim_number: Int?) -> Bool {
  previous = @acknowledged.commits.last() else return false
  if previous.end > end - end % @referee.chip.geometry.pages_per_log_block { return false }

  trim_number is not none
    or @referee.written.get(previous.start) is some(page) and layout.is_trim(page)
    or @referee.has_torn_page(previous.end, @pending_start)
}

fn Trial.acknowledge(edit self, take contents: Contents) {
  @acknowledged = contents
  @before_failed_trim = none
  @attempts.clear()
  @may_be_unsettled = false
  @referee.beginning = @acknowledged.beginning()
}

fn Trial.note_attempt(edit self, take contents: Contents) {
  Saved { start, end, .. } = contents.commits[contents.commits.size - 1]
  last_page = @referee.written.get(end - 1) else return
  @attempts.push(Attempt { contents, start, end, last_page })
}

// Its block may have been erased since, and used for another commit. So may the blocks before it,
// if a rival trim freed them, and then its reserve may have been used too.
fn Trial.is_whole(self, attempt: Attempt) -> Bool {
  attempt.contents.commits.all(commit => @referee.can_read(commit.start, commit.end))
    and @referee.written[attempt.end - 1] == attempt.last_page
    and not (attempt.is_trim() and @referee.has_gone_on_without(attempt.start))
    and not @referee.has_overrun(attempt.contents.commits[0].start)
}

fn Trial.reopen(edit self) {
  geometry = copy @referee.chip.geometry
  if @before_failed_trim.take() is some(earlier) { @acknowledged = earlier }
  if @acknowledged.lone_trim.take() is some(trim) { @acknowledged.commits = [trim] }

  var tries = 0, is_cut_held_back = false, whole: Size? = none
  loop {
    tries += 1
    whole = @attempts.find_last_where(attempt => @is_whole(attempt))
    expected = if whole is some(index) { @attempts[index].contents } else { @acknowledged }
    @expect_rescue_of(expected)
    @referee.restart(expected.beginning())
    @may_be_unsettled = @referee.has_sole_copy_of_freed_page()
      and @referee.has_torn_page_from(expected.commits.last()?.end else 0)
    @earlier_backup_writes = @referee.chip.writes(:backup)
    @log = with Flash = edit @referee { RecordLog.open(geometry) } catch Fault(_) {
      // Erasing an empty log takes so long that it could use up all the cuts.
      is_cut_held_back = tries >= 3 and whole is none and @acknowledged.commits.is_empty()
      if not is_cut_held_back { @arm_next_cut() }
      continue
    }

    break
  }

  if is_cut_held_back { @arm_next_cut() }
  @referee.pass_over_to(@referee.reserve_start() - @log.report().free_pages)

  // A read fails only once.
  found = with Flash = edit @referee {
    @log.records() catch Fault(_) { @log.records() }
  }

  if whole is some(index) {
    attempt = @attempts[index]
    if @referee.is_cornered(attempt.start, attempt.end) { @stay_within_limit() }
    if attempt.is_trim() {
      @before_failed_trim = @acknowledged
    } else {
      @attempts.remove_range(0, index + 1)
    }

    @acknowledged = attempt.contents
  }

  expect found == @acknowledged.kept()
  if @acknowledged.commits.is_empty() {
    // The chip has been erased.
    @attempts.clear()
    @referee.restart(none)
  }

  @start_commit()
}

// It takes a blank page that heals, and then a cut, to lose a cornered commit. The page may have
// healed already, if failed trims in the reserve were all that kept its block given up.
fn Trial.stay_within_limit(edit self) {
  @can_heal = false
  if not @referee.shows_given_up() {
    @cuts.clear()
    @referee.chip.restart()
  }
}

// This goes around the referee, so that it's still `open` whose reads fail.
fn Trial.expect_rescue_of(edit self, contents: Contents) {
  geometry = copy @referee.chip.geometry
  var found = List<List<u8>>()
  gaps = with Flash = edit @referee.chip {
    RecordLog.rescue(geometry, record => found.push(record))
  }

  expect found == contents.kept() and gaps == 0
}

fn Trial.with_pending(self) -> Contents {
  records = @acknowledged.records + @pending
  end = @pending_start + @pages_for(@pending)
  commit = Saved { start: @pending_start, end, next_number: records.size }
  Contents { records, first: @acknowledged.first, commits: @acknowledged.commits + [commit] }
}

// This too goes around the referee.
fn Trial.expect_numbered_records(edit self) {
  from = @rng.between(@acknowledged.first - 1, @acknowledged.records.size + 1)
  var expected = max(from, @acknowledged.first)
  with Flash = edit @referee.chip {
    @log.each_from(from, (number, record) => {
      expect number == expected and record == @acknowledged.records[number]
      expected += 1
    })
  }

  expect expected == max(from, @acknowledged.records.size)
}

// With two blocks, and no copies, a log begins after a trim that fills a block. Until its next
// commit is saved, it needs that trim just as much.
fn Trial.pass_lone_trim(edit self) {
  geometry = @referee.chip.geometry
  block_size = geometry.pages_per_log_block
  if geometry.log_blocks != 2 or (block_size > 2 and geometry.backup_blocks > 0) { return }
  if not @acknowledged.kept().is_empty() or @acknowledged.pages() == 0 { return }
  if @referee.padding_pages() != block_size - 1 { return }

  end = @referee.next_page
  @acknowledged.lone_trim = @acknowledged.commits[0]
  @acknowledged.commits[0] = Saved { ..@acknowledged.commits[0], start: end, end }
  @referee.beginning = end
  @referee.spoiled_reserve = 0
}

fn Trial.start_commit(edit self) {
  @pass_lone_trim()
  expect @log.first_number() == @acknowledged.first
  expect @log.next_number() == @acknowledged.records.size
  @expect_numbered_records()

  spent = @log.report()
  beginning = @acknowledged.beginning() else 0
  expect spent.trimmed_pages == beginning - @referee.oldest_page()
  expect spent.record_pages == @acknowledged.pages() and spent.pending_pages == 0
  expect spent.padding_pages == @referee.padding_pages()
  expect spent.free_pages == @referee.reserve_start() - @referee.next_page
  expect (spent.waiting_copies, spent.stranded_copies) == @referee.needed_copy_counts()
  expect spent.spoiled_pages - @referee.spoiled_reserve
    == @referee.next_page - beginning - @acknowledged.pages() - spent.padding_pages
  expect spent.reserved_pages + @referee.spoiled_reserve
    == @referee.oldest_page() + @referee.chip.geometry.pages(:log) - @referee.reserve_start()
  expect @referee.backup_room() <= spent.backup_room <= @referee.most_backup_room()
  expect spent.copies_written == @referee.chip.writes(:backup) - @earlier_backup_writes

  @pending.clear()
  @pending_start = @referee.next_page
}

// The 4 bytes that come before a record can't be split.
fn Trial.pages_for(self, records: [List<u8>]) -> Int {
  payload_size = @payload_size()
  var bytes = 0
  for record in records {
    if bytes % payload_size > payload_size - 4 { bytes = bytes.round_up(payload_size) }
    bytes += 4 + record.size
  }

  bytes.ceil_div(payload_size)
}

fn chip_with(
  pairs: [(Position, Position)],
  backup_blocks: Few,
  extra_backup_pages: Few,
) -> Geometry {
  ordered = pairs.filter(((a, b)) => a != b).map(((a, b)) => (Size(min(a, b)), Size(max(a, b))))
  Geometry {
    ..chips.paired(ordered),
    backup_blocks,
    pages_per_backup_block: 1 + extra_backup_pages,
  }
}

// This pads, copies, and fills the backup area more than once.
fn workload() -> List<Step> {
  sizes: List<RecordSize> = [20, 0, 32, 8, 3, 15, 8, 8, 30, 1, 8]
  sizes.flat_map(size => [Step.append(size), Step.commit])
}

test "the rules hold wherever two cuts fall, and whatever they leave" {
  set_time_limit(120s)
  geometry = Geometry { ..each(chips.staggered(), chips.in_threes()), page_size: each(52, 512) }
  damage = Damage { remains: each(Remains.all), ruins_partners: each(true, false) }

  // The workload has fewer than 36 writes and erases.
  for first in 0..36 {
    for second in 0..6 {
      run(geometry, workload(), [
        Cut { after: u8(first), damage },
        Cut { after: u8(second), damage: Damage {} },
      ])
    }
  }
}

test "the rules hold for any pairing table and backup area" (
  pairs: List<(Position, Position)>,
  backup_blocks: Few,
  extra_backup_pages: Few,
  steps: List<Step>,
  cuts: List<Cut>,
) {
  run(chip_with(pairs, backup_blocks, extra_backup_pages), steps, cuts)
}

fn random_cut(edit rng: random.Rng) -> Cut {
  damage = Damage { remains: Remains.all[rng.below(4)], ruins_partners: rng.chance(0.7) }
  Cut { after: u8(rng.below(if rng.chance(0.5) { 3 } else { 20 })), damage }
}

fn long_run(seed: u64) {
  var rng = random.new(seed)
  var pairs = List<(Position, Position)>()
  var steps = List<Step>()
  var cuts = List<Cut>()
  for _ in 0..rng.between(2, 7) { pairs.push((rng.below(8), rng.below(8))) }
  for _ in 0..50 {
    steps.push(:append(rng.below(25)))
    if rng.chance(0.8) { steps.push(:commit) }
    if rng.chance(0.1) { steps.push(:reopen) }
    cuts.push(random_cut(edit rng))
  }

  run(Geometry { ..chip_with(pairs, rng.below(4), rng.below(4)), log_blocks: 12 }, steps, cuts)
}

test "the rules hold through dozens of cuts, until the log is full" {
  set_time_limit(120s)
  for seed in 0..1500 { long_run(u64(seed)) }
}

fn run_on_random_chip(seed: u64, heals: Bool = false, blanks: Bool = false) {
  var rng = random.new(seed), steps = List<Step>(), cuts = List<Cut>()
  geometry = random_chips.varied(edit rng)
  for _ in 0..40 {
    steps.push(if rng.chance(0.2) { :append_blank(rng.below(41)) } else { :append(rng.below(25)) })
    if rng.chance(0.1) {
      steps.push(:fail_read(u8(rng.below(if rng.chance(0.5) { 3 } else { 256 }))))
    }

    if rng.chance(0.7) { steps.push(:commit) }
    if rng.chance(0.1) { steps.push(:reopen) }
    if heals and rng.chance(0.2) { steps.push(:heal) }
    cut = random_cut(edit rng)
    cuts.push(Cut { ..cut, blanks_partners: blanks and rng.chance(0.4) })
  }

  run(geometry, steps, cuts)
}

test "the rules hold on pages and blocks of other sizes, and when reads fail too" {
  set_time_limit(120s)
  for seed in 0..400 { run_on_random_chip(u64(seed)) }
}

test "the rules hold when pages that were torn or ruined later read whole" {
  set_time_limit(120s)
  for seed in 0..400 { run_on_random_chip(u64(seed), heals: true) }
}

test "the rules hold wherever a cut leaves pages reading as erased, and another follows it" {
  set_time_limit(120s)
  geometry =
    each(chips.staggered(), chips.in_threes(), chips.paired([(0, 3), (2, 3), (4, 7), (6, 7)]))
  damage = Damage { remains: each(Remains.all) }
  for first in 0..36 {
    for second in 0..4 {
      run(geometry, workload(), [
        Cut { after: u8(first), damage, blanks_partners: true },
        Cut { after: u8(second), damage, blanks_partners: true },
      ])
    }
  }
}

test "the rules hold on other chips when ruined pages read as erased, even if they later heal" {
  set_time_limit(120s)
  for seed in 0..400 {
    run_on_random_chip(u64(seed), heals: seed % 2 == 0, blanks: true)
  }
}

test "the rules hold on a chip from any seed" (seed: u64, heals: Bool, blanks: Bool) {
  run_on_random_chip(seed, heals, blanks)
}

// Most commits are torn, so they have rivals, and some follow a rival that loses.
fn run_with_rivals(seed: u64) {
  var rng = random.new(seed), steps = List<Step>(), cuts = List<Cut>()
  geometry = random_chips.varied(edit rng)
  for _ in 0..40 {
    steps.extend([:append(rng.below(12)), :commit])
    if rng.chance(0.5) { steps.push(:heal_some) }
    after = u8(if rng.chance(0.7) { 0 } else { rng.below(6) })
    cuts.push(Cut { after, damage: Damage { ruins_partners: rng.chance(0.3) } })
  }

  run(geometry, steps, cuts)
}

test "the rules hold when many commits in a row are torn, and heal in any order" {
  set_time_limit(120s)
  for seed in 0..200 { run_with_rivals(u64(seed)) }
}

test "that holds from any seed" (seed: u64) { run_with_rivals(seed) }

// This takes a chip of three blocks round more than twice, and some of its trims use the reserve.
fn trimming_workload() -> List<Step> {
  var steps = List<Step>()
  for trim in [Step.trim_all_but(1), :trim_all_but(0), :trim_all_but(2), :trim_all_but(0)] {
    steps.extend(workload()[..6] + [:trim_oldest(2)] + workload()[6..] + [trim])
  }

  steps
}

test "the rules hold on every lap, wherever two cuts fall" {
  set_time_limit(120s)
  shape = Geometry { ..each(chips.staggered(), chips.in_threes()), log_blocks: 2 }
  damage = Damage { remains: each(Remains.all) }
  blanks_partners = each(false, true)
  for first in 0..100 {
    for second in 0..3 {
      run(shape, trimming_workload(), [
        Cut { after: u8(first), damage, blanks_partners },
        Cut { after: u8(second), damage, blanks_partners },
      ])
    }
  }
}

fn with_vacates(steps: [Step], edit rng: random.Rng) -> List<Step> {
  rate = if rng.chance(0.5) { 0.1 } else { 0.5 }
  var mixed = List<Step>()
  for step in steps {
    mixed.push(step)
    if rng.chance(rate) {
      mixed.push(if rng.chance(0.3) { :update } else { :vacate })
    }
  }

  mixed
}

fn run_laps(seed: u64, vacates: Bool = false) {
  var rng = random.new(seed), steps = List<Step>(), cuts = List<Cut>()
  shape = random_chips.varied_and_short(edit rng)
  heal_rate = 0.2 * F64(rng.below(3))
  blank_rate = 0.3 * F64(rng.below(2))
  for _ in 0..60 {
    steps.push(:append(rng.below(if rng.chance(0.5) { 4 } else { 41 })))
    if rng.chance(0.8) { steps.push(:commit) }
    if rng.chance(heal_rate) { steps.push(:heal_some) }
    if rng.chance(0.03) { steps.push(:fail_read(u8(rng.below(3)))) }
    if rng.chance(0.3) { steps.push(:trim_all_but(rng.below(4))) }
    if rng.chance(0.2) { steps.push(:trim_oldest(rng.below(6))) }
    if rng.chance(0.1) { steps.push(:reopen) }
    cut = random_cut(edit rng)
    cuts.push(Cut { ..cut, blanks_partners: rng.chance(blank_rate) })
  }

  run(shape, if vacates { with_vacates(steps, edit rng) } else { steps }, cuts)
}

test "the rules hold through many laps of trims, cuts and pages that heal" {
  set_time_limit(120s)
  run_laps(u64(each(0..500)))
}

test "they hold through laps from any seed" (seed: u64) { run_laps(seed) }

test "a trim that open can't pad after is copied to the room that it frees" { run_laps(5147) }

test "open protects a trim before it erases a freed block that looks torn" { run_laps(122889) }

test "a failed trim that heals beside a half-erased reserve leaves a sound log" { run_laps(187813) }

test "erasing the reserve can uncover the stated limits, and nothing worse" {
  run_laps(u64(each(215650, 581871)))
}

// Trims are torn too, and long commits that don't finish reuse the blocks that they free.
fn run_with_rival_trims(seed: u64, vacates: Bool = false) {
  var rng = random.new(seed), steps = List<Step>(), cuts = List<Cut>()
  shape = random_chips.varied_and_short(edit rng)
  for _ in 0..30 {
    steps.extend([:trim_all_but(rng.below(3)), :append(0), :commit, :heal_some])
    if rng.chance(0.3) {
      steps.extend(List.filled(rng.below(12), Step.append(40)) + [:heal_some])
    }

    for _ in 0..2 {
      after = u8(if rng.chance(0.7) { 0 } else { rng.below(40) })
      cuts.push(Cut { after, damage: Damage { ruins_partners: rng.chance(0.3) } })
    }
  }

  run(shape, if vacates { with_vacates(steps, edit rng) } else { steps }, cuts)
}

test "the rules hold when trims have rivals, and they heal in any order" {
  set_time_limit(120s)
  run_with_rival_trims(u64(each(0..500)))
}

test "they hold among rival trims from any seed" (seed: u64) { run_with_rival_trims(seed) }

test "the rules hold wherever two cuts fall in a workload with firmware updates" {
  set_time_limit(120s)
  shape = Geometry { ..each(chips.staggered(), chips.in_threes()), log_blocks: 2 }
  damage = Damage { remains: each(Remains.all) }
  blanks_partners = each(false, true)
  start = workload()[..4]
  steps = start + [:vacate] + start + [:update] + start + [:trim_all_but(1), :vacate]
  for first in 0..60 {
    for second in 0..3 {
      run(shape, steps + steps, [
        Cut { after: u8(first), damage, blanks_partners },
        Cut { after: u8(second), damage, blanks_partners },
      ])
    }
  }
}

test "the rules hold when the backup area is vacated among laps, cuts and rivals" {
  set_time_limit(120s)
  seed = u64(each(0..300))
  run_laps(seed, vacates: true)
  run_with_rival_trims(seed, vacates: true)
}

test "they hold with vacates from any seed" (seed: u64) {
  run_laps(seed, vacates: true)
  run_with_rival_trims(seed, vacates: true)
}

test "vacate may erase a copy for a rival whose blocks have been reused" {
  run_with_rival_trims(44757, vacates: true)
}

test "a copy that outlives a cut in vacate's erase is used, but the rest of its block isn't" {
  run_laps(u64(each(53323, 94286)), vacates: true)
}

test "a copy may go beside stranded ones if an earlier commit reaches into its block" {
  run_laps(143504, vacates: true)
}

// Padding tears page 3. Recovery then copies page 1, whose other partner is page 7.
test "a copy that recovery makes is held if one of its page's partners was already torn" {
  geometry = Geometry {
    ..chips.paired([(0, 2), (1, 3), (1, 7)]),
    backup_blocks: 1,
    pages_per_backup_block: 1,
  }

  steps: List<Step> = [:append(20), :commit, :append(40), :append(8), :commit]
  run(geometry, steps, [Cut { after: 3, damage: Damage { ruins_partners: false } }])
}

test "the rules hold when moved copies outlive an interrupted erase" { long_run(34265) }

// Commits empty records. Each fills half of a page of 88 bytes, and zeros fill the rest. The chip's
// 218th garbling starts just there, and so completes a page whose write was half done.
fn run_half_pages(geometry: Geometry, cuts: [Cut]) {
  var steps = List<Step>(), all_cuts = List<Cut>()
  for _ in 0..690 {
    steps.extend([:append(0), :commit])
    all_cuts.extend(cuts)
  }

  run(Geometry { ..geometry, page_size: 88, backup_blocks: 0 }, steps, all_cuts)
}

const half_done = Cut { after: 0, damage: Damage { remains: :half_done } }

test "the rules hold when one cut garbles a page that another tore, and so completes it" {
  set_time_limit(120s)
  geometry = Geometry { ..chips.paired([(1, 2)]), log_blocks: 230, pages_per_log_block: 3 }

  // Each block is erased, and its first page is written, before the cuts.
  run_half_pages(geometry, [Cut { ..half_done, after: 2 }, half_done])
}

test "the rules hold when it's an erase of an empty log that completes the page" {
  geometry = Geometry { ..chips.paired([]), pages_per_log_block: 1 }
  run_half_pages(geometry, [half_done, Cut { after: 0, damage: Damage {} }, half_done, half_done])
}
