// Works out which of a chip's commits make up its log.
//
// A torn page can fail one read and pass a later one, so a commit that an earlier recovery dropped
// may be whole now. But each commit names the one that it follows. The log is the latest whole
// commit and those that it leads back to, as far as its latest trim says, so the pages are taken
// from the last to the first.

import ./ledger { Ledger }
import ./pages { Header, Numbers, PageNumber, Trim }
import ./protection { Span }

// What the pages that can be read show of one commit, which may or may not be part of the log.
data Candidate {
  start: PageNumber,
  end: PageNumber,
  previous_start: PageNumber?,
  commit_number: u8,
  records: Numbers,
  trim: Trim?,
  is_whole: Bool,
} where (previous_start else 0) < end

// A commit that a later one names, though none of its own pages can be read.
data LostCommit { start: PageNumber, commit_number: u8 }

// A whole commit that the log went on without.
pub data DroppedCommit { start: PageNumber, previous_start: PageNumber? }

pub type History {
  pub readonly ledger: Ledger,
  pub readonly next_commit_number: u8 = 0,

  // The latest trim that's part of the log, its page, and the commits that were dropped between it
  // and the last commit, latest first.
  pub readonly trim: Trim? = none,
  pub readonly trim_page: PageNumber? = none,
  pub readonly dropped_since_trim: List<DroppedCommit> = [],

  // The last commit, and then each earlier one that reaches the page `recent_from`.
  pub readonly recent: List<Span> = [],
  recent_from: Size,

  // A commit that starts after this page is taken to be unfinished.
  latest_start: PageNumber,

  // The earliest page to show that a commit is lost.
  pub readonly damage: Size? = none,

  // The start of the earliest commit or padding that's been counted.
  pub readonly counted_from: Size,

  // The commit whose first page is still to come.
  reading: Candidate? = none,

  // The commit whose previous one is being looked for. If it's settled, then it was once part of
  // the log, so all that lies between the two was dropped.
  follower: Candidate? = none,
  is_settled: Bool = false,
  lost: LostCommit? = none,

  // The padding that's been passed since the last commit was kept.
  padding_in_gap: Size = 0,
}
  // No page is counted twice.
  claim @counted_from + @padding_in_gap <= @ledger.beginning.page
  claim if @reading is some(commit) { commit.start < commit.end <= @counted_from }
  claim every span in @recent { span.end <= @ledger.end.page }
  claim @recent.is_empty() == (@ledger.record_pages() == 0)

// Starts on a log whose pages are all before `end`.
pub fn History.new(
  end: PageNumber,
  recent_from: Size = 0,
  latest_start: PageNumber = 0,
) -> History {
  History { ledger: Ledger.empty_at(end), recent_from, latest_start, counted_from: end }
}

// Takes the next page back, with its header, or none if neither the page nor a copy is intact.
pub fn History.add(edit self, page: Size, found: Header?) {
  proved require page < @counted_from
  proved require if found is some(header) { header.is_at(page) }
  claim page <= @counted_from

  if @trim is some(trim) and page < trim.beginning { return }

  if found is some(header) {
    @add_intact(page, header)
  } else if edit @reading is some(commit) {
    commit.is_whole = false
  }

  if @reading is some(commit) and commit.start == page {
    @reading = none
    @judge(commit)
  }
}

// Call this once the first page has been added.
pub fn History.finish(edit self) {
  is_complete = if @trim is some(trim) {
    @ledger.drop_records(below: trim.first_record)
    @ledger.beginning.page == trim.beginning
  } else {
    @wanted_start() is none
  }

  if not is_complete and @follower is some(follower) { @damage = follower.start }
}

fn History.add_intact(edit self, page: Size, header: Header) {
  proved require header.is_at(page) and page < @counted_from

  if @reading is some(commit) {
    if header.kind is :records and header.commit_start == commit.start { return }

    // That commit claims a page that isn't its own.
    @damage = commit.end - 1
    @reading = none
  }

  if header.kind is :padding {
    @padding_in_gap += 1
    @counted_from = page
    return
  }

  @reading = Candidate {
    start: header.commit_start,
    end: page + 1,
    previous_start: header.previous_start,
    commit_number: header.commit_number,
    records: header.records,
    trim: if header.kind is :trim(trim) { trim } else { none },
    is_whole: header.kind is not :records and header.commit_start <= @latest_start,
  }
}

// Decides whether a commit is part of the log, now that all the later ones are known.
fn History.judge(edit self, commit: Candidate) {
  proved require @reading is none and commit.start < commit.end <= @counted_from

  // If the walk has passed the commit that's wanted, none of its pages could be read.
  if @follower is some(follower)
      and follower.previous_start is some(start)
      and start > commit.start {
    @lost = LostCommit { start, commit_number: follower.commit_number -% 1 }
    @damage = follower.start
    @follower = none
    @is_settled = false
  }

  is_wanted = @wanted_start() == commit.start
  if @is_settled and not is_wanted { return @drop(commit) }
  if @lost is some(lost) and not commit.may_lead_to(lost) { return }

  if commit.is_whole {
    if @recent.is_empty() { @next_commit_number = commit.commit_number +% 1 }
    @keep(commit)
  } else if is_wanted {
    @damage = @follower?.start
  }

  // A commit that didn't finish settles nothing. It only shows that the log got as far as the one
  // that it names.
  @is_settled = commit.is_whole or is_wanted
  if @is_settled or not is_later(@wanted_start(), than: commit.previous_start) {
    @follower = commit
  }
}

// Whether there are pages enough for the commits that their numbers put between the two. If there
// aren't, as when they have the same number, then this one was dropped.
fn Candidate.may_lead_to(self, lost: LostCommit) -> Bool {
  commits_between = lost.commit_number -% @commit_number -% 1
  commits_between <= lost.start - @end
}

fn History.wanted_start(self) -> PageNumber? { (try @follower).previous_start }

// None comes before every page.
pub fn is_later(start: PageNumber?, than: PageNumber?) -> Bool {
  page = start else return false
  other = than else return true
  page > other
}

fn History.keep(edit self, commit: Candidate) {
  proved require @reading is none and commit.start < commit.end <= @counted_from

  if @trim is none and commit.trim is not none {
    @trim = commit.trim
    @trim_page = commit.start
  }

  span = Span { start: commit.start, end: commit.end }
  if @recent.is_empty() or span.end > @recent_from { @recent.push(span) }
  @ledger.add_earlier(span, commit.previous_start, commit.records, @padding_in_gap)
  @padding_in_gap = 0
  @counted_from = span.start
}

fn History.drop(edit self, commit: Candidate) {
  if commit.is_whole and @trim is none and not @recent.is_empty() {
    @dropped_since_trim.push(DroppedCommit {
      start: commit.start,
      previous_start: commit.previous_start,
    })
  }
}
