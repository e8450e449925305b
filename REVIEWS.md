# Reviews

## 2027-01-08, of 4210d7f
I read the code and its claims, ran README.md's examples from another project, and timed chips of up to 4 million pages. I also made 21 million short random runs of appends, commits, trims, vacates and restarts, on a chip model of my own. It added torn *copies* that come to read whole, pages that do so in the middle of an `open`, more kinds of half-done erase, and decay of padding and trimmed pages. Cuts alone never broke a rule, even where ruined pages read as erased, and I found no bug in `vacate`.

Each case below was then seen on the package's own `Chip`. Unless it says otherwise, the chip is that of tests/letters.tests, freshly formatted, and a letter is a record committed by itself. *Tear*, *heal* and *blank* are that file's helpers. A plain *cut* is `Damage {}`.

### Bugs, worst first
The first three take rare events.

**1. A failed commit silently replaces one that succeeded, when a torn copy comes to read whole.** The backup area has 2 blocks of 2 pages.
1. Commit a and b, tear a commit (page 2), and `open`. Commit c. Three times, tear a commit and `open` (pages 4 to 6). Commit d.
2. Commit x, and tear its copy: cut it after 2 operations, with `:done` and no partner ruined, save backup page 3, and garble that page.
3. Twice, cut `open` in its first write. Heal pages 2 and 4. `open` gives a to d.
4. Commit y, which returns `:copies(1)`, and commit z. `open` gives a, b, c, d, y, z.
5. Cut the first write of another commit. Put backup page 3's bytes back, and `open`.

- Right: a, b, c, d, y, z, by SPEC.md and rules 1, 7 and 11. Nothing decayed, the torn copy's block was never erased, and y's own copy is good.
- Seen: a, b, c, d, **x**, z, with x as number 4 and no failure. `rescue`, called just before, gives y, though README.md says that the two agree.
- On my model, such a copy also made `records()` disagree with the first and next numbers, and made `open` fail with `:damaged` after a cut in its erase of an empty log.

**2. `open` silently drops an intact, acknowledged commit when its padding decays.** The chip has 2 log blocks, no backup area, and the pairs 0 with 7, 1 with 6, 2 with 5 and 3 with 4. Commit a, call `trim(1)`, and commit b. Blank page 4, which is padding, and `open`.
- Right: b, with the numbers 1 and 2, or at worst `:damaged`, with `rescue` giving b. Its page is intact, and no call failed, so neither known fault applies.
- Seen: no records, and the numbers 1 and 1. `rescue` gives nothing and 0 gaps, and the next record takes b's number.

**3. Losing a failed trim can start the numbers again from 0.** The chip has 2 log blocks, no backup area, and the pairs 0 with 3 and 1 with 2.
1. Commit a to e. Cut `trim(5)` in its third write, with `:done`, leaving that write's partner, page 9, blank. `open` gives the numbers 5 and 5, and a full log.
2. Cut another `trim(5)` in the write of its page. Heal page 9, cut `open` in its first write, and `open` again.

- Right: the numbers 5 and 5 (rule 11), or `:damaged`. NOTES.md's stated limit lets this trim be lost, but says that `open` then fails.
- Seen: `open` succeeds with the numbers 0 and 0, and the next record takes number 0. A device that uploads from number 5 on would miss five new records.

**4. After an interrupted `format`, `open` and `rescue` take minutes on a large chip.** The chip has 2 GiB: pages of 512 bytes, 4,096 log blocks of 1,024 staggered pages, and 128 backup blocks of 512. Fill it with commits of one short record, and cut `format` after 3,686 erases.
- Right: seconds. `open` reads the same chip in 1.1 s when it's full.
- Seen: `open` took 279 s to fail with `:damaged`, and `rescue` took 273 s more. With 4 backup blocks, each took under 5 s.

### Gaps for the owner to decide
I saw each of these. The first five are in README.md or NOTES.md already.
- **One ordinary cut holds up a firmware update, even with no record left to protect.** On README.md's chip, commit a and b, cut c, `open`, and call `trim(2)`. `vacate` fails with `:stranded`. It took 31 dummy commits, each with a trim, to clear, and the ticket set out to be rid of those. Users are likelier to meet this than anything else here.
- **Decay of the newest commit is silent.** Commit a, b and c, and garble page 2. `open` gives a and b, and d takes c's number. If the newest is a trim that succeeded, its records come back.
- **The first known fault silently costs a commit that succeeded.** Commit a to j, tear `trim(10)`, `open`, commit x, and tear another commit. Heal the trim, and garble page 2. `open` and `rescue` give no records and no gap, though x is intact.
- **Rubbish that holds another log's page passes for a record.** Commit a, vacate, and put page 3 of another log in the backup area. `open` fails with `:damaged`, and `rescue` gives the other log's record after a.
- **A ruined page that reads as erased, with no other sign, is written twice,** and the simulated chip panics. With only pages 1 and 2 paired, commit a, cut b's padding with `:untouched`, blank page 1, `open`, and commit.
- **A stray bit in the next free page makes the log skip that page,** and the simulated chip panics too. Commit a, set the last byte of page 1 to 0xfe, `open`, and commit. Must a driver allow a skipped page?
- **Padding that decays to all 0xff makes `open` refuse a log whose records are all intact.** Commit a, vacate, commit b, and blank page 2. `rescue` gives both. NOTES.md's "Padding that decays does no harm" holds only until a restart.
- **`open` with the wrong geometry can erase good records with no warning,** as after firmware that shrinks the log area. Nineteen times, commit a to g and trim all but three. Vacate, and `open` with 3 log blocks. It gives an empty log, and records 130 to 132 are gone. Only a comment on `open` says that the geometry has to be the same.

## 2027-01-08, second review, of ba83c94
The code hasn't changed since the review above, so its findings stand. I looked where it didn't:
- **Going on for ever with larger records,** on 2, 3, 4 and 16 log blocks, and calls that succeed without writing.
- **Upgrades,** with chips that the code of c3103b6 really wrote.
- **Long runs.** I made over 3 million random runs of up to 150 or 300 steps, on a chip model of my own. They added cut formats, decay of records and copies, and reads that go wrong just once, and kept using the log afterwards. No run failed until torn pages were also allowed to heal. With healing and cuts alone, each of 61 failures was a cut in `open`'s padding on a full log, as in NOTES.md's stated limit. Of the failures with decay or bad reads I read only a few.
- **The limits.** A record of 4 GiB less a byte, on pages of 65,536 bytes, comes back from `open` and `rescue`. Chips with no log block or no backup area behave. With four pages to a cell, or 16,384 pages to a block, no `open` took over 1.2 s. With both, commits slowed to 0.6 ms each.

Each case below was seen on the package's own `Chip`. The default chip and the words are those of the review above.

### Bugs, worst first
The first takes no cut or fault at all. The others take rare events.

**1. An empty log refuses a record as `:full` for ever, and no trim helps.** Take README.md's chip, with 2 log blocks. Commit 12 records of 10,000 bytes, one at a time. The 13th is refused as `:full`, so call `trim(12)`, and try it again.
- Right: it's accepted, at worst after a second trim. Rule 12 says that a full log can always be trimmed of everything and take records again, and README.md says "If the log is still full, trim again". The log holds nothing, and the record needs 5 of a block's 64 pages.
- Seen: `:full` every time, with 3 free pages. Each further `trim(12)` returns `:not_needed` and writes nothing, and `open` changes nothing. A device that uploads, trims and retries never saves another record. Committing a small dummy record, and trimming that, got it out.
- On that chip it happened for 53 of the 64 record sizes from 1 to 64 pages, always within 15 records. With more blocks it takes a record that needs more than all but two of them: on the default chip, commit 500 bytes, call `trim(1)`, and append 500 bytes again.

**2. A trim that failed earlier silently drops later, acknowledged commits, once a whole block has decayed.**
1. Commit a to p, and vacate. Tear `trim(16)`, which is page 16. `open` gives a to p.
2. Garble pages 8 to 15. `open` gives a to h, as README.md allows.
3. Commit Y and Z, which succeed as numbers 8 and 9. Heal the trim, and `open`.

- Right: a to h, Y and Z, by rules 1 and 7. Y and Z were committed after the trim failed, and after the decay, and their pages are intact.
- Seen: no records, and the numbers 16 and 16. `rescue` gives nothing, and 0 gaps. Neither known fault applies, since commits succeeded after the trim.
- Tear a commit x in place of the trim, and commit A to H in step 3. `open` then gives a to h, A to H, and x, which is out of order (rule 2).

**3. `open` erases a chip in the earlier layout, if its only finished commit survives as a copy.** With the code of c3103b6, commit a, b and c together. Append 100 bytes, and cut the second write, which ruins page 0. That code's `open` gives a, b and c. Now `open` the chip with today's code.
- Right: `:damaged`, with nothing erased. README.md says so of any chip with records in that layout.
- Seen: it erases all six blocks, and gives an empty log.

**4. A `trim` or a `commit` that succeeds with nothing to write settles nothing, so trimmed records come back.** Commit a, b and c. Tear `trim(2)`, `open`, tear x, and heal the trim. `open` gives c. Call `trim(2)` again, as a device does after a failure, and it succeeds with `:not_needed`. Heal x, and `open`.
- Right: c, by rule 10, since that trim succeeded.
- Seen: a, b, c and x, with the first number back at 0.
- Likewise, commit a, tear x, `open`, call `commit` with nothing appended, and heal x. `open` gives a and x, against rule 7. If the owner wants both as they are, README.md and those rules have to say that only a call that writes counts.

### Gaps for the owner to decide
- **README.md's `start()` wipes a healthy log in the earlier layout, and reports 0 gaps.** Commit a, b and c with the code of c3103b6, and run `start()` with today's. `open` fails with `:damaged`, `rescue` gives no records, and the chip is formatted. README.md says elsewhere to read such a chip with the old code, but a caller can't tell this `:damaged` from any other. A firmware update would do this to every device that copied the example.
- **One bad read of a good page can make `open` erase the chip.** Commit a to t together, and vacate. Have only the second read of page 1 give zeros, as flash.stet lets a driver do. `open` erases all 20 records with no warning. README.md allows that for decay, but this page was sound, and had just read whole in the same call.
- **Padding that decays can hold up a firmware update.** With a backup area of one page, commit a and b, garble page 2, which is padding, and `open`. `vacate` fails with `:stranded`, though there was no cut and both records are intact.
- **Memory can peak at nearly three times README.md's 48 bytes for each commit.** The process grew by 129 bytes for each of 530,000 commits, and by 68 for each of a million.
