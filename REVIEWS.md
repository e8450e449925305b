# Reviews

## 2027-01-08, of 4210d7f
I read the code and its claims, ran README.md's examples from another project, and timed chips of up to 4 million pages. I also made 21 million short random runs of appends, commits, trims, vacates and restarts, on a chip model of my own. It added torn *copies* that come to read whole, pages that do so in the middle of an `open`, more kinds of half-done erase, and decay of padding and trimmed pages. Cuts alone never broke a rule, even where ruined pages read as erased, and I found no bug in `vacate`.

Each case below was then seen on the package's own `Chip`. Unless it says otherwise, the chip is that of tests/letters.tests, freshly formatted, and a letter is a record committed by itself. *Tear*, *heal* and *blank* are that file's helpers. A plain *cut* is `Damage {}`.

### Bugs, worst first
The first three take rare events.

**1. A failed commit silently replaces one that succeeded, when a torn copy comes to read whole.** The backup area has 2 blocks of 2 pages.
1. Commit a and b, tear a commit (page 2), and `open`. Commit c. Three times, tear a commit and `open` (pages 4 to 6). Commit d.
2. Commit x, and tear its copy: cut it after 2 operations, with `:done` and no partner ruined, save backup page 3, and garble that page.
3. Twice, cut `open` in its first write. Heal pages 2 and 4. `open` gives a to d.
4. Commit y, which returns `:copies(1)`, and commit z. `open` gives a, b, c, d, y, z.
5. Cut the first write of another commit. Put backup page 3's bytes back, and `open`.

- Right: a, b, c, d, y, z, by SPEC.md and rules 1, 7 and 11. Nothing decayed, the torn copy's block was never erased, and y's own copy is good.
- Seen: a, b, c, d, **x**, z, with x as number 4 and no failure. `rescue`, called just before, gives y, though README.md says that the two agree.
- On my model, such a copy also made `records()` disagree with the first and next numbers, and made `open` fail with `:damaged` after a cut in its erase of an empty log.

**2. `open` silently drops an intact, acknowledged commit when its padding decays.** The chip has 2 log blocks, no backup area, and the pairs 0 with 7, 1 with 6, 2 with 5 and 3 with 4. Commit a, call `trim(1)`, and commit b. Blank page 4, which is padding, and `open`.
- Right: b, with the numbers 1 and 2, or at worst `:damaged`, with `rescue` giving b. Its page is intact, and no call failed, so neither known fault applies.
- Seen: no records, and the numbers 1 and 1. `rescue` gives nothing and 0 gaps, and the next record takes b's number.

**3. Losing a failed trim can start the numbers again from 0.** The chip has 2 log blocks, no backup area, and the pairs 0 with 3 and 1 with 2.
1. Commit a to e. Cut `trim(5)` in its third write, with `:done`, leaving that write's partner, page 9, blank. `open` gives the numbers 5 and 5, and a full log.
2. Cut another `trim(5)` in the write of its page. Heal page 9, cut `open` in its first write, and `open` again.

- Right: the numbers 5 and 5 (rule 11), or `:damaged`. NOTES.md's stated limit lets this trim be lost, but says that `open` then fails.
- Seen: `open` succeeds with the numbers 0 and 0, and the next record takes number 0. A device that uploads from number 5 on would miss five new records.

**4. After an interrupted `format`, `open` and `rescue` take minutes on a large chip.** The chip has 2 GiB: pages of 512 bytes, 4,096 log blocks of 1,024 staggered pages, and 128 backup blocks of 512. Fill it with commits of one short record, and cut `format` after 3,686 erases.
- Right: seconds. `open` reads the same chip in 1.1 s when it's full.
- Seen: `open` took 279 s to fail with `:damaged`, and `rescue` took 273 s more. With 4 backup blocks, each took under 5 s.

### Gaps for the owner to decide
I saw each of these. The first five are in README.md or NOTES.md already.
- **One ordinary cut holds up a firmware update, even with no record left to protect.** On README.md's chip, commit a and b, cut c, `open`, and call `trim(2)`. `vacate` fails with `:stranded`. It took 31 dummy commits, each with a trim, to clear, and the ticket set out to be rid of those. Users are likelier to meet this than anything else here.
- **Decay of the newest commit is silent.** Commit a, b and c, and garble page 2. `open` gives a and b, and d takes c's number. If the newest is a trim that succeeded, its records come back.
- **The first known fault silently costs a commit that succeeded.** Commit a to j, tear `trim(10)`, `open`, commit x, and tear another commit. Heal the trim, and garble page 2. `open` and `rescue` give no records and no gap, though x is intact.
- **Rubbish that holds another log's page passes for a record.** Commit a, vacate, and put page 3 of another log in the backup area. `open` fails with `:damaged`, and `rescue` gives the other log's record after a.
- **A ruined page that reads as erased, with no other sign, is written twice,** and the simulated chip panics. With only pages 1 and 2 paired, commit a, cut b's padding with `:untouched`, blank page 1, `open`, and commit.
- **A stray bit in the next free page makes the log skip that page,** and the simulated chip panics too. Commit a, set the last byte of page 1 to 0xfe, `open`, and commit. Must a driver allow a skipped page?
- **Padding that decays to all 0xff makes `open` refuse a log whose records are all intact.** Commit a, vacate, commit b, and blank page 2. `rescue` gives both. NOTES.md's "Padding that decays does no harm" holds only until a restart.
- **`open` with the wrong geometry can erase good records with no warning,** as after firmware that shrinks the log area. Nineteen times, commit a to g and trim all but three. Vacate, and `open` with 3 log blocks. It gives an empty log, and records 130 to 132 are gone. Only a comment on `open` says that the geometry has to be the same.
