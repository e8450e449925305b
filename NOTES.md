# Notes

## Rules that must always hold
1. No acknowledged record that I haven't trimmed is lost when a later write or erase is interrupted, outside a format. That covers those that recovery makes, and a ruined page that reads as erased.
2. I read back only what I appended, in order, and each commit is all there or not there at all, apart from what I trimmed.
3. Each commit picks the protection that costs fewer page writes, if there's room for it. **Exception:** a block's first copy stays out of backup blocks with stranded copies, where it couldn't be erased if it were torn, if its commit is a trim, or follows a trim or a spoiled page. If every backup block has one, the commit pads, though a backup page may be free.
4. A backup copy is released only after its partner page is completely written, or a trim has freed its block.
5. A record that was accepted can be committed, however full the log and the backup area are.
6. The report's numbers are what was really written to the chip.
7. A `commit` that succeeds settles for good which commits came before it. A commit or a trim that writes nothing settles nothing.
8. A log that `open` gives me never writes to a block that's only partly erased.
9. A rescue changes nothing, and gives only what I appended, in order and in whole commits, apart from what I trimmed.
10. No power cut outside a format brings back a record whose trim wrote its page and succeeded.
11. A record whose commit succeeded keeps its number, and no other takes it until a format.
12. With two or more log blocks, a full log can always be trimmed of everything and take records again, of up to the size that README.md promises, however many earlier tries were cut.
13. When `vacate` succeeds, the whole backup area is erased.
14. `vacate` never pads a page more than it has to.
15. Nothing that failed earlier drops, replaces or renumbers a commit that succeeded, whichever torn pages or copies come to read whole. **Exception:** if the newest commits decay with a whole block, a failed commit may outlive them where it can't be erased, and outrank later ones.
16. Decay of other pages never silently costs me an untrimmed, successful commit whose own pages are intact. **Exception:** if the commits that passed over a failed trim decay without trace, and the trim comes to read whole, it takes effect.

## Other rules
- A commit that failed may still be recovered, whole, by any `open` until a later `commit` succeeds. Once `open` has returned it, it counts as acknowledged, except that a later failed commit that comes to read whole takes its place. An unfinished commit settles nothing.
- A failed trim stays dropped while a later page shows that the log went on without it, and none that the log came back to it. So if such a page heals, a failed trim that `open` returned is undone.
- A failed trim that `open` has returned keeps its place once the log has reused what its rival needs. The trim wins only if a later page, even one of padding, shows that the log went on without the rival. Otherwise `open` fails with `:damaged`.
- Each commit starts on a new page. The unused end of its last page counts as records in the report, and not as padding.
- Padding wins a tie. Erases don't count toward a protection's cost, and one commit never mixes padding with copies.
- A page with several partners keeps its copy until all of them are completely written.
- Backup blocks take turns to be erased, across restarts too, so that they wear evenly. A restart after `vacate` starts the turns afresh.
- A copy whose partner's write was interrupted is *stranded*, and is held until its block is freed.
- `open` moves stranded copies into fewer backup blocks when there's room. No block is kept spare for that, so if they tie up every block, commits pad until a trim frees some. It leaves them for a later `open` if the newest commit is a trim that released some, and has a torn page after it.
- Acknowledged records are numbered from 0 after a format, with no holes. A log that's trimmed of all its records keeps its numbering.
- A trim is a commit of one page, and every rule about commits covers it. The log then *begins* at the commit that holds its first record, or at the trim's own page if it has none. The blocks before that are freed, and the log goes round the chip through them.
- The block just before the one where the log begins is the *reserve*. No record reaches it, and a trim may use it only if it frees a block. A chip with one log block has no reserve, and frees nothing.
- On a chip of two log blocks, where a trim and its padding always fill one, a log with no records begins just after its trim. Other two-block logs with no promised size can need several trims of everything before they have room, and three in some cases.
- A trim that uses the reserve always starts at its first page, and erases what failed trims left there. Until then the report counts those pages as spoiled, even their padding.
- A block in which no page of this lap is intact, or has a copy, isn't in use. So outside the reserve, a commit that's torn in a block's first page normally spoils nothing: the block is erased again before it's written.
- Before such a block is used again, `open` erases any backup block that may hold a torn copy. If one can't be erased, since it holds a needed copy too, `open` pads to the end of its block and gives up the torn ones that follow, which count as spoiled.
- The reserve isn't given up, and nor is a block just after a trim. That's the reason for rule 3's exception.
- `open` erases each block beyond the log's end that holds only pages that look torn, except one that the next write would erase anyway.
- Without cuts, a log block is erased at most once a lap, however often the device restarts.
- A commit that decays with no good copy makes `open` fail with `:damaged`, and only `rescue` reads the rest. That takes a later commit's page to show it. So if the newest commit decays, or the newest several do, they're taken for interrupted ones: they're dropped, and their pages count as spoiled.
- Damage to trimmed pages, or to blocks that aren't in use, never makes `open` fail. Stray bits beyond the log's end in its last used block make it fail with `:damaged`, unless cuts explain the erased pages before them.
- If a written page reads as erased, `open` gives up the rest of its block, and the copies that awaited those pages are stranded. If the newest commit has no other protection, it also writes one page of padding in the next block and protects it, or in the last block before the reserve makes copies if they fit.
- Rule 1 has a stated limit, for a failed commit that `open` has returned. It takes all of these: the commit is in the last block before the reserve, whose end was given up; the backup area has no room to copy it; the page that read as erased comes to read whole; and the next `open`, which then pads, is cut and ruins the commit. A failed trim in the reserve can be lost the same way. So can a failed commit in any given-up block, if it only comes to read whole once the log has gone on to the next, and cuts then ruin every page there. If a block that a lost trim freed has been erased by then, `open` fails with `:damaged`, and `rescue` gives the records that the trim kept.
- A ruined page that reads as erased, with no copy or later page of its block to show that it was written, is taken to be free. That's a stated limit too.
- If a page decays while the log is open, and has no good copy, reading gives the records before it and then fails with `:damaged`. Padding that decays does no harm, except that `open` may fail with `:damaged` if it reads as erased in the last used block.
- A commit whose header claims pages of an earlier commit, or of padding, also makes `open` fail with `:damaged`.
- If `open` finds no whole commit, and no page that shows one to be lost, it erases the chip and gives an empty log with all its pages free, whatever else the chip holds. So a first commit that's torn or has decayed can't come back after that.
- Any other chip that an interrupted `format` left is refused as `:damaged`, or opens with some of the old records, which may be ones that were trimmed. If the log ends in the chip's last block, nothing in its first is intact, and one cut could have left the next page looking free, `open` gives up the rest of that last block.
- `vacate` pads as far as the last partner that a copy waits for, and then erases every backup block, even one that looks erased. It isn't a commit, so it takes no number and settles no failed commit. It works on a full log.
- `vacate` is refused if the log has stopped, else if records await a commit, else if a copy is stranded, else if an unsettled trim's rival may need a freed copy. A refusal changes nothing, and a fault stops the log.
- `vacate` fails with `:stranded` even if no record is kept. It fails with `:unsettled_trim` only while the chip can't rule out a rival, which may be so after a trim that succeeded, if the next commit is cut.
- After `vacate`, I can go on with the same log, or `open` it with any rubbish in the backup area. Later commits use the area as usual.
- A record may be empty, and has to be smaller than 4 GiB.
