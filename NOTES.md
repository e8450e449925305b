# Notes

## Open questions
- **May `open` give up the log's last block rather than pad in it?** Rule 1 has one exception, for a failed commit that `open` has returned. It takes all of these: the commit is in the last block, whose end was given up; the backup area has no room to copy it; the page that read as erased comes to read whole; and the next `open`, which then pads, is cut and ruins the commit. Never padding there would cure it, but would cost the block's end after ordinary cuts too. A `commit` that succeeded is never at risk.
- **Can a real chip ruin the newest page so that nothing shows it was written?** That takes a page with no copy, whose partner is the very next, and a cut that leaves both reading as erased. No acknowledged record is in it, but `open` can't tell it from a free page, and the log writes it again. README.md assumes that this doesn't happen. Ruling it out would cost pages at ordinary restarts.

## Rules that must always hold
1. No acknowledged record is lost when a later write is interrupted, even one that recovery makes, and even if a ruined page reads as erased.
2. I read back only what I appended, in order, and each commit is all there or not there at all.
3. Each commit picks the protection that costs fewer page writes, if there's room for it.
4. A backup copy is released only after its partner page is completely written.
5. A record that was accepted can be committed, however full the log and the backup area are.
6. The report's numbers are what was really written to the chip.
7. A `commit` that succeeds settles for good which commits came before it.
8. A log that `open` gives me never writes to a block that's only partly erased.
9. A rescue changes nothing, and gives only what I appended, in order and in whole commits.

## Other rules
- A commit that failed may still be recovered, whole, by any `open` until a later `commit` succeeds. Once `open` has returned it, it counts as acknowledged, except that a later failed commit that comes to read whole takes its place. An unfinished commit settles nothing.
- Each commit starts on a new page. The unused end of its last page counts as records in the report, and not as padding.
- Padding wins a tie. Erases don't count toward a protection's cost, and one commit never mixes padding with copies.
- A page with several partners keeps its copy until all of them are completely written.
- Backup blocks take turns to be erased, across restarts too, so that they wear evenly.
- A copy whose partner's write was interrupted is *stranded*, and is held as long as its record is.
- `open` moves stranded copies into fewer backup blocks when there's room. No block is kept spare for that, so if they tie up every block, commits pad from then on.
- A full log refuses records until it's formatted. Nothing is reclaimed.
- A commit that decays with no good copy makes `open` fail with `:damaged`, and only `rescue` reads the rest. That takes a later commit's page to show it. So if the newest commit decays, or the newest several do, they're taken for interrupted ones: they're dropped, and their pages count as spoiled.
- Stray bits far beyond the end of a log with records make `open` fail with `:damaged`. They're far if no cut explains the erased pages before them, so those at the very start of the next block pass for a torn page.
- If a written page reads as erased, `open` gives up the rest of its block, and the copies that awaited those pages are stranded. If the newest commit has no other protection, it also writes one page of padding in the next block, or in the last block makes copies if they fit.
- If a page decays while the log is open, and has no good copy, reading gives the records before it and then fails with `:damaged`. Padding that decays does no harm.
- A commit whose header claims pages of an earlier commit, or of padding, also makes `open` fail with `:damaged`.
- If `open` finds no whole commit, and no page that shows one to be lost, it erases the chip and gives an empty log with all its pages free, whatever else the chip holds. So a first commit that's torn or has decayed can't come back after that.
- Any other chip that an interrupted `format` left is refused as `:damaged`, or opens with some of the old records. `open` protects again any of those whose copies are gone.
- A record may be empty, and has to be smaller than 4 GiB. A page has 32 to 65,536 bytes, of which 20 are its header.
