# Notes
README.md explains the terms, and lists the limits within which these rules hold.

## Rules that must always hold
1. No acknowledged record that I haven't trimmed is lost when a later write or erase is interrupted, outside a format. That covers those that recovery makes, and a ruined page that reads as erased.
2. I read back only what I appended, in order, and each commit is all there or not there at all, apart from what I trimmed.
3. Each commit picks the protection that costs fewer page writes, if there's room for it. **Exception:** a block's first copy stays out of backup blocks with stranded copies, where it couldn't be erased if it were torn, if its commit is a trim, or follows a trim or a spoiled page. If every backup block has one, the commit pads, though a backup page may be free.
4. A backup copy is released only after its partner page is completely written, or a trim has freed its block.
5. A record that was accepted can be committed, however full the log and the backup area are.
6. The report's numbers are what was really written to the chip.
7. A `commit` that succeeds settles for good which commits came before it. A commit or a trim that writes nothing settles nothing.
8. A log that `open` gives me never writes to a block that's only partly erased.
9. A rescue changes nothing, and gives only what I appended, in order and in whole commits, apart from what I trimmed.
10. No power cut outside a format brings back a record whose trim wrote its page and succeeded.
11. A record whose commit succeeded keeps its number, and no other takes it until a format.
12. With two or more log blocks, a full log can always be trimmed of everything and take records again, of up to the size that README.md promises, however many earlier tries were cut. With two blocks and no promised size, that can take three trims.
13. When `vacate` succeeds, the whole backup area is erased.
14. `vacate` never pads a page more than it has to.
15. Nothing that failed earlier drops, replaces or renumbers a commit that succeeded, whichever torn pages or copies come to read whole. **Exception:** if the newest commits decay with a whole block, a failed commit may outlive them where it can't be erased, and outrank later ones.
16. Decay of other pages never silently costs me an untrimmed, successful commit whose own pages are intact. **Exception:** if the commits that passed over a failed trim decay without trace, and the trim comes to read whole, it takes effect.

## Other rules
### Commits and copies
- The unused end of a commit's last page counts as records in the report, and not as padding.
- Erases don't count toward a protection's cost, and one commit never mixes padding with copies.
- A page with several partners keeps its copy until all of them are completely written.
- Backup blocks take turns to be erased, across restarts too, though a restart after `vacate` starts the turns afresh. Without cuts, a log block is erased at most once each time round the chip, however often the device restarts.
- `open` moves stranded copies into fewer backup blocks when there's room, and no block is kept spare for that. It leaves them for a later `open` if it has just released copies that a trim freed, and something torn follows the newest commit.
- A commit whose header claims pages of an earlier commit, or of padding, makes `open` fail with `:damaged`.

### Trims
- A failed trim stays dropped while a later page shows that the log went on without it, and none that the log came back to it. So if such a page heals, a failed trim that `open` returned is undone.
- A failed trim keeps its place against a later rival if the log has reused what that rival needs, and a later page, even one of padding, shows that the log went on without the rival.
- A trim that uses the reserve always starts at its first page, and erases what failed trims left there. Until then the report counts those pages as spoiled, even their padding.
- On a chip of two log blocks, where a trim and its padding always fill one, a log with no records begins just after its trim.

### Blocks after a cut
- A block isn't in use if no page that was written to it this time round is intact, or has a copy. `open` erases each such block beyond the log's end that looks torn, or leaves that to the next write if it starts the block. So outside the reserve, a commit that's torn in a block's first page normally spoils nothing.
- Before such a block is used again, `open` erases any backup block that may hold a torn copy. If one holds a needed copy too, `open` instead pads to the end of its block, and gives up the torn ones that follow. It never gives up the reserve, or a block just after a trim, which is the reason for rule 3's exception.
- When a page that reads as erased makes `open` give up the rest of a block, the copies that awaited those pages are stranded. If the newest commit has no other protection, `open` also writes one page of padding in the next block and protects it, or in the last block before the reserve makes copies if they fit.
- If the log ends in the chip's last block, nothing in its first is intact, and one cut could have left the next page looking free, `open` gives up the rest of that last block, since a `format` may have been interrupted.
