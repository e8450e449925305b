# Notes

## Open questions
- **Should padding win a tie?** A copy costs one page write, and where pages come strictly in twos, a page of padding protects one page at most. So on such a chip padding is never the cheaper, only equal. Here it wins ties, since that spares the backup area's room and wear. It can be strictly cheaper where three pages share their cells.
- **May a copy ever be released if its partner's write was interrupted?** That partner will never be completely written, and the copy may be the only one left. Here the rule is taken literally, so the copy is *stranded*: it's held until the chip is formatted.
- **Should old records be reclaimed?** SPEC.md only speaks of appending. Here a full log refuses records until it's formatted.

## Rules that must always hold
1. No acknowledged record is lost when a later write is interrupted, even one that recovery makes.
2. I read back only what I appended, in order, and each commit is all there or not there at all.
3. Each commit picks the protection that costs fewer page writes, if there's room for it.
4. A backup copy is released only after its partner page is completely written.
5. A record that was accepted can be committed, however full the log and the backup area are.
6. The report's numbers are what was really written to the chip.
