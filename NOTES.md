# Notes

## Open questions
- **Is deleting a report that isn't there a change?** Here every write or delete is one, whatever
  the report held, so it can win or lose a conflict. The other reading would let two overlapping
  transactions both commit when one creates a report and the other deletes it.
- **Is a commit that was cut off before its acknowledgment saved?** No store can tell whether its
  answer got out, so such a commit is there on reopening either whole or not at all.
- **Does "killed" include a power cut?** It's taken to, so a commit waits for the disk.
- **Should a log with a bad mark and no copy of it open?** It doesn't, since it may have lost commits
  (rule 6). Builds from before the mark had a copy leave just such a log if a power cut tears the
  mark. Open it once with the old build, which repairs it. Their other logs open as they are.
- **Does rule 6 cover a log that's deleted, or replaced by an older copy of itself?** It's taken not
  to, since nothing in the folder could tell that from a new store or a restored backup.

## Rules that must always hold
1. My transaction sees the store as it stood when I began, plus my own changes, and nothing else.
2. If two of us overlap and change the same report, the first to commit wins, and the other saves
   nothing. Nobody is refused for any other overlap.
3. Vacuum changes nothing that anyone can see, however old their transaction is, nor who wins a
   conflict.
4. Once I'm told that my work is committed, it survives a kill at any moment, even during vacuum or
   recovery.
5. Work that wasn't committed leaves no trace, and no commit is ever saved in part.
6. A damaged file is reported. It's never passed off as a report, or as an older state of the store.

## Other rules
- Reads never conflict, so two transactions that each read what the other writes may both commit.
- A conflict is found at the commit, and ends the transaction. It names the first contested report
  that the loser changed.
- Only commits that change something get a number, and vacuum never frees one for reuse.
- A transaction's name can be used again once it has ended. Names are compared byte for byte.
- A report's text is one line of UTF-8, can't be empty, and loses the whitespace at its ends.
- Vacuum keeps a deletion while it hides an older text that's kept, or while it's the report's newest
  version and a transaction that began before it is open.
- Vacuum runs only when a script asks. It needs room for a copy of what it keeps, and rewrites
  nothing if there's nothing to remove.
- Vacuum's new file has the permissions of the one that it replaces.
- A write that fails ends the run. If it was a commit's, that commit is there on reopening whole or
  not at all.
- Opening a store writes to it, even for a script that only reads.
- A damaged store isn't opened or changed. Only a damaged mark is repaired, since a crash can tear it.
  The log has the mark at both ends, and either one is repaired only if the other is sound.
