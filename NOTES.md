# Notes

## Rules that must always hold
1. My transaction sees the store as it stood when I began, plus my own changes, and nothing else. If I
   began it at a point, it sees the store as it stood there, and can change nothing.
2. If two of us overlap and change the same report, the first to commit wins, and the other saves
   nothing. Nobody is refused for any other overlap.
3. Vacuum changes nothing that a transaction or a pin sees, however old it is, nor who wins a conflict.
4. Once I'm told that my work is committed, it survives a kill at any moment, even during vacuum or
   recovery.
5. Work that wasn't committed leaves no trace, and no commit is ever saved in part.
6. A damaged file is reported. It's never passed off as a report, or as an older state of the store.
7. Until I unpin it, a pin shows exactly the reports as they stood at its commit, through any commits,
   vacuums, restarts and kills.
8. An earlier commit is shown exactly as it was, or refused. It's never shown with a version missing.
9. A restore obeys the same conflict rule as any write or delete.
10. `vacuum keep N` changes nothing that I could read at any of the last N commits, in this run or a
    later one.
11. If a vacuum is killed at any moment, the store reopens as it was before the step or as it would be
    after it, and that includes which commits are in reach.
12. I'm never told that work is saved when an overwrite had already lost it, or shown another log's text
    as mine.
13. A script that's cut at any byte never runs a vacuum or an unpinning that the whole script wouldn't.
14. After a kill or a power cut alone, the store reopens without my help.

## Other rules
- Reads never conflict, so two transactions that each read what the other writes may both commit.
- A conflict is found at the commit, and ends the transaction. It names the first contested report
  that the loser changed.
- Every write or delete is a change, whatever the report held. So deleting a report that isn't there
  can win or lose a conflict.
- Only commits that change something get a number, and vacuum never frees one for reuse.
- A transaction's name can be used again once it has ended. Names are compared byte for byte.
- A report's text is one line of UTF-8, can't be empty, and loses the ASCII whitespace at its ends.
  Control characters in a text or a name are stored and printed as they are.
- Vacuum keeps a deletion while it hides an older text that's kept, or while it's the report's newest
  version and a transaction that began before it is open and isn't read-only.
- `vacuum keep N` keeps just what `vacuum` would if a pin were also at each of the last N commits. It
  spares commit 0 only if N is more than the last commit's number. N is ASCII digits, however many, may
  have leading zeros, and is at least 1. Any of those commits that are already out of reach stay so,
  though what's left of their versions is kept.
- A vacuum that removes something puts every commit before the earliest that it spares out of reach, in
  later runs too, and in stores from before there were pins. Plain `vacuum` spares only the last. Such a
  commit can be used only while a pin is at it, and no later vacuum brings it back. An open transaction
  that sees it carries on, but doesn't keep it in reach, even for itself.
- A transaction that's begun at a point is read-only, even if that's the last commit. A `restore` in it
  is a mistake even if there's nothing to put back.
- A point that's all ASCII digits is a number, and may have leading zeros. Any other word, such as `-1`,
  is a pin's name.
- Pinning and unpinning take no commit number, conflict with nothing, and are on the disk before they're
  answered. One that's cut off or fails happens wholly or not at all.
- A restore copies the old texts into the transaction, so unpinning or vacuuming can't disturb it. It
  leaves alone a report that doesn't differ, which then can't lose it a conflict.
- Vacuum runs only when a script asks. It needs room for a copy of what it keeps, and rewrites
  nothing if there's nothing to remove.
- Vacuum's new file has the permissions of the one that it replaces. If it can't have the same group,
  the vacuum still goes ahead when that narrows nothing, as with 644 or 600. The file belongs to whoever
  ran the vacuum, unless that's root.
- A kill includes a power cut, so a commit waits for the disk.
- A commit that's cut off before its acknowledgment is there on reopening whole or not at all.
- A write that fails ends the run. If it was a commit's, that commit is there on reopening whole or
  not at all.
- A run stays with the store that it opened, even if the folder is renamed or a link to it is changed.
- Once something else has touched the log during a run, steps that use only the run's memory, such as
  `write`, `list` and a vacuum with nothing to remove, are still answered. Any `read`, `compare` or
  `restore` fails, even if it wouldn't need a text from the file.
- The folder may be reached through a link, but a reports.log that's a symbolic link is refused.
- Folders that share a log by a hard link are one store, open to one run at a time, until a vacuum
  gives one of them a new file. So `cp -al` doesn't make a backup.
- A folder with no log isn't made into a new store while it has a draft that's larger than an empty
  log, or that's whole and has had a commit.
- A draft is whole if it would open as a log. Beside a sound log, only its last commit's number counts,
  so one that differs just in its pins is cleared. If the system won't let a draft be read, and it's
  large enough to have an entry, opening fails and leaves it.
- Opening a store writes to it, even for a script that only reads.
- A build from before there were pins refuses a store as damaged while its log records a pin or an
  unpinning.
- A damaged store isn't opened or changed, and a damaged pin is damage like any other.
  Only a damaged mark is repaired, since a crash can tear it.
  The log has the mark at both ends, and either one is repaired only if the other is sound.
- A log with a bad mark and no copy of it is refused, since it may have lost commits. Builds from before
  the mark had a copy leave such a log if a power cut tears the mark, and the old build repairs it.

### Limits
- The store trusts a disk to keep what it has synced. If the file's first block goes back to an older
  state, so does the mark, and opening cuts off the later commits without a word.
- It trusts a disk to harm only the bytes being written. If a power cut ruins the whole sector that
  has the mark, the store is refused as damaged.
- A damaged store can't be salvaged. One bad byte, even in a version that nobody can see, means going
  back to a backup.
- Rule 6 doesn't cover a log that's deleted between runs and leaves no draft, or that's replaced by an
  older copy of itself. Those look just like a new store and a restored backup.
