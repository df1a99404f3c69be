# Notes

## Rules that must always hold
1. My transaction sees the store as it stood when I began, plus my own changes, and nothing else. If I
   began it at a point, it sees the store as it stood there, and can change nothing.
2. If two of us overlap and change the same report, by a write, a delete or a restore, the first to
   commit wins, and the other saves nothing. Nobody is refused for any other overlap, whatever they read.
3. Vacuum changes nothing that a transaction sees, however old it is, nor who wins a conflict. Nor does
   `vacuum keep N` change what I could read at any of the last N commits, in this run or a later one.
4. After a kill or a power cut at any moment, even during vacuum or recovery, the store reopens without
   my help, and has all that I was told was saved. A vacuum that was cut off has happened wholly or not
   at all, and that includes which commits are in reach.
5. Work that wasn't committed leaves no trace. A commit, a pin or an unpinning that fails or is cut off
   is there on reopening whole or not at all.
6. A damaged file is reported. It's never passed off as a report, or as an older state of the store.
7. An earlier commit is shown exactly as it was, or refused. A pinned one is shown until I unpin it,
   through any commits, vacuums, restarts and kills.
8. I'm never told that work is saved when an overwrite had already lost it, or shown another log's text
   as mine.
9. A script that's cut at any byte never runs a vacuum or an unpinning that the whole script wouldn't.

## Other rules

### Scripts
- Names are compared byte for byte. A transaction's name can be used again once it has ended.
- A report's text is one line of UTF-8, can't be empty, and loses the ASCII whitespace at its ends.
  Control characters in a text or a name are stored and printed as they are.
- A commit's number and the N of `vacuum keep N` are ASCII digits, and may have leading zeros. N may be
  of any size. A point that's any other word, such as `-1`, is a pin's name.

### Transactions
- A conflict is found at the commit, and ends the transaction.
- Every write or delete is a change, whatever the report held. So deleting a report that isn't there
  can win or lose a conflict.
- A transaction that's begun at a point is read-only even if that's the last commit. A `restore` in it
  is a mistake even if there's nothing to put back.
- A restore copies the old texts into the transaction, so unpinning or vacuuming can't disturb it. It
  leaves alone a report that doesn't differ, which then can't lose it a conflict.

### Vacuum
- Vacuum runs only when a script asks, and needs room for a copy of what it keeps.
- It keeps a deletion while that hides an older text that's kept, or while it's the report's newest
  version and a transaction that began before it is open and isn't read-only.
- `vacuum keep N` spares commit 0 only if N is more than the last commit's number. If one of the last N
  commits is already out of reach, what's left of its versions is still kept.
- An open transaction carries on when its commit goes out of reach. It doesn't keep that commit in
  reach, even for itself.
- Vacuum's new file has the permissions of the one that it replaces. If it can't have the same group,
  the vacuum still goes ahead when that narrows nothing, as with 644 or 600. The file belongs to whoever
  ran the vacuum, unless that's root.

### The store's files
- Opening a store writes to it, even for a script that only reads.
- Once something else has touched the log during a run, steps that use only the run's memory, such as
  `write`, `list` and a vacuum with nothing to remove, are still answered. A `read`, `compare` or
  `restore` fails even if it wouldn't need a text from the file.
- The folder may be reached through a link, but a reports.log that's a symbolic link is refused.
- Folders that share a log by a hard link are one store, open to one run at a time, until a vacuum
  gives one of them a new file. So `cp -al` doesn't make a backup.
- A folder with no log isn't made into a new store while it has a draft that's larger than an empty
  log, or that's whole and has had a commit.
- A draft is whole if it would open as a log. Beside a sound log, only its last commit's number counts,
  so one that differs just in its pins is cleared. If the system won't let a draft be read, and it's
  large enough to have an entry, opening fails and leaves it.
- A damaged store isn't opened, and a damaged pin is damage like any other. Only the mark or its copy
  is repaired, and only if the other is sound.

### Older builds
- In a store from before there were pins, the commits in reach start with the one that was last when a
  vacuum last removed something.
- A build from before there were pins refuses a store as damaged while its log records a pin or an
  unpinning.
- A log with a bad mark and no copy of it is refused, since it may have lost commits. Builds from before
  the mark had a copy leave such a log if a power cut tears the mark, and the old build repairs it.

### Limits
- If the file's first block goes back to an older state, so does the mark, and opening cuts off the
  later commits without a word.
- If a power cut ruins the whole sector that has the mark, the store is refused as damaged.
- A damaged store can't be salvaged. One bad byte, even in a version that nobody can see, means going
  back to a backup.
- Rule 6 doesn't cover a log that's deleted between runs and leaves no draft, or that's replaced by an
  older copy of itself. Those look just like a new store and a restored backup.
