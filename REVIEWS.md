# Reviews

## 2027-01-06, at 00694bb

One bug, which needs an unlucky overwrite from outside. None in transactions, `vacuum keep N` or
recovery.

### Bug: a log that's overwritten by another of the same shape gives wrong reads, and exit 0

```sh
printf 'begin a\nwrite a okafor Grade 9\ncommit a\n' | tmp/main tmp/club
printf 'begin a\nwrite a okafor Grade 2\ncommit a\n' | tmp/main tmp/other
{
  printf 'begin t\nread t okafor\n'
  sleep 1
  cp tmp/other/reports.log tmp/club/reports.log
  printf 'read t okafor\nwrite t silva New\ncommit t\n'
} | tmp/main tmp/club
```

- **Right answer:** `t` never reads `Grade 2`, and the run stops with exit 2 before it commits.
  README.md gives exit 2 for a store that's "changed by something else during this one", and rule 1 in
  NOTES.md says that a transaction sees the store as it stood when it began. The run does stop if the
  other text is `Grade 10`, or if `mv` takes the place of `cp`.
- **What it did:** `t read okafor: Grade 9`, then `t read okafor: Grade 2`, then `t committed`, and exit
  0. The commit went into the other store's log.
- It takes two logs of the same size and last commit. Two copies of a store that each got an edit of
  the same length show it too.

### For the owner to decide

README.md or NOTES.md names each of these gaps. I tried each, and it could hurt a user.

1. **If the log's first block goes back to an older state, opening destroys the later commits.** I put
   back the first 4,096 bytes from after commit 1, in a log with four commits. It opened at commit 1
   with exit 0, and cut off the other three, which were still whole. A script that only reads does
   that too. Should it refuse, or save what it cuts off?
2. **A deleted log opens as a new, empty store,** with exit 0 and no word that a store was made.
3. **A damaged store can't be salvaged.** One bad byte in a text that has since been replaced makes
   every report unreadable, as does a ruined first sector. Is going back to a backup enough?
4. **`cp -al` makes no backup.** A report that I deleted in the store was gone from the copy too.
5. **`vacuum keep N` can leave some of the last N commits out of reach** (the open question in
   NOTES.md). After a plain vacuum at commit 4 and three more commits, `vacuum keep 5` removed a
   version, and `begin o 3` was refused, though the ticket's words allow it. That seems the safe
   choice, but the vacuum's answer doesn't say that fewer than N commits are in reach.

### What I tried

- examples.jsonl and ticket.jsonl, and 258,000 random steps in 5,664 runs against a model of my own,
  with every kind of step, odd names, mistakes and reopening. Every answer and exit code matched.
- A kill and an I/O error at each file call of a run that vacuums, spares commits, restores, pins or
  unpins (276 cases). Each store reopened as before or as after, and as after if the step was answered.
  I didn't cut the power.
- A log with pins and spared commits, cut, flipped and zeroed from each byte. Each was refused and
  left alone, or opened with nothing lost.
- N with leading zeros, signs, other digits, and around 2^63 and 2^64. CR LF, a byte-order mark, control
  characters and bad UTF-8.
- A log that's replaced, cut or removed during a run, a second run, links, a store inside a store, the
  log as the script or the output, and closed or full standard streams.
- 200,000 reports, restores and open transactions, 20,000 pins on one chain, and a 200 MB text. Each
  took under 4 s, but for the scripts with tens of thousands of synced steps, at about 0.7 ms each.
