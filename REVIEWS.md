# Reviews

Both bugs below, and the four gaps of the review at 7bed4e4, were dealt with by the ticket at 18f05f8.

## 2027-01-06, at 7bed4e4

A second look, where the review below didn't go. One more bug, which also needs an overwrite from
outside. None in transactions, vacuum or recovery. The code hasn't changed, so the bug below is open too.

### Bug: a backup that's copied in during a commit is ruined, and the lost commits are acknowledged

```sh
printf 'begin a\nwrite a okafor Grade 9\ncommit a\n' | tmp/main tmp/club
cp tmp/club/reports.log tmp/backup
{ echo 'begin t'; seq -f 'write t r%.0f Quick feet' 1000000; echo 'commit t'; } > tmp/import
tmp/main tmp/club tmp/import > tmp/answers &
while cmp -s tmp/backup tmp/club/reports.log; do :; done  # until the commit starts to write
cp tmp/backup tmp/club/reports.log
wait $!; echo "exit $?"; tail -1 tmp/answers
printf 'begin b\nread b okafor\n' | tmp/main tmp/club
```

- **Right answer:** exit 2, and no `t committed`. README.md gives exit 2 for a store that's "changed by
  something else during this one", says that acknowledged commits stay, and lists as tested that a run
  stops if its log is "overwritten by an earlier backup of itself". With `mv` for the second `cp`, the
  run does exit 2 with no acknowledgment, and the store opens as the backup.
- **What it did:** `t committed` and exit 0, with no warning, 10 times in 10. The next run said
  `reports.log is damaged at byte 106`, so neither the commit nor the backup's report could be read.
- **Small commits show it too.** I copied the backup in at a random moment of a run of 4,999 one-report
  commits, 100 times. In 8, the run went on committing to the end of its script and exited 0, and the
  store was then refused as damaged. In 22 it exited 2, but had damaged the restored log, though
  NOTES.md says that it "leaves the files alone". In 70 it stopped cleanly.
- NOTES.md advises restoring between runs, but because the run would fail, not because it would
  acknowledge commits that are lost. Unlike the bug below, this needs no log of the same size.

### For the owner to decide

1. **A script that's cut short can vacuum away the undo history.** A last line with no line end is run.
   With five commits to one report, `vacuum keep 30` cut to `vacuum` removed four versions, and cut to
   `vacuum keep 3` removed two, each with exit 0. Should such a line be refused?
2. **Vacuum narrows the log's permissions if it may not keep the log's group,** though NOTES.md says that
   they stay. 640 became 600, and 664 became 644, with a warning and exit 0. That could lock other scouts
   out after a nightly vacuum. I saw it only by making `fchown` fail, and not as a second user.
3. **Restoring a backup discards a newer draft.** If the log is lost and a killed vacuum left a whole
   draft, opening refuses, and names the draft. Once I put an older backup there, a script that only
   reads deleted the draft without a word, and with it the only copy of the later commits.
4. **README.md doesn't say how to make a backup,** though that's the only cure for damage. Of 60 made by
   `tar` during a busy run, 5 were refused as damaged. `tar` warned of a change in all 60. All 60 made by
   `cp` opened, with whole commits.

The ticket at 268f06b had already settled gaps 1 to 3 of the review below, as the program behaves today.

### What I tried

- Power cuts, rebuilt from the built program's system calls, with unsynced writes lost, torn, zeroed or
  garbled, and unsynced renames undone: 72,000 in commits, pins and vacuums, and 43,000 more during
  recovery. Each store opened as before or as after the step, with the same commits in reach.
- 400 stores passed at random among this build and four older ones. Each commit was then shown as it
  was, or rightly refused. A build from before pins that refused a store left it alone.
- Eight callers racing to create, commit and vacuum (9,600 runs), stop and end signals, and a limit on
  the file's size at each of 520 bytes. No acknowledged commit was lost.
- Paths with `..`, links, line breaks and bad UTF-8. A log or a draft that's a folder or a pipe. Scripts
  from a terminal, a socket, a named pipe, and a non-blocking pipe a byte at a time. Vacuum as root kept
  the log's owner, ACL and attributes.
- 300,000 commits to one report, each read back, 2 million transactions, and 100,000 pins, each used by
  its number. Each took under 10 s, with the store on a disk in memory. A 2.2 GB text was saved,
  vacuumed and read in 28 s, with 10 GB of memory.

## 2027-01-06, at 00694bb

One bug, which needs an unlucky overwrite from outside. None in transactions, `vacuum keep N` or
recovery.

### Bug: a log that's overwritten by another of the same shape gives wrong reads, and exit 0

```sh
printf 'begin a\nwrite a okafor Grade 9\ncommit a\n' | tmp/main tmp/club
printf 'begin a\nwrite a okafor Grade 2\ncommit a\n' | tmp/main tmp/other
{
  printf 'begin t\nread t okafor\n'
  sleep 1
  cp tmp/other/reports.log tmp/club/reports.log
  printf 'read t okafor\nwrite t silva New\ncommit t\n'
} | tmp/main tmp/club
```

- **Right answer:** `t` never reads `Grade 2`, and the run stops with exit 2 before it commits.
  README.md gives exit 2 for a store that's "changed by something else during this one", and rule 1 in
  NOTES.md says that a transaction sees the store as it stood when it began. The run does stop if the
  other text is `Grade 10`, or if `mv` takes the place of `cp`.
- **What it did:** `t read okafor: Grade 9`, then `t read okafor: Grade 2`, then `t committed`, and exit
  0. The commit went into the other store's log.
- It takes two logs of the same size and last commit. Two copies of a store that each got an edit of
  the same length show it too.

### For the owner to decide

README.md or NOTES.md names each of these gaps. I tried each, and it could hurt a user.

1. **If the log's first block goes back to an older state, opening destroys the later commits.** I put
   back the first 4,096 bytes from after commit 1, in a log with four commits. It opened at commit 1
   with exit 0, and cut off the other three, which were still whole. A script that only reads does
   that too. Should it refuse, or save what it cuts off?
2. **A deleted log opens as a new, empty store,** with exit 0 and no word that a store was made.
3. **A damaged store can't be salvaged.** One bad byte in a text that has since been replaced makes
   every report unreadable, as does a ruined first sector. Is going back to a backup enough?
4. **`cp -al` makes no backup.** A report that I deleted in the store was gone from the copy too.
5. **`vacuum keep N` can leave some of the last N commits out of reach** (the open question in
   NOTES.md). After a plain vacuum at commit 4 and three more commits, `vacuum keep 5` removed a
   version, and `begin o 3` was refused, though the ticket's words allow it. That seems the safe
   choice, but the vacuum's answer doesn't say that fewer than N commits are in reach.

### What I tried

- examples.jsonl and ticket.jsonl, and 258,000 random steps in 5,664 runs against a model of my own,
  with every kind of step, odd names, mistakes and reopening. Every answer and exit code matched.
- A kill and an I/O error at each file call of a run that vacuums, spares commits, restores, pins or
  unpins (276 cases). Each store reopened as before or as after, and as after if the step was answered.
  I didn't cut the power.
- A log with pins and spared commits, cut, flipped and zeroed from each byte. Each was refused and
  left alone, or opened with nothing lost.
- N with leading zeros, signs, other digits, and around 2^63 and 2^64. CR LF, a byte-order mark, control
  characters and bad UTF-8.
- A log that's replaced, cut or removed during a run, a second run, links, a store inside a store, the
  log as the script or the output, and closed or full standard streams.
- 200,000 reports, restores and open transactions, 20,000 pins on one chain, and a 200 MB text. Each
  took under 4 s, but for the scripts with tens of thousands of synced steps, at about 0.7 ms each.
