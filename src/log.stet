// The file that holds every version and every pin. This is what the store can ask of an open log,
// and the parts in log/ say how it's laid out, opened, written, replaced and watched.
part log/drafts, log/file, log/format, log/recovery, log/watch

import bytes { Bytes }
import crc
import file_details
import io
import system { FileTime }
import ./chain { CommitNumber, Place, Version, are_alike }
import ./frame
import ./index { Index }

const log_name = "reports.log"

// Each pin's name, and the commit that it's at.
pub type Pins = Map<Text, CommitNumber>

pub type LogError =
  | not_a_log
  | only_a_draft
  | later_draft(draft_commit: CommitNumber, log_commit: CommitNumber)
  | damaged(offset: Size)
  | changed
  | would_narrow_permissions
  | needs_reopening

pub LogError is Shown {
  fn text(self) -> LogLine {
    match self {
      :not_a_log => "reports.log isn't a store of reports"
      :only_a_draft => "reports.log is missing, and reports.draft may have some of its reports"
      :later_draft(draft_commit, log_commit) =>
        "reports.draft is at commit {draft_commit}, but reports.log is only at commit {log_commit}"
      :damaged(offset) => "reports.log is damaged at byte {offset}"
      :changed => "reports.log was moved, replaced or changed while the store was open"
      :would_narrow_permissions =>
        "vacuum would narrow reports.log's permissions, since it can't keep its group, mode or ACL"
      :needs_reopening => "the store has to be reopened, since a write to it failed"
    }
  }
}

pub data InUse {}

pub InUse is Shown {
  fn text(self) -> LogLine { "the store is in use by another run" }
}

pub program_only type Log {
  // It's kept open, since its path may come to lead to another store. It follows no links.
  folder: io.Folder,
  file: LogFile,
  pub readonly last_commit: CommitNumber,
  // A vacuum may have removed versions that were seen before this commit, but none from here on.
  pub readonly horizon: CommitNumber,
  pub readonly pins: Pins,
  // An update is a commit, a pin, an unpinning or a rewrite. One that fails is never finished.
  has_unfinished_update: Bool = false,
}
  claim @horizon <= @last_commit
  claim every _, commit in @pins { commit <= @last_commit }

// Reads a version from the file, and checks it again, since the disk may have decayed meanwhile.
// A sound frame in the wrong place, or with another log's text, is damage too.
pub fn Log.read(self, name: Str, version: Version) -> Record {
  claim if succeeds {
    result.name == name
      and result.commit == version.commit
      and (result.text is none) == version.is_deletion
  }

  damage = LogError.damaged(version.place.offset)
  framed = @file.handle.read_exact(version.place.offset, version.place.size) else fail damage
  some(:version(record)) = decode(framed) else fail damage
  if record.name != name or record.version_at(version.place) != version { fail damage }
  record
}

// Fails if anything else has touched the log. A step calls this once, before all of its reads. An
// update that failed may have touched it too, so from then on only the reads are checked.
pub fn Log.check_stamp(self) {
  if not @has_unfinished_update { @file.check_stamp() }
}

// Once an update has failed, every later one is refused before it writes.
spec fn stops_at_failure(now: Log, was: Log, is_failure: Bool) -> Bool {
  now.has_unfinished_update == is_failure
    and (not was.has_unfinished_update or (is_failure and not io.File.write_at called))
}

// An update may fail at any point, and then only recovery can tell what the file holds. So it's
// marked as unfinished before it does anything, and the caller clears that once all has gone well.
fn Log.begin_update(edit self) {
  if @has_unfinished_update { fail LogError.needs_reopening }
  @has_unfinished_update = true
  @file.check_stamp_name_and_bytes(@folder)
}

// Saves the changes as the next commit, and returns each one's version once they're all durable.
// After a failure, the next `open` finds all of them or none.
pub fn Log.commit(edit self, changes: Map<Text, Text?>) -> Map<Text, Version> {
  claim @last_commit == old @last_commit + if succeeds { 1 } else { 0 }
  claim @horizon == old @horizon and identical(@pins, old @pins)
  claim stops_at_failure(self, old self, fails)
  claim if succeeds { has_added_each(changes, result) }
  claim if succeeds {
    every name, version in result { changes.has(name) and version.commit == @last_commit }
  }

  // However large the commit is, it's a single append, which ends with a seal.
  claim never uses files except [Log.append]
  claim before Log.append(_, last_entry) { last_entry is :seal(_) and not Log.append called }
  claim if succeeds { Log.append returned _ }

  versions = @append(:seal(@last_commit + 1), changes)
  @last_commit += 1
  versions
}

// Saves a new pin durably. After a failure, the next `open` may or may not find it.
pub fn Log.pin(edit self, name: Str, commit: CommitNumber) {
  require not @pins.has(name) and commit <= @last_commit

  claim if succeeds { Log.append(_, :pin(name, commit)) returned _ }

  _ = @append(:pin(name, commit))
  @pins[name] = commit
}

// Drops a pin durably. After a failure, the next `open` may or may not find it.
pub fn Log.unpin(edit self, name: Str) {
  require @pins.has(name)

  claim if succeeds { Log.append(_, :unpin(name)) returned _ }

  _ = @append(:unpin(name))
  @pins.swap_remove(name)
}

spec fn is_checked_after_writes() -> Bool {
  after io.File.write_at(_, _, _) returned _ { LogFile.check_stamp_name_and_bytes returned _ }
}

// Durably adds a version of the next commit for each change, and then `last_entry`. Returns those
// versions.
fn Log.append(
  edit self,
  last_entry: Entry,
  changes: Map<Text, Text?> = Map(),
) -> Map<Text, Version> {
  claim if succeeds { has_added_each(changes, result) }
  claim if succeeds {
    every name, version in result { changes.has(name) and version.commit == @last_commit + 1 }
  }

  // The mark moves once, after the last entry was added, and every write is synced before it
  // returns.
  claim LogFile.set_mark.calls.size <= 1
  claim before LogFile.set_mark(_, _) {
    last LogFile.add(_, added) returned _ and added == last_entry
  }

  claim if succeeds { LogFile.set_mark returned _ and are_writes_synced() }

  // The log is checked before the first write, and after the last.
  claim before io.File.write_at(_, _, _) { LogFile.check_stamp_name_and_bytes returned _ }
  claim if succeeds { is_checked_after_writes() }
  claim stops_at_failure(self, old self, fails)

  @begin_update()
  versions = @file.add_versions(changes, @last_commit + 1)
  _ = @file.add(last_entry)
  @file.save()
  @file.check_and_reset_tail(@folder)
  @has_unfinished_update = false
  versions
}

// Replaces the log with one that has only the pins and the versions in `kept`, and returns those
// versions in their new places. A crash leaves the old log or the new one. After a failure, the old
// places can still be read. `kept` has to have all that's seen from `horizon` on.
pub fn Log.rewrite(edit self, take kept: Index, horizon: CommitNumber) -> Index {
  require @horizon <= horizon <= @last_commit

  claim @last_commit == old @last_commit and identical(@pins, old @pins)
  claim @horizon == if succeeds { horizon } else { old @horizon }

  // Copying takes a while, so the log is checked after that.
  claim before io.Folder.rename(_, _, _) { is_checked_after_writes() }

  // The copy is on the disk before it takes the log's name, and so is the name before this returns.
  claim before io.Folder.rename(_, _, _, durable) { durable and are_writes_synced() }

  claim if succeeds { io.Folder.rename(_, draft_name, log_name) returned _ }
  claim if succeeds {
    after io.Folder.rename(_, _, _) returned _ { LogFile.check_stamp_name_and_bytes returned _ }
  }

  claim stops_at_failure(self, old self, fails)
  claim if succeeds {
    every name: Text { are_alike(result.history(name), (old kept).history(name)) }
  }

  @begin_update()

  tail = @save_copy(edit kept, horizon) catch e {
    // The draft may be what filled the disk. If it can't be removed now, the next `open` does that.
    remove_draft(@folder) catch _ {}
    fail e
  }

  var file = LogFile.of(open_locked(@folder), tail, @file.buffer_size)
  file.check_and_reset_tail(@folder)

  @file = file
  @horizon = horizon
  @has_unfinished_update = false
  kept
}
