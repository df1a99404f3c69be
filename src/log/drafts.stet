// A new log is written as a draft, which takes the log's name once it's whole. That's how a store
// is created, and how a vacuum replaces its log.
part of log

const draft_name = "reports.draft"

fn remove_draft(folder: io.Folder) { folder.remove(draft_name, durable: false) }

// Returns none unless there's a whole draft, which is one that would open as a log.
fn last_commit_of_draft(folder: io.Folder) -> CommitNumber? {
  draft = try folder.stat(draft_name)
  if draft.kind is not :file or draft.size <= first_entry { return none }

  file = folder.open(draft_name)
  contents = replay(file, committed_end(file)) catch LogError(_) { return none }
  contents.last_commit
}

// A crash in here can leave a draft, but none that's larger than an empty log or has had a commit.
// Any other was a vacuum's, so the store isn't new.
fn create_log(folder: io.Folder, buffer_size: Size) {
  empty_size = first_entry + encode(:seal(0)).size + mark_size
  is_from_vacuum = (folder.stat(draft_name) is some(draft) and draft.size > empty_size)
    or (last_commit_of_draft(folder) is some(commit) and commit > 0)

  if is_from_vacuum { fail LogError.only_a_draft }

  remove_draft(folder)
  _ = LogFile.draft(folder, buffer_size).finish(0, Pins())
  folder.rename(draft_name, log_name)
}

// Copies the pins and the versions in `kept` to a draft, gives that the log's name, and returns its
// tail.
fn Log.save_copy(self, edit kept: Index, horizon: CommitNumber) -> Tail {
  var draft = LogFile.draft(@folder, @file.buffer_size)

  // This comes before any entry, or a kill could leave a draft that others can't read or clear.
  lost_permissions = permissions_of(@file.handle) & ~permissions_of(draft.handle)
  if lost_permissions != 0 { fail LogError.would_narrow_permissions }

  if horizon < @last_commit { _ = draft.add(:seal(horizon)) }
  kept.relocate((name, version) => draft.add(:version(@read(name, version))))
  tail = draft.finish(@last_commit, @pins)
  @file.check_stamp_name_and_bytes(@folder)
  @folder.rename(draft_name, log_name)
  tail
}

fn permissions_of(file: io.File) -> Int { file_details.metadata_of(file).mode & 0o777 }
