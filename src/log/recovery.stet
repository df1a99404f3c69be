// Opening a log: checking all that's committed, and clearing up what a crash has left.
part of log

spec fn may_change() -> Bool {
  io.Folder.exists(_, log_name) returned false or replay returned _
}

// Opens the log in a folder, and creates it if there's none. Returns it, and the index of its
// committed versions. If the log is damaged or lost, it's left as it is, and so is its draft, which
// may have the only good copy of a report. So are both if the draft has later commits.
pub fn Log.open(take folder: io.Folder, buffer_size: Size) -> (Log, Index) {
  claim if succeeds { result.1.is_within(result.0.last_commit) }

  // If there's a log, nothing is changed until all of it has been checked.
  claim before io.Folder.remove(_, _) { may_change() }
  claim before io.Folder.rename(_, _, _) { may_change() }
  claim before io.Folder.create_new(_, _) { may_change() }
  claim before io.Folder.open_to_write(_, _, create) { not create }
  claim before io.File.resize(_, _) { may_change() }
  claim before io.File.write_at(_, _, _) { may_change() }
  claim never uses files except [
    files.read,
    io.Folder.remove,
    io.Folder.rename,
    io.Folder.create_new,
    io.Folder.open_to_write,
    io.Folder.sync,
    io.File.resize,
    io.File.write_at,
    io.File.sync,
    io.File.close,
    io.File.lock,
  ]

  if not folder.exists(log_name) { create_log(folder, buffer_size) }

  folder.sync()  // The run that gave the log its name may have been killed before it synced that.
  handle = open_locked(folder)
  stamp = Stamp.of(handle)  // It's taken first, so that an overwrite during the reading is noticed.
  end = committed_end(handle)
  Contents { index, last_commit, horizon, pins } = replay(handle, end)
  tail = Tail.read(handle, end)

  // A vacuum copies only what's committed, so a later draft means that the log has been put back.
  if last_commit_of_draft(folder) is some(draft_commit) and draft_commit > last_commit {
    fail LogError.later_draft(draft_commit, last_commit)
  }

  var file = LogFile { handle, stamp, tail, buffer_size }
  file.check_stamp()
  remove_draft(folder)
  if not ends_with_mark(file.handle, end) { file.restore_copy_of_mark(end) }

  // The size and the mark that were read may not have reached the disk, so they're written again.
  file.resize(end + mark_size)
  file.set_mark(end)
  file.check_stamp_name_and_bytes(folder)
  (Log { folder, file, last_commit, horizon, pins }, index)
}

// The folder's lock isn't enough, since a hard link in another folder can lead to the same file.
fn open_locked(folder: io.Folder) -> io.File {
  file = folder.open_to_write(log_name, create: false)
  file.lock(wait: 0s) catch io.Error { reason: :busy, .. } { fail InUse {} }
  file
}

// Returns where the committed bytes end.
fn committed_end(file: io.File) -> Size {
  if file.read_exact(0, signature.size) != signature.bytes { fail LogError.not_a_log }
  mark = file.read_exact(signature.size, mark_size) else fail LogError.damaged(signature.size)
  size = file.size()

  // A crash can tear the mark only while it moves, and by then its copy has been synced.
  payload = frame.unwrap(mark) else {
    if not ends_with_mark(file, size - mark_size) { fail LogError.damaged(signature.size) }
    return size - mark_size
  }

  end = payload.le64(0) else panic("a mark's payload has eight bytes")
  if end > u64(size) { fail LogError.damaged(size) }
  Size(end)
}

data Contents { index: Index, last_commit: CommitNumber, horizon: CommitNumber, pins: Pins }

// Reads the entries up to `end`.
fn replay(file: io.File, end: Size) -> Contents {
  claim if succeeds { result.index.is_within(result.last_commit) }
  claim if succeeds { result.horizon <= result.last_commit }
  claim if succeeds {
    every _, commit in result.pins { commit <= result.last_commit }
  }

  var reader = file.reader(at: first_entry), offset: Size = first_entry
  var index = Index.new(), newest: CommitNumber = 0, is_sealed = false
  var first_seal: CommitNumber? = none, pins = Pins()
  while offset < end {
    damage = LogError.damaged(offset)
    _ = reader.fill(frame.header_size)
    size = frame.size_of(reader.buffered()) else fail damage
    if size > end - offset or reader.fill(size) < size { fail damage }

    match decode(reader.buffered()[..size]) else fail damage {
      :version(record) => {
        if not index.add(record.name, record.version_at(Place { offset, size })) { fail damage }
        (newest, is_sealed) = (max(newest, record.commit), false)
      }
      :seal(commit) => {
        if commit < newest { fail damage }
        (newest, is_sealed) = (commit, true)
        if first_seal is none { first_seal = commit }
      }
      :pin(name, commit) => {
        if commit > newest or pins.has(name) { fail damage }
        pins[name] = commit
      }
      :unpin(name) => if pins.swap_remove(name) is none { fail damage }
    }

    reader.skip(size)
    offset += size
  }

  if not is_sealed { fail LogError.damaged(end) }
  horizon = first_seal else panic("the log has a seal")
  Contents { index, last_commit: newest, horizon, pins }
}
