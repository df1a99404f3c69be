// An open log or draft. Every write to one goes through here.
part of log

pub const default_buffer_size = 1 << 20

type LogFile {
  handle: io.File,
  stamp: Stamp,  // as this run last left the file
  tail: Tail,    // which ends where `unwritten` goes
  unwritten: List<u8> = [],
  // Frames are gathered until there are this many bytes, and then written together.
  buffer_size: Size,
}

fn LogFile.of(take handle: io.File, tail: Tail, buffer_size: Size) -> LogFile {
  stamp = Stamp.of(handle)
  LogFile { handle, stamp, tail, buffer_size }
}

fn LogFile.draft(folder: io.Folder, buffer_size: Size) -> LogFile {
  handle = folder.create_new(draft_name, replacing: log_name)
  var draft = LogFile.of(handle, empty_tail, buffer_size)
  draft.write_at(0, signature)
  draft
}

spec fn was_added(name: Str, text: Text?, version: Version) -> Bool {
  any LogFile.add(_, entry) returned place {
    place == version.place
      and entry is :version(record)
      and record.name == name
      and record.commit == version.commit
      and record.text == text
  }
}

// True if each change has a version, whose place is the one that its text was given.
spec fn has_added_each(changes: Map<Text, Text?>, versions: Map<Text, Version>) -> Bool {
  every name, text in changes {
    versions.get(name) is some(version)
      and version.is_deletion == (text is none)
      and was_added(name, text, version)
  }
}

fn LogFile.add_versions(
  edit self,
  changes: Map<Text, Text?>,
  commit: CommitNumber,
) -> Map<Text, Version> {
  claim if succeeds { has_added_each(changes, result) }
  claim if succeeds {
    every name, version in result { changes.has(name) and version.commit == commit }
  }

  var versions = Map<Text, Version>()
  for name, text in changes { versions[name] = @add_version(Record { name, commit, text }) }
  versions
}

fn LogFile.add_version(edit self, take record: Record) -> Version {
  record.version_at(@add(:version(record)))
}

fn LogFile.add(edit self, entry: Entry) -> Place {
  framed = encode(entry)
  place = Place { offset: @tail.end + @unwritten.size, size: framed.size }
  @unwritten.extend(framed)
  if @unwritten.size >= @buffer_size { @flush() }
  place
}

// `trailer` goes after the entries, where the next one will overwrite it.
fn LogFile.flush(edit self, trailer: [u8] = []) {
  var pending = replace(edit @unwritten, [])
  at = @tail.end
  @tail.extend(pending)
  pending.extend(trailer)
  @write_at(at, pending)
  pending.clear()
  @unwritten = pending
}

// Makes what has been added durable, and moves the mark past it.
fn LogFile.save(edit self) {
  end: Size = @tail.end + @unwritten.size
  @flush(trailer: mark_for(end))
  @set_mark(end)
}

spec fn are_writes_synced() -> Bool {
  after io.File.write_at(_, _, _) returned _ { io.File.sync returned _ }
}

// Makes the file durable, and then commits the bytes before `end`.
fn LogFile.set_mark(edit self, end: Size) {
  claim before io.File.write_at(_, _, _) { io.File.sync returned _ }
  claim if succeeds { io.File.write_at returned _ }
  claim if succeeds { are_writes_synced() }

  @handle.sync()
  @write_at(signature.size, mark_for(end))
  @handle.sync()
}

// Cuts off what follows `end`, and puts a copy of the mark there. It leaves a spare byte for the
// caller to cut off. If the sync fails, the copy still reads back, and without that byte the next
// recovery would trust it.
fn LogFile.restore_copy_of_mark(edit self, end: Size) {
  claim if succeeds { are_writes_synced() }

  @resize(end)  // A new block whose sync has failed can stay lost until it's cut off.
  @resize(end + mark_size + 1)
  @write_at(end, mark_for(end))
  @handle.sync()
}

// Makes a draft ready to take the log's place, and returns its tail.
fn LogFile.finish(take self, last_commit: CommitNumber, pins: Pins) -> Tail {
  _ = @add(:seal(last_commit))
  for name, commit in pins { _ = @add(:pin(name, commit)) }
  @save()
  (take @handle).close()
  @tail
}

// A write would hide another program's from the stamp, so that's checked just before each one.
fn LogFile.write_at(edit self, at: Size, contents: [u8]) {
  @check_stamp()
  @handle.write_at(at, contents)
  @stamp = Stamp.of(@handle)
}

fn LogFile.resize(edit self, size: Size) {
  @check_stamp()
  @handle.resize(size)
  @stamp = Stamp.of(@handle)
}

// The quick check, which reads none of the file. It fails if the size or the times have changed.
fn LogFile.check_stamp(self) {
  if Stamp.of(@handle) != @stamp { fail LogError.changed }
}

// The full check. It fails unless the file has the log's name, and its stamp, marks and tail are as
// this run left them. Otherwise a commit would be lost or ruin a backup that's been restored, and a
// rewrite would replace that backup.
fn LogFile.check_stamp_name_and_bytes(self, folder: io.Folder) {
  (end, mark) = (@tail.end, mark_for(@tail.end))
  is_in_place = @tail.is_in(@handle)
    and @handle.read_exact(signature.size, mark_size) == mark
    and @handle.read_exact(end, mark_size) == mark
    and folder.stat(log_name) is some(named)
    and named.is_same_file(@handle.stat())
    and named.size == end + mark_size

  if not is_in_place { fail LogError.changed }
  @check_stamp()
}

// Ends a step with the full check, which reads its work back in case that has been overwritten. The
// tail then shrinks to its usual size, so that the next check doesn't read all of that work again.
fn LogFile.check_and_reset_tail(edit self, folder: io.Folder) {
  // It's read first, so that the check vouches for it.
  next_tail = Tail.read(@handle, @tail.end)
  @check_stamp_name_and_bytes(folder)
  @tail = next_tail
}
