// The file that holds every version and every pin:
//
//   signature | mark | version … seal | pin | version … seal | unpin | … | copy of the mark
//
// All but the signature are frames. A commit adds its versions and a seal, and syncs them. Only
// then does it move the mark, which says where the committed bytes end. So whatever is past the
// mark was never acknowledged and can be cut off, while a bad frame before it is damage and not a
// crash. A pin or an unpinning is added in the same way, but it's one frame and has no seal.
//
// A crash can tear the mark as it moves, so a commit writes the new mark after its seal as well.
// The next commit overwrites that copy. So a log that has lost its last commits doesn't end with
// one, and can't be mistaken for an older log whose mark was torn.
//
// The first seal is the horizon, even in a log from before anything asked for that. A new log's is
// 0. A vacuum's copy has a seal after its versions, for what was then the last commit. If its
// horizon is earlier, it begins with a seal for that.
import bytes { Bytes }
import crc
import file_details
import io
import system { FileTime }
import ./chain { CommitNumber, Place, Version, are_alike }
import ./frame
import ./index { Index }

const signature = "scout reports 1\n"
const mark_size = frame.header_size + 8
const first_entry = signature.size + mark_size

pub const default_buffer_size = 1 << 20

// A version as it's saved. A deletion has no text.
pub data Record { name: Text, commit: CommitNumber, text: Text? }

// Each pin's name, and the commit that it's at.
pub type Pins = Map<Text, CommitNumber>

type Entry =
  | version(Record)
  | seal(CommitNumber)  // ends a whole commit, and has its number
  | pin(name: Text, commit: CommitNumber)
  | unpin(name: Text)

Entry is Bytes { is_saved = true }

pub type LogError =
  | not_a_log
  | only_a_draft
  | later_draft(draft_commit: CommitNumber, log_commit: CommitNumber)
  | damaged(offset: Size)
  | changed
  | would_narrow_permissions
  | needs_reopening

pub LogError is Shown {
  fn text(self) -> LogLine {
    match self {
      :not_a_log => "reports.log isn't a store of reports"
      :only_a_draft => "reports.log is missing, and reports.draft may have some of its reports"
      :later_draft(draft_commit, log_commit) =>
        "reports.draft is at commit {draft_commit}, but reports.log is only at commit {log_commit}"
      :damaged(offset) => "reports.log is damaged at byte {offset}"
      :changed => "reports.log was moved, replaced or changed while the store was open"
      :would_narrow_permissions =>
        "vacuum would narrow reports.log's permissions, since it can't keep its group, mode or ACL"
      :needs_reopening => "the store has to be reopened, since a write to it failed"
    }
  }
}

pub data InUse {}

pub InUse is Shown {
  fn text(self) -> LogLine { "the store is in use by another run" }
}

pub program_only type Log {
  // It's kept open, since its path may come to lead to another store. It follows no links.
  folder: io.Folder,
  writer: Writer,
  pub readonly last_commit: CommitNumber,
  // A vacuum may have removed versions that were seen before this commit, but none from here on.
  pub readonly horizon: CommitNumber,
  pub readonly pins: Pins,
  // After a failed write, only recovery can tell what the file holds.
  has_failed: Bool = false,
}
  claim @horizon <= @last_commit
  claim every _, commit in @pins { commit <= @last_commit }

// Adds entries to the log's file, or to a draft.
type Writer {
  file: io.File,
  stamp: Stamp,  // as this run last left the file
  // Frames are gathered until there are this many bytes, and then written together.
  buffer_size: Size,
  written_size: Size = first_entry,  // where `unwritten` goes in the file
  unwritten: List<u8> = [],
  tail: Tail = Tail { start: first_entry, checksum: 0 },
}

// Any write to a file moves its stamp on, as finely as the disk's clock allows. `cp -p` can put
// `modified` back, but not `changed`.
data Stamp { size: Int, modified: FileTime, changed: FileTime }

// What the file should have from `start` up to `written_size`. That's all that the current step has
// written, and the last `tail_size` bytes before it, which a copy over the file would lose too.
data Tail { start: Size, checksum: u32 }

const tail_size = 4096

const log_name = "reports.log"

// A new log is written here, and takes the log's name once it's whole.
const draft_name = "reports.draft"

fn remove_draft(folder: io.Folder) { folder.remove(draft_name, durable: false) }

spec fn may_change() -> Bool {
  io.Folder.exists(_, log_name) returned false or replay returned _
}

// Opens the log in a folder, and creates it if there's none. Returns it, and the index of its
// committed versions. If the log is damaged or lost, it's left as it is, and so is its draft, which
// may have the only good copy of a report. So are both if the draft has later commits.
pub fn Log.open(take folder: io.Folder, buffer_size: Size) -> (Log, Index) {
  claim if succeeds { result.1.is_within(result.0.last_commit) }

  // If there's a log, nothing is changed until all of it has been checked.
  claim before io.Folder.remove(_, _) { may_change() }
  claim before io.Folder.rename(_, _, _) { may_change() }
  claim before io.Folder.create_new(_, _) { may_change() }
  claim before io.Folder.open_to_write(_, _, create) { not create }
  claim before io.File.resize(_, _) { may_change() }
  claim before io.File.write_at(_, _, _) { may_change() }
  claim never uses files except [
    files.read,
    io.Folder.remove,
    io.Folder.rename,
    io.Folder.create_new,
    io.Folder.open_to_write,
    io.Folder.sync,
    io.File.resize,
    io.File.write_at,
    io.File.sync,
    io.File.close,
    io.File.lock,
  ]

  if not folder.exists(log_name) { create_log(folder, buffer_size) }

  folder.sync()  // The run that gave the log its name may have been killed before it synced that.
  var writer = Writer.of(open_locked(folder), buffer_size)
  end = committed_end(writer.file)
  Contents { index, last_commit, horizon, pins } = replay(writer.file, end)
  (writer.written_size, writer.tail) = (end, read_tail(writer.file, end))

  // A vacuum copies only what's committed, so a later draft means that the log has been put back.
  if last_commit_of_draft(folder) is some(draft_commit) and draft_commit > last_commit {
    fail LogError.later_draft(draft_commit, last_commit)
  }

  writer.check_untouched()
  remove_draft(folder)
  if not ends_with_mark(writer.file, end) { writer.restore_copy_of_mark(end) }

  // The size and the mark that were read may not have reached the disk, so they're written again.
  writer.resize(end + mark_size)
  writer.set_mark(end)
  writer.check_in_place(folder)
  (Log { folder, writer, last_commit, horizon, pins }, index)
}

// Returns none unless there's a whole draft, which is one that would open as a log.
fn last_commit_of_draft(folder: io.Folder) -> CommitNumber? {
  draft = try folder.stat(draft_name)
  if draft.kind is not :file or draft.size <= first_entry { return none }

  file = folder.open(draft_name)
  contents = replay(file, committed_end(file)) catch LogError(_) { return none }
  contents.last_commit
}

// A crash in here can leave a draft, but none that's larger than an empty log or has had a commit.
// Any other was a vacuum's, so the store isn't new.
fn create_log(folder: io.Folder, buffer_size: Size) {
  empty_size = first_entry + encode(:seal(0)).size + mark_size
  is_from_vacuum = (folder.stat(draft_name) is some(draft) and draft.size > empty_size)
    or (last_commit_of_draft(folder) is some(commit) and commit > 0)

  if is_from_vacuum { fail LogError.only_a_draft }

  remove_draft(folder)
  _ = Writer.draft(folder, buffer_size).finish(0, Pins())
  folder.rename(draft_name, log_name)
}

// The folder's lock isn't enough, since a hard link in another folder can lead to the same file.
fn open_locked(folder: io.Folder) -> io.File {
  file = folder.open_to_write(log_name, create: false)
  file.lock(wait: 0s) catch io.Error { reason: :busy, .. } { fail InUse {} }
  file
}

fn Writer.of(take file: io.File, buffer_size: Size) -> Writer {
  stamp = Stamp.of(file)
  Writer { file, stamp, buffer_size }
}

fn Writer.draft(folder: io.Folder, buffer_size: Size) -> Writer {
  var draft = Writer.of(folder.create_new(draft_name, replacing: log_name), buffer_size)
  draft.write_at(0, signature)
  draft
}

// Makes a draft ready to take the log's place. Returns where its committed bytes end, and its tail.
fn Writer.finish(take self, last_commit: CommitNumber, pins: Pins) -> (Size, Tail) {
  _ = @add(:seal(last_commit))
  for name, commit in pins { _ = @add(:pin(name, commit)) }
  @save()
  (take @file).close()
  (@written_size, @tail)
}

// Returns where the committed bytes end.
fn committed_end(file: io.File) -> Size {
  if file.read_exact(0, signature.size) != signature.bytes { fail LogError.not_a_log }
  mark = file.read_exact(signature.size, mark_size) else fail LogError.damaged(signature.size)
  size = file.size()

  // A crash can tear the mark only while it moves, and by then its copy has been synced.
  payload = frame.unwrap(mark) else {
    if not ends_with_mark(file, size - mark_size) { fail LogError.damaged(signature.size) }
    return size - mark_size
  }

  end = payload.le64(0) else panic("a mark's payload has eight bytes")
  if end > u64(size) { fail LogError.damaged(size) }
  Size(end)
}

fn mark_for(end: Size) -> List<u8> { frame.wrap(u64(end).le_bytes()) }

// Returns true if all that follows `end` is a copy of the mark for it.
fn ends_with_mark(file: io.File, end: Size) -> Bool {
  file.size() == end + mark_size and file.read_exact(end, mark_size) == mark_for(end)
}

// Cuts off what follows `end`, and puts a copy of the mark there. It leaves a spare byte for the
// caller to cut off. If the sync fails, the copy still reads back, and without that byte the next
// recovery would trust it.
fn Writer.restore_copy_of_mark(edit self, end: Size) {
  claim if succeeds {
    after io.File.write_at(_, _, _) returned _ { io.File.sync returned _ }
  }

  @resize(end)  // A new block whose sync has failed can stay lost until it's cut off.
  @resize(end + mark_size + 1)
  @write_at(end, mark_for(end))
  @file.sync()
}

// Makes the file durable, and then commits the bytes before `end`.
fn Writer.set_mark(edit self, end: Size) {
  claim before io.File.write_at(_, _, _) { io.File.sync returned _ }
  claim if succeeds { io.File.write_at returned _ }
  claim if succeeds {
    after io.File.write_at(_, _, _) returned _ { io.File.sync returned _ }
  }

  @file.sync()
  @write_at(signature.size, mark_for(end))
  @file.sync()
}

data Contents { index: Index, last_commit: CommitNumber, horizon: CommitNumber, pins: Pins }

// Reads the entries up to `end`.
fn replay(file: io.File, end: Size) -> Contents {
  claim if succeeds { result.index.is_within(result.last_commit) }
  claim if succeeds { result.horizon <= result.last_commit }
  claim if succeeds {
    every _, commit in result.pins { commit <= result.last_commit }
  }

  var reader = file.reader(at: first_entry), offset: Size = first_entry
  var index = Index.new(), newest: CommitNumber = 0, is_sealed = false
  var first_seal: CommitNumber? = none, pins = Pins()
  while offset < end {
    damage = LogError.damaged(offset)
    _ = reader.fill(frame.header_size)
    size = frame.size_of(reader.buffered()) else fail damage
    if size > end - offset or reader.fill(size) < size { fail damage }

    match decode(reader.buffered()[..size]) else fail damage {
      :version(record) => {
        if not index.add(record.name, record.version_at(Place { offset, size })) { fail damage }
        (newest, is_sealed) = (max(newest, record.commit), false)
      }
      :seal(commit) => {
        if commit < newest { fail damage }
        (newest, is_sealed) = (commit, true)
        if first_seal is none { first_seal = commit }
      }
      :pin(name, commit) => {
        if commit > newest or pins.has(name) { fail damage }
        pins[name] = commit
      }
      :unpin(name) => if pins.swap_remove(name) is none { fail damage }
    }

    reader.skip(size)
    offset += size
  }

  if not is_sealed { fail LogError.damaged(end) }
  horizon = first_seal else panic("the log has a seal")
  Contents { index, last_commit: newest, horizon, pins }
}

fn encode(entry: Entry) -> List<u8> { frame.wrap(bytes.encode(entry)) }

fn decode(framed: [u8]) -> Entry? { bytes.try_decode<Entry>(try frame.unwrap(framed)) }

fn Record.version_at(self, place: Place) -> Version {
  text_checksum = if @text is some(text) { crc.crc32c(0, text) } else { 0 }
  Version { commit: @commit, is_deletion: @text is none, text_checksum, place }
}

// Reads a version from the file, and checks it again, since the disk may have decayed meanwhile.
// A sound frame in the wrong place, or with another log's text, is damage too.
pub fn Log.read(self, name: Str, version: Version) -> Record {
  claim if succeeds {
    result.name == name
      and result.commit == version.commit
      and (result.text is none) == version.is_deletion
  }

  damage = LogError.damaged(version.place.offset)
  framed = @writer.file.read_exact(version.place.offset, version.place.size) else fail damage
  some(:version(record)) = decode(framed) else fail damage
  if record.name != name or record.version_at(version.place) != version { fail damage }
  record
}

// Fails if anything else has touched the log. A step calls this once, before all of its reads. A
// change that failed may have touched it too, so from then on only the reads are checked.
pub fn Log.check_untouched(self) {
  if not @has_failed { @writer.check_untouched() }
}

fn Stamp.of(file: io.File) -> Stamp {
  details = file_details.metadata_of(file)
  Stamp { size: details.size, modified: details.modified, changed: details.changed }
}

fn Writer.check_untouched(self) {
  if Stamp.of(@file) != @stamp { fail LogError.changed }
}

// Fails unless the file has the log's name, and its stamp, marks and tail are as this run left
// them. Otherwise a commit would be lost or ruin a backup that's been restored, and a rewrite would
// replace that backup.
fn Writer.check_in_place(self, folder: io.Folder) {
  (end, mark) = (@written_size, mark_for(@written_size))
  is_in_place = checksum_between(@file, @tail.start, end) == @tail.checksum
    and @file.read_exact(signature.size, mark_size) == mark
    and @file.read_exact(end, mark_size) == mark
    and folder.stat(log_name) is some(named)
    and named.is_same_file(@file.stat())
    and named.size == end + mark_size

  if not is_in_place { fail LogError.changed }
  @check_untouched()
}

// Ends a step by reading its work back, since a program that ignores the lock, as `cp` does, may
// have overwritten that meanwhile.
fn Writer.confirm(edit self, folder: io.Folder) {
  next_tail = read_tail(@file, @written_size)  // It's read first, so that the check vouches for it.
  @check_in_place(folder)
  @tail = next_tail
}

fn read_tail(file: io.File, end: Size) -> Tail {
  start = max(end - tail_size, first_entry)
  Tail { start, checksum: checksum_between(file, start, end) }
}

fn checksum_between(file: io.File, start: Size, end: Size) -> u32 {
  var checksum: u32 = 0
  for at in start..end by default_buffer_size {
    piece = file.read_exact(at, min(end - at, default_buffer_size)) else fail LogError.changed
    checksum = crc.crc32c(checksum, piece)
  }

  checksum
}

// Once a change to the log has failed, every later one is refused before it writes.
spec fn stops_at_failure(now: Log, was: Log, is_failure: Bool) -> Bool {
  now.has_failed == is_failure
    and (not was.has_failed or (is_failure and not io.File.write_at called))
}

spec fn is_read_back() -> Bool {
  after io.File.write_at(_, _, _) returned _ { Writer.check_in_place returned _ }
}

spec fn was_added(name: Str, text: Text?, version: Version) -> Bool {
  any Writer.add(_, entry) returned place {
    place == version.place
      and entry is :version(record)
      and record.name == name
      and record.commit == version.commit
      and record.text == text
  }
}

// Saves the changes as the next commit, and returns each one's version once they're all durable.
// After a failure, the next `open` finds all of them or none.
pub fn Log.commit(edit self, changes: Map<Text, Text?>) -> Map<Text, Version> {
  claim @last_commit == old @last_commit + if succeeds { 1 } else { 0 }
  claim @horizon == old @horizon and identical(@pins, old @pins)
  claim if succeeds {
    every name, version in result { changes.has(name) and version.commit == @last_commit }
  }

  // Each change gets a version, whose place is the one that its text was given.
  claim if succeeds {
    every name, text in changes {
      result.get(name) is some(version)
        and version.is_deletion == (text is none)
        and was_added(name, text, version)
    }
  }

  // However large the commit is, the mark moves only once, and only after the seal was added.
  claim Writer.set_mark.calls.size <= 1
  claim before Writer.set_mark(_, _) { last Writer.add(_, entry) returned _ and entry is :seal(_) }

  // Every write is synced before it returns.
  claim if succeeds { Writer.set_mark returned _ }
  claim if succeeds {
    after io.File.write_at(_, _, _) returned _ { io.File.sync returned _ }
  }

  claim before io.File.write_at(_, _, _) { Writer.check_in_place returned _ }
  claim if succeeds { is_read_back() }
  claim stops_at_failure(self, old self, fails)

  if @has_failed { fail LogError.needs_reopening }
  @has_failed = true
  @writer.check_in_place(@folder)

  commit = @last_commit + 1
  var versions = Map<Text, Version>()
  for name, text in changes {
    versions[name] = @writer.add_version(Record { name, commit, text })
  }

  @writer.seal(commit)
  @writer.confirm(@folder)

  @last_commit = commit
  @has_failed = false
  versions
}

// Saves a new pin durably. After a failure, the next `open` may or may not find it.
pub fn Log.pin(edit self, name: Str, commit: CommitNumber) {
  require not @pins.has(name) and commit <= @last_commit

  claim if succeeds { Log.save_alone(_, :pin(name, commit)) returned _ }

  @save_alone(:pin(name, commit))
  @pins[name] = commit
}

// Drops a pin durably. After a failure, the next `open` may or may not find it.
pub fn Log.unpin(edit self, name: Str) {
  require @pins.has(name)

  claim if succeeds { Log.save_alone(_, :unpin(name)) returned _ }

  @save_alone(:unpin(name))
  @pins.swap_remove(name)
}

fn Log.save_alone(edit self, entry: Entry) {
  // The mark moves once, after the entry was added, and every write is synced before it returns.
  claim Writer.set_mark.calls.size <= 1
  claim before Writer.set_mark(_, _) { last Writer.add(_, added) returned _ and added == entry }
  claim if succeeds { Writer.set_mark returned _ }
  claim if succeeds {
    after io.File.write_at(_, _, _) returned _ { io.File.sync returned _ }
  }

  claim before io.File.write_at(_, _, _) { Writer.check_in_place returned _ }
  claim if succeeds { is_read_back() }
  claim stops_at_failure(self, old self, fails)

  if @has_failed { fail LogError.needs_reopening }
  @has_failed = true
  @writer.check_in_place(@folder)
  _ = @writer.add(entry)
  @writer.save()
  @writer.confirm(@folder)
  @has_failed = false
}

// Replaces the log with one that has only the pins and the versions in `kept`, and returns those
// versions in their new places. A crash leaves the old log or the new one. After a failure, the old
// places can still be read. `kept` has to have all that's seen from `horizon` on.
pub fn Log.rewrite(edit self, take kept: Index, horizon: CommitNumber) -> Index {
  require @horizon <= horizon <= @last_commit

  claim @last_commit == old @last_commit and identical(@pins, old @pins)
  claim @horizon == if succeeds { horizon } else { old @horizon }

  // Copying takes a while, so the log is checked after that.
  claim before io.Folder.rename(_, _, _) {
    after io.File.write_at(_, _, _) returned _ { Writer.check_in_place returned _ }
  }

  // The copy is on the disk before it takes the log's name, and so is the name before this returns.
  claim before io.Folder.rename(_, _, _, durable) {
    durable and after io.File.write_at(_, _, _) returned _ { io.File.sync returned _ }
  }

  claim if succeeds { io.Folder.rename(_, draft_name, log_name) returned _ }
  claim if succeeds {
    after io.Folder.rename(_, _, _) returned _ { Writer.check_in_place returned _ }
  }

  claim stops_at_failure(self, old self, fails)
  claim if succeeds {
    every name: Text { are_alike(result.history(name), (old kept).history(name)) }
  }

  if @has_failed { fail LogError.needs_reopening }
  @has_failed = true
  @writer.check_in_place(@folder)

  (end, tail) = @save_copy(edit kept, horizon) catch e {
    // The draft may be what filled the disk. If it can't be removed now, the next `open` does that.
    remove_draft(@folder) catch _ {}
    fail e
  }

  var writer = Writer.of(open_locked(@folder), @writer.buffer_size)
  (writer.written_size, writer.tail) = (end, tail)
  writer.confirm(@folder)

  @writer = writer
  @horizon = horizon
  @has_failed = false
  kept
}

// Returns where the copy's committed bytes end, and its tail.
fn Log.save_copy(self, edit kept: Index, horizon: CommitNumber) -> (Size, Tail) {
  var draft = Writer.draft(@folder, @writer.buffer_size)

  // This comes before any entry, or a kill could leave a draft that others can't read or clear.
  lost_permissions = permissions_of(@writer.file) & ~permissions_of(draft.file)
  if lost_permissions != 0 { fail LogError.would_narrow_permissions }

  if horizon < @last_commit { _ = draft.add(:seal(horizon)) }
  kept.relocate((name, version) => draft.add(:version(@read(name, version))))
  (end, tail) = draft.finish(@last_commit, @pins)
  @writer.check_in_place(@folder)
  @folder.rename(draft_name, log_name)
  (end, tail)
}

fn permissions_of(file: io.File) -> Int { file_details.metadata_of(file).mode & 0o777 }

fn Writer.add_version(edit self, take record: Record) -> Version {
  record.version_at(@add(:version(record)))
}

fn Writer.add(edit self, entry: Entry) -> Place {
  framed = encode(entry)
  place = Place { offset: @written_size + @unwritten.size, size: framed.size }
  @unwritten.extend(framed)
  if @unwritten.size >= @buffer_size { @flush() }
  place
}

// `trailer` goes after the entries, where the next one will overwrite it.
fn Writer.flush(edit self, trailer: [u8] = []) {
  var pending = replace(edit @unwritten, [])
  end: Size = @written_size + pending.size
  @tail.checksum = crc.crc32c(@tail.checksum, pending)
  pending.extend(trailer)
  @write_at(@written_size, pending)
  pending.clear()
  (@written_size, @unwritten) = (end, pending)
}

fn Writer.seal(edit self, commit: CommitNumber) {
  _ = @add(:seal(commit))
  @save()
}

// Makes what has been added durable, and moves the mark past it.
fn Writer.save(edit self) {
  end: Size = @written_size + @unwritten.size
  @flush(trailer: mark_for(end))
  @set_mark(end)
}

// A write would hide another program's from the stamp, so that's checked just before each one.
fn Writer.write_at(edit self, at: Size, contents: [u8]) {
  @check_untouched()
  @file.write_at(at, contents)
  @stamp = Stamp.of(@file)
}

fn Writer.resize(edit self, size: Size) {
  @check_untouched()
  @file.resize(size)
  @stamp = Stamp.of(@file)
}
