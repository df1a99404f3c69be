import codec
import system { FakeDisk }

with Fs, Disk, FileInfo, FileControl = FakeDisk.new()

const path = "club/reports.log"

fn open_with_index() -> (Log, Index) {
  Log.open(io.Folder.open_or_create("club"), default_buffer_size)
}

pub fn open_log() -> Log { open_with_index().0 }

// Reopens the log, and returns all that's in it.
fn saved_records() -> List<Record> {
  (log, index) = open_with_index()
  index.chains.keys().flat_map(name => {
    index.versions_of(name).map(version => log.read(name, version))
  })
}

fn one_change(name: Str, text: Text?) -> Map<Text, Text?> { Map.of_pairs([(copy name, text)]) }

pub fn has_torn_mark(log: [u8]) -> Bool { frame.unwrap(log[signature.size..first_entry]) is none }

pub fn size_of_pin(name: Str, commit: CommitNumber) -> Size { encode(:pin(name, commit)).size }

// Returns where the first of the two commits ends.
pub fn commit_twice() -> Size {
  var log = open_log()
  _ = log.commit(one_change("okafor", "quick"))
  first_end = log.file.tail.end
  _ = log.commit(Map.of_pairs([("okafor", none), ("silva", some("tall"))]))
  first_end
}

const both_commits: List<Record> = [
  Record { name: "okafor", commit: 1, text: "quick" },
  Record { name: "okafor", commit: 2, text: none },
  Record { name: "silva", commit: 2, text: "tall" },
]

// The same two commits, with pins and an unpinning after them.
fn commit_twice_and_pin() {
  _ = commit_twice()
  var log = open_log()
  log.pin("start", 0)
  log.pin("deadline", 1)
  log.unpin("start")
  log.pin("today", 2)
}

const both_pins = Map.of_pairs<Text, CommitNumber>([("deadline", 1), ("today", 2)])

// A rewrite that spares commits leaves a seal before the versions, as well as after them.
type Filling = commits | pins | spared_commits

fn fill_log(filling: Filling) {
  if filling is :pins { commit_twice_and_pin() } else { _ = commit_twice() }
  if filling is :spared_commits {
    var (log, index) = open_with_index()
    _ = log.rewrite(index, 1)
  }
}

test "commits and their numbers survive a power cut" {
  _ = commit_twice()
  Disk.restart(0)
  expect saved_records() == both_commits
  expect open_log().last_commit == 2
}

test "recovery cuts off what's past the mark, even a whole commit" {
  first_end = commit_twice()
  io.open_to_write(path).write_at(signature.size, mark_for(first_end))
  expect saved_records() == both_commits[..1]
  expect Fs.files[path][first_end..] == mark_for(first_end)
}

test "damage to any byte is reported, apart from the mark's or its copy's, which is repaired" {
  fill_log(each(Filling.all))
  intact = copy Fs.files[path]
  for offset in 0..intact.size {
    var damaged = copy intact
    damaged[offset] ^= 0x10
    Fs.write_file(path, damaged)

    if signature.size <= offset < first_entry or offset >= intact.size - mark_size {
      expect saved_records() == both_commits
      expect Fs.files[path] == intact
      continue
    }

    if offset < signature.size {
      expect saved_records() fails LogError.not_a_log
    } else {
      expect saved_records() fails LogError.damaged(_)
    }

    expect Fs.files[path] == damaged
  }
}

test "a log that has lost its end is reported, even if the cut is between commits" {
  fill_log(each(Filling.all))
  intact = copy Fs.files[path]
  for size in signature.size..intact.size - mark_size {
    Fs.write_file(path, intact[..size])
    expect saved_records() fails LogError.damaged(_)
  }
}

// A log from before the mark had a copy looks just like one that has lost all of it.
test "a log that has lost only the copy of its mark gets it back" {
  fill_log(each(Filling.all))
  intact = copy Fs.files[path]
  Fs.write_file(path, intact[..intact.size - each(1..=mark_size)])
  expect saved_records() == both_commits
  expect Fs.files[path] == intact
}

// On some disks, a new block whose sync has failed stays lost however often it's written again.
test "a commit lasts, even if it's written where an earlier try at restoring the copy failed" {
  {
    var log = open_log()
    _ = log.commit(one_change("okafor", "x".repeat(3985)))

    // A block holds 4,096 bytes, so the mark's copy lies across two.
    expect 4096 - mark_size < log.file.tail.end < 4096

    log.file.handle.resize(log.file.tail.end)
    log.file.handle.sync()
  }

  Disk.failing_changes = [each(0..10)]
  _ = open_log() catch io.Error(_) {}
  Disk.failing_changes = []

  var reopened = open_log()
  _ = reopened.commit(one_change("ito", "brave"))
  Disk.restart(0)
  expect saved_records().map(record => copy record.name) == ["okafor", "ito"]
}

test "a log that has lost its end is reported, even if its mark is damaged too" {
  fill_log(each(Filling.all))
  var intact_but_for_mark = copy Fs.files[path]
  intact_but_for_mark[each(signature.size, first_entry - 1)] ^= 1
  for size in first_entry..intact_but_for_mark.size {
    damaged = intact_but_for_mark[..size]
    Fs.write_file(path, damaged)
    expect saved_records() fails LogError.damaged(_)
    expect Fs.files[path] == damaged
  }
}

test "part of a commit isn't accepted, even if the mark is lost too" {
  _ = commit_twice()
  var damaged = copy Fs.files[path]
  damaged.truncate(damaged.size - mark_size - frame.wrap(bytes.encode(Entry.seal(2))).size)
  if each(false, true) { damaged.extend(mark_for(damaged.size)) }
  damaged[signature.size] ^= 1
  Fs.write_file(path, damaged)
  expect saved_records() fails LogError.damaged(_)
}

test "versions that are out of order are damage" {
  var log = open_log()
  for commit in [2, each(1, 2)] {
    _ = log.file.add_version(Record { name: "okafor", commit, text: "quick" })
  }

  _ = log.file.add(:seal(2))
  log.file.save()
  _ = take log
  expect saved_records() fails LogError.damaged(_)
}

test "a seal that's older than a version before it is damage" {
  var log = open_log()
  _ = log.file.add_version(Record { name: "okafor", commit: 2, text: "quick" })
  _ = log.file.add(:seal(1))
  log.file.save()
  _ = take log
  expect saved_records() fails LogError.damaged(_)
}

test "damage that comes after opening is reported by the read" {
  var log = open_log()
  version = log.commit(one_change("okafor", "quick"))["okafor"]
  io.open_to_write(path).write_at(version.place.offset + version.place.size - 1, "?")
  expect log.read("okafor", version) fails LogError.damaged(_)
}

test "a sound frame of another report or another commit, in a version's place, is damage" {
  var log = open_log()
  version = log.commit(one_change("okafor", "quick"))["okafor"]
  (name, commit) = each(("okapor", 1), ("okafor", 2))
  other = frame.wrap(bytes.encode(Entry.version(Record { name, commit, text: "quick" })))
  expect other.size == version.place.size

  io.open_to_write(path).write_at(version.place.offset, other)
  expect log.read("okafor", version) fails LogError.damaged(_)
}

test "after a failed commit, nothing is written until the log is reopened" {
  var log = open_log()
  Fs.failing_syncs = 1
  expect log.commit(one_change("okafor", "quick")) fails io.Error { .. }
  expect log.commit(one_change("silva", "tall")) fails LogError.needs_reopening
  expect log.rewrite(Index.new(), 0) fails LogError.needs_reopening
  _ = take log
  expect saved_records().is_empty()
}

// The rename may have happened, and then a commit would go to a file that no longer has a name.
test "after a rewrite that fails at any point, nothing is written until the log is reopened" {
  _ = commit_twice()
  var (log, index) = open_with_index()
  call_count = 40
  failing_call = each(0..=call_count)
  Disk.failing_calls = [failing_call]
  has_failed = {
    _ = log.rewrite(index, each(1, 2))
    false
  } catch e {
    // The failing call may be one that gives the draft the log's permissions.
    expect e is io.Error(_) | LogError(:would_narrow_permissions)
    true
  }

  Disk.failing_calls = []

  if has_failed {
    expect failing_call < call_count  // Otherwise, the rewrite has later calls that weren't tried.
    expect log.commit(one_change("ito", "brave")) fails LogError.needs_reopening
    _ = take log
    expect saved_records() == both_commits
  } else {
    _ = log.commit(one_change("ito", "brave"))
    _ = take log
    expect saved_records() == both_commits + [Record { name: "ito", commit: 3, text: "brave" }]
  }
}

test "a rewrite moves the horizon to the commit that it's given, and it stays there" {
  _ = commit_twice()
  var (log, index) = open_with_index()
  expect log.horizon == 0

  horizon = each(0..=2)
  _ = log.rewrite(index, horizon)
  _ = log.commit(one_change("ito", "brave"))
  expect log.horizon == horizon
  Disk.restart(0)
  expect open_log().horizon == horizon
  expect saved_records() == both_commits + [Record { name: "ito", commit: 3, text: "brave" }]
}

// A build from before there was a horizon wrote these. Each has had three commits, and the second
// had a vacuum before the last of them.
const old_log: List<Text> = [
  "73636f7574207265706f72747320310a0b138ecf0800000000000000cd00000000000000733a9be3040000000000",
  "0000c1f00e0090a3ba641800000000000000c1e6e883df30b7e3d8f3466f6b61666f720145717569636b70b9f011",
  "0400000000000000c1f00e01d0db347d1700000000000000c1e6e883df30b7e3d8f3466f6b61666f720244736c6f",
  "77844aa0020400000000000000c1f00e022114218c1600000000000000c1e6e883df30b7e3d8f34573696c766103",
  "4474616c6c87c9cbf00400000000000000c1f00e030b138ecf0800000000000000cd00000000000000",
]

const old_vacuumed_log: List<Text> = [
  "73636f7574207265706f72747320310a545a93f408000000000000008900000000000000d0db347d170000000000",
  "0000c1e6e883df30b7e3d8f3466f6b61666f720244736c6f77844aa0020400000000000000c1f00e022114218c16",
  "00000000000000c1e6e883df30b7e3d8f34573696c7661034474616c6c87c9cbf00400000000000000c1f00e0354",
  "5a93f408000000000000008900000000000000",
]

test "a log from an earlier build has its horizon at its last vacuum" {
  (hex, horizon) = each((old_log, 0), (old_vacuumed_log, 2))
  io.make_folders("club")
  Fs.write_file(path, codec.from_hex(hex.join("")) else panic("it's hex"))
  expect saved_records().last() == Record { name: "silva", commit: 3, text: "tall" }
  expect open_log().horizon == horizon
}

test "pins survive a rewrite and a power cut, and take no number" {
  commit_twice_and_pin()
  var (log, index) = open_with_index()
  if each(false, true) { _ = log.rewrite(index, each(0..=2)) }
  Disk.restart(0)
  expect open_log().pins == both_pins
  expect open_log().last_commit == 2
  expect saved_records() == both_commits
}

test "a pin that's repeated or past the last commit is damage, and so is a stray unpinning" {
  commit_twice_and_pin()
  var log = open_log()
  _ = log.append(each(Entry.pin("deadline", 2), :pin("later", 3), :unpin("start")))
  _ = take log
  expect open_log() fails LogError.damaged(_)
}

test "after a failed pin or unpinning, nothing is written until the log is reopened" {
  commit_twice_and_pin()
  var log = open_log()
  Fs.failing_syncs = 1
  if each(false, true) {
    expect log.pin("board", 1) fails io.Error { .. }
  } else {
    expect log.unpin("deadline") fails io.Error { .. }
  }

  expect log.pins == both_pins
  expect log.pin("board", 1) fails LogError.needs_reopening
  expect log.unpin("today") fails LogError.needs_reopening
  expect log.commit(one_change("ito", "brave")) fails LogError.needs_reopening
  _ = take log
  expect open_log().pins == both_pins
}
