// What opening does with a draft that a vacuum left, beside a log that's sound, damaged, lost or
// older.
import system { FakeDisk }
import ../store { Store }
import ../workloads { Workload, commit_round, recovered_round, rounds, tearing_seed }

with Fs, Disk, FileInfo, FileControl = FakeDisk.new()

test "a draft is left beside a damaged log, and removed beside a sound one" {
  _ = commit_twice()
  Fs.write_file("club/reports.draft", "what a vacuum had copied")
  intact = copy Fs.files[path]
  var damaged = copy intact
  damaged[each(0, first_entry)] ^= 1
  Fs.write_file(path, damaged)

  files = copy Fs.files
  expect open_log() fails LogError(_)
  expect Fs.files == files

  Fs.write_file(path, intact)
  _ = open_log()
  expect io.list_names("club") == ["reports.log"]
}

test "a link or an empty folder in the draft's place is cleared" {
  _ = commit_twice()
  io.rename(path, "club/reports.old")
  _ = open_log()
  if each(false, true) {
    file_details.make_symlink("reports.old", "club/reports.draft")
  } else {
    io.make_folders("club/reports.draft")
  }

  _ = open_log()
  expect io.list_names("club") == ["reports.log", "reports.old"]
}

test "a draft isn't thrown away once a damaged log has been moved aside" {
  _ = commit_twice()
  copied = io.read(path)
  Fs.write_file("club/reports.draft", copied)
  io.rename(path, "club/reports.damaged")

  expect open_log() fails LogError(_)
  expect io.list_names("club") == ["reports.damaged", "reports.draft"]
  expect io.read("club/reports.draft") == copied
}

test "a whole draft isn't thrown away once an older backup has been put back" {
  var log = open_log()
  _ = log.commit(one_change("okafor", "first"))
  backup = io.read(path)
  for text in ["second", "third"] { _ = log.commit(one_change("okafor", text)) }
  _ = take log
  io.rename(path, "club/reports.draft")
  io.save(path, backup)

  files = copy Fs.files
  expect open_log() fails LogError.later_draft(3, 1)
  expect Fs.files == files
}

test "a whole draft whose reports had all been deleted is kept, beside an older log or none" {
  _ = open_log()
  backup = io.read(path)
  _ = commit_twice()
  var log = open_log()
  _ = log.rewrite(Index.new(), 2)
  _ = take log
  io.rename(path, "club/reports.draft")
  if each(false, true) { io.save(path, backup) }

  files = copy Fs.files
  expect open_log() fails LogError(_)
  expect Fs.files == files
}

fn folder_contents() -> List<(Text, List<u8>)> {
  io.list_names("club").map(name => (copy name, io.read("club/{name}")))
}

// Returns true if any file in the store's folder has some of a report.
fn has_report_on_disk() -> Bool {
  io.list_names("club").any(name => io.read("club/{name}").contains("okafor"))
}

type Loss = deleted | emptied | zeroed

// Wherever the work stopped, a draft may be all that's left of the reports.
test "a store that has lost its log isn't passed off as new while any report is left" {
  io.make_folders("club")
  _ = Workload.committing.run_until_power_cut()
  Disk.restart(each(0..4))

  loss = each(Loss.all)
  match loss {
    :deleted => io.remove("club/reports.log")
    :emptied => io.save("club/reports.log", "")
    :zeroed => io.save("club/reports.log", List.filled(4096, u8(0)))
  }

  if loss is :deleted and not has_report_on_disk() { return }

  files = folder_contents()
  expect Store.open("club") fails LogError(_)
  expect folder_contents() == files
}

// Returns the last commit of the store that these bytes make, or none if they're refused.
fn last_commit_as_log(contents: [u8]) -> Int? {
  io.make_folders("trial")
  io.save("trial/reports.log", contents)
  var store = Store.open("trial") catch LogError(_) { return none }
  store.pin("last", none)
}

test "opening a backup clears a draft only if that wouldn't open as a store with later commits" {
  backup_round = each(0..=rounds + 1)
  {
    var store = Store.open("backup")
    for round in 1..=backup_round { commit_round(edit store, round) }
  }

  Disk.garbles_torn_writes = true
  _ = Workload.committing.run_until_power_cut()
  Disk.restart(each(0, 1, 2, tearing_seed))
  if not io.exists("club/reports.draft") { return }

  io.copy_file("backup/reports.log", "club/reports.log")
  files = folder_contents()
  if last_commit_as_log(io.read("club/reports.draft")) is some(round) and round > backup_round {
    expect Store.open("club") fails LogError(_)
    expect folder_contents() == files

    // Either can then be kept.
    if each(false, true) {
      io.rename("club/reports.draft", "club/reports.log")
      expect recovered_round() == round
      return
    }

    io.remove("club/reports.draft")
  }

  expect recovered_round() == backup_round
}
