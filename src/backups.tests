// Puts a backup or another log in the log's place, or otherwise tampers with it, while a run is
// open.
import file_details
import io
import system { FakeDisk, OpenFile }
import ./actions { Action, Reports, commit, let_disk_clock_tick, log_path, perform, save }
import ./index { Index }
import ./log { LogError, commit_twice, default_buffer_size, open_log, size_of_pin }
import ./store { Store }

with Fs, Disk, FileInfo, FileControl = FakeDisk.new()

test "a commit isn't acknowledged once a backup has taken the log's place" {
  var store = Store.open("club")
  save(edit store, "okafor", "quick")
  backup = io.read("club/reports.log")
  save(edit store, "okafor", "slow")

  is_moved_aside = each(false, true)
  if is_moved_aside { io.rename("club/reports.log", "club/reports.old") }
  file = io.open_to_write("club/reports.log")
  file.resize(0)
  file.add(backup)

  store.begin("ann")
  store.write("ann", "silva", "tall")
  expect store.commit("ann") fails LogError(_)
  expect io.read("club/reports.log") == backup
}

test "vacuum doesn't undo the restoring of a backup" {
  var store = Store.open("club")
  save(edit store, "okafor", "quick")
  backup = io.read("club/reports.log")
  save(edit store, "okafor", none)

  io.save("club/reports.log", backup)
  expect store.vacuum() fails LogError(_)
  expect io.read("club/reports.log") == backup
}

type Tampering =
  | removed
  | moved_aside
  | replaced_by_copy
  | replaced_by_backup
  | overwritten_by_backup
  | cut_short(bytes_lost: u8)
  | added_to

fn tamper(tampering: Tampering, backup: [u8]) {
  contents = io.read(log_path)
  match tampering {
    :removed => io.remove(log_path)
    :moved_aside => io.rename(log_path, "club/reports.old")
    :replaced_by_copy => io.save(log_path, contents)
    :replaced_by_backup => io.save(log_path, backup)
    :overwritten_by_backup => overwrite(backup)
    :cut_short(bytes_lost) => overwrite(contents[..max(0, contents.size - 1 - Int(bytes_lost))])
    :added_to => overwrite(concat([contents, "more"]))
  }
}

fn overwrite(contents: [u8]) {
  file = io.open_to_write(log_path)
  file.resize(0)
  file.add(contents)
}

// Takes a backup after the earlier actions, and tampers with the log after the later ones.
fn expect_stop(earlier: [Action], later: [Action], tampering: Tampering, next: Action) {
  var store = Store.open("club"), told = Reports()
  perform(edit store, edit told, earlier)
  backup = io.read(log_path)
  commit(edit store, edit told, "okafor", "not in the backup")
  perform(edit store, edit told, later)

  tamper(tampering, backup)
  files = copy Fs.files

  // A vacuum may have nothing to do, so there's always a commit too.
  expect perform(edit store, edit told, [next, :revise(:silva)]) fails LogError(_)
  expect Fs.files == files
}

test "once its log has been tampered with, a run acknowledges nothing and changes no file" (
  earlier: List<Action>,
  later: List<Action>,
  tampering: Tampering,
  next: Action,
) {
  expect_stop(earlier, later, tampering, next)
}

test "a run stops even if the backup that overwrites its log is of just the same size" {
  revise_and_vacuum: List<Action> = [:revise(:okafor), :vacuum]
  expect_stop(revise_and_vacuum, revise_and_vacuum, :overwritten_by_backup, :delete(:okafor))
}

test "a backup isn't taken for the log, even if a pin has made up for what a rewrite removed" {
  _ = commit_twice()
  backup = io.read(log_path)
  var log = open_log()
  _ = log.rewrite(Index.new(), each(1, 2))
  name = List.filled_by(backup.size, size => "x".repeat(size)).first_where(longer => {
    Fs.files[log_path].size + size_of_pin(longer, 2) == backup.size
  }) else panic("some name is just long enough")

  log.pin(name, 2)
  expect Fs.files[log_path].size == backup.size

  io.open_to_write(log_path).write_at(0, backup)
  expect log.unpin(name) fails LogError.changed
  expect Fs.files[log_path] == backup
}

// Plays `cp` as the run writes and syncs. It empties the log before one of those calls, and fills
// it before the same one or a later one. They're counted from 0.
type Copier {
  contents: List<u8>,
  empties_at: Int,
  fills_at: Int,
  moves_times: Bool = false,  // A copy within a tick of the disk's clock doesn't.
  call_count: Int = 0,
}

fn Copier.take_turn(edit self) {
  if @call_count == @empties_at { Fs.files[log_path] = [] }
  if @call_count == @fills_at {
    written = copy Fs.files[log_path]
    filled = concat([@contents, written[min(@contents.size, written.size)..]])
    if @moves_times { Fs.write_file(log_path, filled) } else { Fs.files[log_path] = filled }
  }

  @call_count += 1
}

Copier is Disk {
  fn write_at(edit self, file: OpenFile, at: Int, data: [u8]) -> Disk.write_at {
    @take_turn()
    Disk.write_at(file, at, data)
  }

  fn resize(edit self, file: OpenFile, size: Int) -> Disk.resize {
    @take_turn()
    Disk.resize(file, size)
  }

  fn sync_yielding(edit self, file: OpenFile, whole: Bool) -> Disk.sync_yielding {
    @take_turn()
    Disk.sync_yielding(file, whole)
  }

  forward open, open_like, open_to_change, open_above, save_target, draft, draft_in_turn, draft_like
  forward create_to_replace, publish, copy_range, read_at, read_at_yielding, sync, reserve, size
  forward truncate_and_reopen, stat_file, lock, is_locked, sync_parent, unlink, keep_open, close
  forward free_space, real_path
}

const step_calls = 16  // enough to reach every write and sync of a step, with any buffer

type Actions = List<Action> where it.size <= 6

// A twin store, which nobody disturbs, shows what the log should be.
test "whenever a backup is copied in, a step that's answered has left the log as it should be" (
  earlier: Actions,
  later: Actions,
  next: Action,
  is_buffered: Bool,
) {
  var twin = Store.open("twin"), told = Reports()
  perform(edit twin, edit told, earlier)
  backup = io.read("twin/reports.log")
  perform(edit twin, edit told, later)
  log_before = io.read("twin/reports.log")
  perform(edit twin, edit told, [next])

  io.make_folders("club")
  for empties_at in 0..step_calls {
    for delay in [0, 1, 2, step_calls] {
      io.save(log_path, log_before)
      var store = Store.open("club", if is_buffered { default_buffer_size } else { 1 })
      var copier = Copier { contents: backup, empties_at, fills_at: empties_at + delay }
      var is_answered = true
      with Disk = edit copier {
        perform(edit store, edit told, [next]) catch LogError(_) { is_answered = false }
      }

      if is_answered { expect io.read(log_path) == io.read("twin/reports.log") }
      if copier.call_count <= empties_at {
        expect is_answered  // The step ended before the copy began.
        return
      }
    }
  }

  panic("the step has later calls that weren't tried")
}

type Use = read | compare | restore | change(Action)

// Makes a store whose log has the same shape whatever the grade, and returns that log. There's
// always something to vacuum. A long ending is more than a step would read back.
fn make_lookalike(folder: Path, grade: Str, later: [Action], has_long_ending: Bool) -> List<u8> {
  var store = Store.open(folder), told = Reports()
  commit(edit store, edit told, "ito", grade)
  _ = store.pin("graded", none)
  perform(edit store, edit told, later)
  for text in ["draft", "x".repeat(if has_long_ending { 5000 } else { 1 })] {
    commit(edit store, edit told, "adams", text)
  }

  io.read("{folder}/reports.log")
}

// Uses the log, in a store that graded ito 9. Each answer has to be that store's.
fn use_log(edit store: Store, use: Use) {
  var told = Reports()
  store.begin("bo")
  match use {
    :read => {
      text = store.read("bo", "ito")
      expect text == "Grade 9"
    }
    :compare => {
      store.write("bo", "ito", "Grade 9")
      (_, differences) = store.compare("bo", :pin("graded"))
      expect differences.all(difference => difference.name != "ito")
    }
    :restore => {
      store.delete("bo", "ito")
      _ = store.restore("bo", :pin("graded"), "ito")
      expect store.read("bo", "ito") == "Grade 9"
    }
    :change(action) => perform(edit store, edit told, [action])
  }
}

test "once a lookalike has been copied over the log, no step uses it or changes a file" (
  later: Actions,
  has_long_ending: Bool,
  keeps_times: Bool,
  use: Use,
) {
  other = make_lookalike("other", "Grade 2", later, has_long_ending)
  _ = make_lookalike("club", "Grade 9", later, has_long_ending)
  var store = Store.open("club")

  let_disk_clock_tick()
  was = file_details.metadata(log_path, follow: false) else panic("there's a log")
  overwrite(other)
  if keeps_times { file_details.set_times(log_path, was.modified, was.accessed) }

  files = copy Fs.files
  expect use_log(edit store, use) fails LogError.changed
  expect Fs.files == files
}

// The calls that a small commit makes, in order.
type CommitCall = write_entries | sync_entries | write_mark | sync_mark

test "a lookalike that's copied in while a commit syncs is noticed, even if it has that commit" {
  revise: List<Action> = [:revise(:silva)]
  _ = make_lookalike("other", "Grade 2", [], has_long_ending: true)
  _ = make_lookalike("club", "Grade 9", [], has_long_ending: true)
  var other = Store.open("other"), store = Store.open("club"), told = Reports()
  perform(edit other, edit told, revise)

  (contents, sync) = (io.read("other/reports.log"), Int(each(CommitCall.sync_entries, :sync_mark)))
  var copier = Copier { contents, empties_at: sync, fills_at: sync, moves_times: true }
  with Disk = edit copier {
    expect perform(edit store, edit told, revise) fails LogError.changed
  }

  expect io.read(log_path) == contents
}

test "a lookalike's text is never shown, even if it's copied in during opening and moves no times" {
  has_long_ending = each(false, true)
  contents = make_lookalike("other", "Grade 2", [], has_long_ending)
  _ = make_lookalike("club", "Grade 9", [], has_long_ending)

  // Opening reads the log, and then makes four more calls.
  var idle = Copier { contents: [], empties_at: -1, fills_at: -1 }
  with Disk = edit idle { _ = Store.open("club") }
  call = idle.call_count - each(1..=4)

  var copier = Copier { contents, empties_at: call, fills_at: call }
  with Disk = edit copier {
    expect open_and_use(each(Use.read, :compare, :restore)) fails LogError(_)
  }
}

fn open_and_use(use: Use) {
  var store = Store.open("club")
  use_log(edit store, use)
}
