// A store can be reached by more than one path, and a path can come to lead to another store.
import file_details
import io
import system { FakeDisk }
import ./actions {
  Action, Reports, commit, let_disk_clock_tick, log_path, perform, reports_in, save,
}
import ./log { InUse, LogError }
import ./store { Store }

with Fs, Disk, FileInfo, FileControl = FakeDisk.new()

// Makes another store, and returns its reports.
fn make_store(folder: Path) -> Reports {
  var store = Store.open(folder), told = Reports()
  commit(edit store, edit told, "ito", "brave")
  told
}

type Move = renamed | renamed_and_name_reused | link_pointed_elsewhere

test "a run keeps to the store that it opened, wherever its path leads later" (
  move: Move,
  earlier: List<Action>,
  later: List<Action>,
) {
  others = make_store("other")
  if move is :link_pointed_elsewhere {
    io.make_folders("ours")
    file_details.make_symlink("ours", "club")
  }

  var store = Store.open("club"), told = Reports()
  perform(edit store, edit told, earlier)

  if move is :link_pointed_elsewhere {
    io.remove("club")
    file_details.make_symlink("other", "club")
  } else {
    io.rename("club", "ours")
    if move is :renamed_and_name_reused { io.rename("other", "club") }
  }

  perform(edit store, edit told, later)
  _ = take store
  expect reports_in("ours") == told
  expect reports_in(if move is :renamed { "other" } else { "club" }) == others
}

test "vacuum leaves alone a store that has taken its folder's name" {
  var store = Store.open("club")
  save(edit store, "okafor", "quick")
  save(edit store, "okafor", "slow")

  io.rename("club", "last-season")
  var successor = Store.open("club")
  save(edit successor, "silva", "tall")
  _ = take successor

  expect store.vacuum() == 1
  var reopened = Store.open("club")
  reopened.begin("cy")
  expect reopened.list("cy") == ["silva"]
}

test "a log that's a symbolic link is refused, and nothing is changed" {
  var store = Store.open("club")
  save(edit store, "okafor", "quick")
  _ = take store

  io.rename("club/reports.log", "club/real.log")
  file_details.make_symlink(each("real.log", "gone.log"), "club/reports.log")

  files = copy Fs.files
  expect Store.open("club") fails io.Error { reason: :link, .. }
  expect Fs.files == files
}

test "a store can't be open twice" {
  _store = Store.open("club")
  expect Store.open("club") fails InUse {}
}

test "a store that's open can't be opened through a copy of its folder that was made with hard links" {
  _store = Store.open("club")
  io.make_folders("copy")
  file_details.make_hard_link("club/reports.log", "copy/reports.log")
  expect Store.open("copy") fails InUse {}
}

type Route = same_path | link_to_folder | moved_folder | hard_link_to_log

test "a second run is kept out, however it reaches the log and whatever the first has done" (
  route: Route,
  earlier: List<Action>,
) {
  var store = Store.open("club"), told = Reports()
  perform(edit store, edit told, earlier)
  let_disk_clock_tick()
  match route {
    :same_path => {}
    :link_to_folder => file_details.make_symlink("club", "second")
    :moved_folder => io.rename("club", "second")
    :hard_link_to_log => {
      io.make_folders("second")
      file_details.make_hard_link(log_path, "second/reports.log")
    }
  }

  second: Path = if route is :same_path { "club" } else { "second" }
  contents = io.read("{second}/reports.log")
  expect Store.open(second) fails InUse {}
  expect io.list_names(second) == ["reports.log"] and io.read("{second}/reports.log") == contents

  if route is :hard_link_to_log {
    // Making the link has touched the log.
    expect commit(edit store, edit told, "ito", "brave") fails LogError.changed
  } else {
    commit(edit store, edit told, "ito", "brave")
  }

  _ = take store
  expect reports_in(second) == told
}
