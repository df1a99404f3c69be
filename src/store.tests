import file_details
import system { FakeDisk }
import ./log { LogError }

with Fs, Disk, FileInfo, FileControl = FakeDisk.new()

// Commits one change in a transaction of its own.
fn Store.save(edit self, name: Str, text: Text?) {
  @begin("saver")
  @change("saver", name, text)
  expect @commit("saver") == :committed
}

// Returns a store that has a report on okafor, and in which ann and bo have just begun.
fn store_with_two_scouts() -> Store {
  var store = Store.open("club")
  store.save("okafor", "quick")
  store.begin("ann")
  store.begin("bo")
  store
}

test "a transaction sees its own changes, and nobody else does" {
  var store = store_with_two_scouts()
  store.write("ann", "silva", "tall")
  store.delete("ann", "okafor")
  expect store.read("ann", "silva") == "tall" and store.read("ann", "okafor") is none
  expect store.list("ann") == ["silva"]
  expect store.read("bo", "silva") is none and store.read("bo", "okafor") == "quick"
  expect store.list("bo") == ["okafor"]
}

test "a snapshot is fixed at the beginning, and not at the first read" {
  var store = store_with_two_scouts()
  store.save("okafor", each(none, some("slow")))
  store.save("silva", "tall")
  expect store.read("ann", "okafor") == "quick"
  expect store.list("ann") == ["okafor"]
  expect store.commit("ann") == :committed
}

test "the first to commit wins, and the other saves nothing" {
  var store = store_with_two_scouts()
  name = each("okafor", "new")
  store.write("bo", "silva", "tall")
  store.change("bo", name, each(none, some("from bo")))
  winning_text: Text? = each(none, some("from ann"))
  store.change("ann", name, winning_text)
  expect store.commit("ann") == :committed
  expect store.commit("bo") == :conflict(name)

  store.begin("cy")
  expect store.read("cy", name) == winning_text
  expect store.read("cy", "silva") is none
}

test "a conflict names the first contested report that the loser changed" {
  var store = store_with_two_scouts()
  for name in ["uncontested", "okafor", "silva", "ito", "okafor"] {
    store.write("bo", name, "late")
  }

  for name in ["ito", "silva", "okafor"] { store.write("ann", name, "early") }
  expect store.commit("ann") == :committed
  expect store.commit("bo") == :conflict("okafor")
}

test "only a commit that changes something gets a number" {
  var store = store_with_two_scouts()
  store.write("bo", "silva", "tall")
  store.save("silva", none)
  changes_before = Disk.changes_tried
  expect store.commit("ann") == :committed
  expect store.commit("bo") == :conflict("silva")
  expect Disk.changes_tried == changes_before

  store.save("okafor", "slow")
  expect store.versions_of("okafor").map(version => version.commit) == [1, 3]
}

test "names that differ in case, or in how an accent is encoded, are different names" {
  var store = Store.open("club")
  names: List<Text> = ["Jose", "jose", "jose\u{301}", "jos\u{e9}"]
  for name in names { store.begin(name) }
  for name in names {
    store.write(name, name, "on {name}")
    expect store.commit(name) == :committed
  }

  store.begin("cy")
  expect store.list("cy") == names
  for name in names { expect store.read("cy", name) == "on {name}" }
}

test "changes to different reports don't conflict, whatever was read" {
  var store = store_with_two_scouts()
  expect store.read("bo", "okafor") == "quick"
  store.write("ann", "okafor", "slow")
  store.write("bo", "silva", "slower than okafor")
  expect store.commit("ann") == :committed
  expect store.commit("bo") == :committed
}

test "abandoned work stands in nobody's way" {
  var store = store_with_two_scouts()
  store.write("ann", "okafor", "slow")
  store.write("bo", "okafor", "very quick")
  store.abandon("ann")
  expect store.commit("bo") == :committed
}

test "reopening keeps just what was committed" {
  var store = store_with_two_scouts()
  store.write("ann", "okafor", "slow")
  _ = take store

  var reopened = Store.open("club")
  expect reopened.open_transactions().is_empty()
  reopened.begin("cy")
  expect reopened.read("cy", "okafor") == "quick"
}

test "a transaction begins once and ends once" {
  var store = store_with_two_scouts()
  expect store.begin("ann") fails Misuse.already_open("ann")
  store.abandon("ann")
  expect store.commit("ann") fails Misuse.not_open("ann")
  expect store.read("ann", "okafor") fails Misuse.not_open("ann")
  expect store.write("ann", "okafor", "slow") fails Misuse.not_open("ann")
  expect store.open_transactions() == ["bo"]
}

fn log_size() -> Int { Fs.files["club/reports.log"].size }

test "an old reader keeps its view through many vacuums, and the file doesn't grow" {
  var store = store_with_two_scouts(), sizes = Set<Int>()
  store.save("okafor", "first revision")
  for round in 10..30 {
    store.save("okafor", "revision {round}")
    expect store.vacuum() == 1
    sizes.add(log_size())
    expect store.read("ann", "okafor") == "quick"
  }

  expect sizes.size == 1
  store.abandon("ann")
  expect store.vacuum() == 0
  store.abandon("bo")
  expect store.vacuum() == 1
}

test "a vacuum with nothing to remove writes nothing, so it works on a full disk" {
  var store = store_with_two_scouts()
  store.save("okafor", "slow")
  Fs.free_bytes = 0
  changes_before = Disk.changes_tried
  expect store.vacuum() == 0
  expect Disk.changes_tried == changes_before
}

test "the index that vacuum installs is the one that the new file gives" {
  var store = Store.open("club", each(1, 100, default_buffer_size))
  for name in ["okafor", "silva", "ito"] { store.save(name, "first on {name}") }
  store.begin("ann")
  for name in ["ito", "okafor", "okafor"] { store.save(name, "later on {name}") }
  store.save("silva", none)
  expect store.vacuum() == 1
  store.save("ito", "after the vacuum")

  installed = store.index
  Disk.restart(0)
  expect Store.open("club").index == installed
}

test "vacuum doesn't hide a conflict with a report that came and went" {
  var store = store_with_two_scouts()
  store.save("silva", "tall")
  store.save("silva", none)
  expect store.vacuum() == 1
  store.write("ann", "silva", "short")
  expect store.commit("ann") == :conflict("silva")
}

test "a deleted report leaves the file, and its commit numbers aren't used again" {
  var store = Store.open("club")
  empty_size = log_size()
  store.save("okafor", "quick")
  store.save("okafor", none)
  expect store.vacuum() == 2
  expect log_size() == empty_size

  store.save("okafor", "back")
  expect store.versions_of("okafor").map(version => version.commit) == [3]
}

test "a vacuum that fills the disk gives the space back, and readers carry on" {
  var store = store_with_two_scouts()
  store.save("okafor", "slow")
  store.save("okafor", "slower")
  Fs.free_bytes = 50
  expect store.vacuum() fails io.Error { reason: :full, .. }
  expect io.list_names("club") == ["reports.log"]
  expect store.read("ann", "okafor") == "quick"
}

// Opens a store that has something to vacuum, as a user whose own group is 7.
fn store_with_permissions(mode: Int, group: Int) -> Store {
  {
    var store = Store.open("club")
    store.save("okafor", "quick")
    store.save("okafor", "slow")
  }

  file_details.chown("club", 7, 7)
  file_details.chown("club/reports.log", 7, group)
  file_details.chmod("club/reports.log", mode)
  Fs.user = 7
  Fs.group = 7
  Store.open("club")
}

test "a vacuum that can't keep the log's group doesn't lock that group out" {
  var store = store_with_permissions(0o660, 50)
  files = copy Fs.files
  expect store.vacuum() fails LogError.would_narrow_permissions
  expect Fs.files == files
}

test "whatever the permissions, a vacuum changes nobody's access, and fails only if it would" {
  (for_group, for_others, group) = (each(0..8), each(0..8), each(7, 50))
  mode = 0o600 + 8 * for_group + for_others
  var store = store_with_permissions(mode, group)
  files = copy Fs.files

  if group == 7 or for_group == for_others {
    expect store.vacuum() == 1
  } else {
    expect store.vacuum() fails LogError(_)
    expect Fs.files == files
  }

  now = file_details.metadata("club/reports.log", follow: false) else panic("there's a log")
  expect now.mode == mode and (now.group == group or for_group == for_others)
}

test "vacuum keeps what a pin sees, until it's unpinned" {
  var store = Store.open("club")
  store.save("okafor", "quick")
  expect store.pin("deadline", none) == 1
  for name in ["okafor", "trial"] {
    store.save(name, "slow")
    store.save(name, none)
  }

  expect store.vacuum() == 3
  expect store.versions_of("okafor").map(version => version.commit) == [1, 3]
  store.unpin("deadline")
  expect store.vacuum() == 2
}

test "a vacuum that removes nothing puts nothing out of reach" {
  var store = store_with_two_scouts()
  store.save("okafor", "slow")
  expect store.vacuum() == 0
  _ = take store
  expect Store.open("club").commit_at(:commit(1)) == 1
}

test "a vacuum spares the last commits, and commit 0 only if it's asked for more than there are" {
  (keep, first_spared) = each((1, 4), (3, 2), (4, 1), (5, 0), (Int.max_value(), 0))
  var store = Store.open("club")
  for text in ["first", "second", "third"] { store.save("okafor", text) }
  store.save("nobody", none)
  expect store.vacuum(keep) > 0
  expect store.log.horizon == first_spared and store.pins().is_empty()
}

test "sparing a commit that's already out of reach doesn't bring it back" {
  var store = Store.open("club")
  store.save("okafor", "quick")
  store.save("okafor", "slow")
  expect store.vacuum() == 1
  store.save("nobody", none)
  expect store.vacuum(keep: each(3, 99)) == 1
  expect store.commit_at(:commit(1)) fails Misuse.out_of_reach(1, 2)

  _ = take store
  expect Store.open("club").commit_at(:commit(1)) fails Misuse.out_of_reach(1, 2)
}

test "what's left of a spared commit that's out of reach is kept, as it would be for a pin" {
  var store = Store.open("club")
  store.save("okafor", "first")
  _ = store.pin("deadline", none)
  for text in ["second", "third"] { store.save("okafor", text) }
  expect store.vacuum() == 1
  store.unpin("deadline")
  expect store.vacuum(keep: 3) == 0
  expect store.vacuum() == 1
}

test "a transaction that's begun at a point is read-only, even at the last commit" {
  var store = store_with_two_scouts()
  expect store.begin_at("ann", :commit(1)) fails Misuse.already_open("ann")
  expect store.begin_at("old", :commit(1)) == 1
  expect store.write("old", "okafor", "slow") fails Misuse.read_only("old")
  expect store.delete("old", "okafor") fails Misuse.read_only("old")
  expect store.read("old", "okafor") == "quick"
  expect store.commit("old") == :committed
}

test "a read-only transaction outlasts its pin, but doesn't keep its commit in reach" {
  var store = Store.open("club")
  store.save("okafor", "quick")
  _ = store.pin("deadline", none)
  store.save("okafor", "slow")
  store.save("trial", none)
  _ = store.begin_at("old", :pin("deadline"))
  store.unpin("deadline")

  expect store.vacuum() == 1
  expect store.read("old", "okafor") == "quick"
  expect store.begin_at("other", :commit(1)) fails Misuse.out_of_reach(1, 3)
}

test "a report that was changed and changed back doesn't differ" {
  var store = Store.open("club")
  store.save("okafor", "quick")
  store.save("okafor", each(none, some("slow")))
  store.save("okafor", "quick")
  store.begin("ann")
  expect store.compare("ann", :commit(1)) == (1, [])
}

test "a restore counts as writes and deletes, in order of name, after the earlier changes" {
  var store = Store.open("club")
  for name in ["silva", "okafor", "ito"] { store.save(name, "first on {name}") }
  store.save("silva", none)
  store.save("adams", "young")
  store.begin("ann")
  store.write("ann", "okafor", "a mistake")

  expect store.restore("ann", :commit(3), "ito") == (3, 0)
  expect store.restore("ann", :commit(3), none) == (3, 3)
  expect store.transactions["ann"].changes.map((name, text) => "{name}: {text else "deleted"}")
    == ["okafor: first on okafor", "adams: deleted", "silva: first on silva"]
}

test "a read-only transaction can't restore, even if nothing differs" {
  var store = store_with_two_scouts()
  _ = store.begin_at("old", :commit(1))
  expect store.restore(
    "old",
    :commit(each(0, 1)),
    each(none, some("okafor")),
  ) fails Misuse.read_only("old")
}

test "a restore that meets damage puts nothing back" {
  var store = Store.open("club")
  for text in ["first", "second"] {
    for name in ["okafor", "silva"] { store.save(name, text) }
  }

  store.begin("ann")
  place = store.versions_of("silva")[0].place
  Fs.files["club/reports.log"][place.offset + place.size - 1] = '?'  // Decay changes no times.
  expect store.restore("ann", :commit(2), none) fails LogError.damaged(_)
  expect store.read("ann", "okafor") == "second"
}
