// Stops a fixed piece of work at each of its changes to the disk, and checks what reopening finds.
import io
import system { FakeDisk }
import ./frame
import ./log { LogError, default_buffer_size }
import ./store { Misuse, Store }

with Fs, Disk, FileInfo, FileControl = FakeDisk.new()

const rounds = 3
const prospects: List<Text> = ["ito", "okafor", "silva"]

// With these buffers, a commit takes one write, two, or one for each of its entries.
const buffer_sizes: List<Size> = [default_buffer_size, 4000, 1]

// Enough to reach every change of the work, of one commit and of a recovery. Tests check each.
const work_changes = 70
const commit_changes = 4
const recovery_changes = 16  // including one that has to create the store
const repair_changes = 10

// With most seeds, a power cut keeps or loses a write as small as the mark whole. A test checks
// that this one garbles it.
const tearing_seed = 15

// Each round deletes another of the reports, and writes the rest. Its commit spans several disk
// blocks, so that a power cut can tear it.
fn text_of(prospect: Str, round: Int) -> Text? {
  if prospect == prospects[round % prospects.size] { return none }
  "{prospect} {round} ".repeat(400)
}

// ann commits the round, and then dee loses a conflict with it.
fn commit_round(edit store: Store, round: Int) {
  store.begin("dee")
  store.write("dee", "lost", "never saved")
  store.write("dee", "okafor", "never saved")

  store.begin("ann")
  for prospect in prospects {
    match text_of(prospect, round) {
      some(text) => store.write("ann", prospect, text)
      none => store.delete("ann", prospect)
    }
  }

  won = store.commit("ann")
  expect won == :committed
  lost = store.commit("dee")
  expect lost == :conflict("okafor")
}

// Creates a store, commits and vacuums, beside a transaction that never commits. Returns the last
// round that was acknowledged before a failure.
fn work(buffer_size: Size) -> Int {
  var acknowledged = 0
  {
    var store = Store.open("club", buffer_size)
    for round in 1..=rounds {
      commit_round(edit store, round)
      acknowledged = round
      if round == 1 {
        store.begin("bo")
        store.write("bo", "uncommitted", "never saved")
      }
    }

    // That's all of round 2, and round 1's deletion. Round 3's stays, to hide the text that bo
    // sees. The change that fails may be the one that gives the draft its permissions.
    removed = store.vacuum() catch LogError.would_narrow_permissions { return acknowledged }
    expect removed == 4
  } catch io.Error(_) {}

  acknowledged
}

// Reopens the store, and returns the round whose commit it holds. That has to be whole.
fn recovered_round() -> Int {
  var store = Store.open("club")
  expect io.list_names("club") == ["reports.log"]
  expect store.versions_of("lost").is_empty() and store.versions_of("uncommitted").is_empty()
  store.begin("cy")
  if store.list("cy").is_empty() { return 0 }

  round = store.versions_of("okafor").last()?.commit else panic("each round changes okafor")
  expect store.list("cy") == prospects.filter(prospect => text_of(prospect, round) is not none)
  for prospect in prospects {
    expect store.read("cy", prospect) == text_of(prospect, round)
  }

  round
}

// The commit that was under way may be there too. Whatever is found has to stay, and new commits
// have to last.
fn expect_recovery(acknowledged: Int) {
  round = recovered_round()
  expect acknowledged <= round <= acknowledged + 1
  if each(false, true) {
    Disk.restart(0)
    expect recovered_round() == round
  }

  var store = Store.open("club")
  commit_round(edit store, round + 1)
  Disk.restart(0)
  expect recovered_round() == round + 1
}

test "the other tests stop the work and the recovery at every change" {
  _ = Store.open("other")
  expect Disk.changes_tried <= recovery_changes

  before = Disk.changes_tried
  expect work(each(buffer_sizes)) == rounds
  expect Disk.changes_tried - before <= work_changes
}

test "they also reach every change of one commit, and of the recovery from a torn one" {
  {
    var store = Store.open("club")
    before = Disk.changes_tried
    commit_round(edit store, 1)
    expect Disk.changes_tried - before <= commit_changes
  }

  io.open_to_write("club/reports.log").add("part of a commit")
  before_recovery = Disk.changes_tried
  expect recovered_round() == 1
  expect Disk.changes_tried - before_recovery <= repair_changes
}

test "a power cut can tear the mark, and the commit that moved it is then kept" {
  Disk.garbles_torn_writes = true
  var store = Store.open("club")
  Disk.power_loss_after = commit_changes - 1
  expect commit_round(edit store, 1) fails io.Error(_)
  Disk.restart(tearing_seed)

  expect frame.unwrap(Fs.files["club/reports.log"][16..36]) is none
  expect recovered_round() == 1
}

test "a smaller buffer splits the commits into more writes" {
  write_counts = buffer_sizes.map(buffer_size => {
    io.remove_tree("club")
    before = Disk.changes_tried
    _ = work(buffer_size)
    Disk.changes_tried - before
  })

  expect write_counts[0] + rounds <= write_counts[1] <= write_counts[2] - rounds
}

test "a power cut loses no acknowledged commit" {
  Disk.garbles_torn_writes = true
  Disk.power_loss_after = each(0..=work_changes)
  acknowledged = work(each(buffer_sizes))
  Disk.restart(each(0, 1, 2, 3, 4, 5, tearing_seed))
  expect_recovery(acknowledged)
}

test "nor does a second one during recovery" {
  set_time_limit(300s)
  Disk.garbles_torn_writes = true
  Disk.power_loss_after = each(0..=work_changes)
  acknowledged = work(each(buffer_sizes))
  (seed, next_seed) = each((1, 3), (2, 4), (tearing_seed, tearing_seed))
  Disk.restart(seed)

  Disk.power_loss_after = each(0..=recovery_changes)
  _ = Store.open("club") catch io.Error(_) {}
  Disk.restart(next_seed)
  expect_recovery(acknowledged)
}

// Whichever of the mark and its copy the first fault tears, a repair that failed reads back as if
// it had worked. The next recovery mustn't then put the other one at risk.
test "nor does a power cut during recovery, after an earlier recovery has failed" {
  Disk.garbles_torn_writes = true
  var acknowledged = 1
  {
    var store = Store.open("club")
    commit_round(edit store, 1)
    Disk.power_loss_after = each(0..=commit_changes)
    commit_round(edit store, 2)
    acknowledged = 2
  } catch io.Error(_) {}

  Disk.restart(each(2, tearing_seed))

  Disk.failing_changes = [each(0..=repair_changes)]
  _ = Store.open("club") catch io.Error(_) {}
  Disk.failing_changes = []
  Disk.lose_added_bytes()

  Disk.power_loss_after = each(0..=repair_changes)
  _ = Store.open("club") catch io.Error(_) {}
  Disk.restart(each(2, tearing_seed))
  expect acknowledged <= recovered_round() <= acknowledged + 1
}

// What a failed sync didn't save still reads back, so a recovery that trusted it would lose it
// later.
test "nor does a write or a sync that fails" {
  Disk.failing_changes = [each(0..=work_changes)]
  acknowledged = work(each(buffer_sizes))
  Disk.failing_changes = []
  if each(false, true) { Disk.drop_cache() }
  expect_recovery(acknowledged)
}

// Returns true if any file in the store's folder has some of a report.
fn has_report_on_disk() -> Bool {
  io.list_names("club").any(name => io.read("club/{name}").contains("okafor"))
}

type Loss = deleted | emptied | zeroed

// Wherever the work stopped, a draft may be all that's left of the reports.
test "a store that has lost its log isn't passed off as new while any report is left" {
  io.make_folders("club")
  Disk.power_loss_after = each(0..=work_changes)
  _ = work(each(buffer_sizes))
  Disk.restart(each(0..4))

  loss = each(Loss.all)
  match loss {
    :deleted => io.remove("club/reports.log")
    :emptied => io.save("club/reports.log", "")
    :zeroed => io.save("club/reports.log", List.filled(4096, u8(0)))
  }

  if loss is :deleted and not has_report_on_disk() { return }

  files = folder_contents()
  expect Store.open("club") fails LogError(_)
  expect folder_contents() == files
}

fn folder_contents() -> List<(Text, List<u8>)> {
  io.list_names("club").map(name => (copy name, io.read("club/{name}")))
}

// Returns the last commit of the store that these bytes make, or none if they're refused.
fn last_commit_as_log(contents: [u8]) -> Int? {
  io.make_folders("trial")
  io.save("trial/reports.log", contents)
  var store = Store.open("trial") catch LogError(_) { return none }
  store.pin("last", none)
}

test "opening a backup clears a draft only if that wouldn't open as a store with later commits" {
  backup_round = each(0..=rounds + 1)
  {
    var store = Store.open("backup")
    for round in 1..=backup_round { commit_round(edit store, round) }
  }

  Disk.garbles_torn_writes = true
  Disk.power_loss_after = each(0..=work_changes)
  _ = work(each(buffer_sizes))
  Disk.restart(each(0, 1, 2, tearing_seed))
  if not io.exists("club/reports.draft") { return }

  io.copy_file("backup/reports.log", "club/reports.log")
  files = folder_contents()
  if last_commit_as_log(io.read("club/reports.draft")) is some(round) and round > backup_round {
    expect Store.open("club") fails LogError(_)
    expect folder_contents() == files

    // Either can then be kept.
    if each(false, true) {
      io.rename("club/reports.draft", "club/reports.log")
      expect recovered_round() == round
      return
    }

    io.remove("club/reports.draft")
  }

  expect recovered_round() == backup_round
}

type PinStep = commit(round: Int) | pin(name: Text, round: Int) | unpin(name: Text) | vacuum

// A long name spans disk blocks, so that a power cut can tear its pin.
const long_name = "deadline".repeat(600)

const pin_steps: List<PinStep> = [
  :commit(1),
  :pin(long_name, 1),
  :commit(2),
  :commit(3),
  :pin("board", 2),
  :unpin(long_name),
  :vacuum,
  :pin("copy", 2),
  :unpin("board"),
]

const pin_changes = 90  // enough to reach every change of those steps

// Returns how many of the steps were acknowledged before a failure.
fn take_pin_steps(buffer_size: Size) -> Int {
  var acknowledged = 0
  {
    var store = Store.open("club", buffer_size)
    for step in pin_steps {
      match step {
        :commit(round) => commit_round(edit store, round)
        :pin(name, round) => _ = store.pin(name, :commit(round))
        :unpin(name) => store.unpin(name)
        :vacuum => _ = store.vacuum() catch LogError.would_narrow_permissions { break }
      }

      acknowledged += 1
    }
  } catch io.Error(_) {}

  acknowledged
}

fn pins_after(step_count: Int) -> Map<Text, Int> {
  var pins = Map<Text, Int>()
  for step in pin_steps.first_items(step_count) {
    if step is :pin(name, round) { pins[name] = round }
    if step is :unpin(name) { pins.swap_remove(name) }
  }

  pins
}

// Reopens the store, and returns its pins. Each round has to be shown whole, or else be refused for
// the vacuum's sake.
fn recovered_pins() -> Map<Text, Int> {
  last_round = recovered_round()
  var store = Store.open("club")
  pins = Map.of(store.pins().entry_list(), pin => (copy pin.key, Int(pin.value)))
  is_vacuumed = store.versions_of("okafor").first()?.commit != 1
  for round in 1..=last_round {
    if is_vacuumed and round < last_round and not pins.values().has(round) {
      expect store.begin_at("old", :commit(round)) fails Misuse.out_of_reach(_, _)
      continue
    }

    _ = store.begin_at("old", :commit(round))
    for prospect in prospects {
      expect store.read("old", prospect) == text_of(prospect, round)
    }

    store.abandon("old")
  }

  pins
}

// The step that was under way may have happened too. Whatever is found has to stay.
fn expect_pins(acknowledged: Int) {
  pins = recovered_pins()
  expect pins == pins_after(acknowledged) or pins == pins_after(acknowledged + 1)
  Disk.restart(0)
  expect recovered_pins() == pins
}

test "the tests of pins stop their steps at every change" {
  expect take_pin_steps(each(buffer_sizes)) == pin_steps.size
  expect Disk.changes_tried <= pin_changes
}

test "a power cut loses no acknowledged pin or unpinning, and no version that a pin sees" {
  Disk.garbles_torn_writes = true
  Disk.power_loss_after = each(0..=pin_changes)
  acknowledged = take_pin_steps(each(buffer_sizes))
  Disk.restart(each(0, 1, 2, 3, tearing_seed))
  expect_pins(acknowledged)
}

test "nor does a write or a sync that fails among those steps" {
  Disk.failing_changes = [each(0..=pin_changes)]
  acknowledged = take_pin_steps(each(buffer_sizes))
  Disk.failing_changes = []
  if each(false, true) { Disk.drop_cache() }
  expect_pins(acknowledged)
}

const sparing_changes = 24  // enough to reach every change of a vacuum of the store below

// What a run can learn of the past. `rounds` are those in reach, and `okafor` is that chain.
data Past { rounds: List<Int>, okafor: List<Int> }

const before_sparing = Past { rounds: [2, 3, 4, 5, 6], okafor: [2, 3, 4, 5, 6] }

// Round 2 is pinned. Round 4's deletion stays, to hide the text that the pin sees.
const after_sparing = Past { rounds: [2, 4, 5, 6], okafor: [2, 4, 5, 6] }

// Commits six rounds, and then vacuums all but the last three, with the disk as `set_fault` leaves
// it. An earlier vacuum has put round 1 out of reach. Returns true if the last was acknowledged.
fn spare_three_rounds(buffer_size: Size, set_fault: fn()) -> Bool {
  var store = Store.open("club", buffer_size)
  for round in 1..=3 { commit_round(edit store, round) }
  _ = store.pin("deadline", :commit(2))
  _ = store.vacuum(keep: 2)
  for round in 4..=6 { commit_round(edit store, round) }

  set_fault()
  _ = store.vacuum(keep: 3) catch e {
    expect e is io.Error(_) | LogError(:would_narrow_permissions)
    return false
  }

  true
}

// Reopens the store. Each round that's in reach has to be shown whole.
fn recovered_past() -> Past {
  expect recovered_round() == 6
  var store = Store.open("club"), in_reach = List<Int>()
  for round in 0..=6 {
    _ = store.begin_at("old", :commit(round)) catch Misuse.out_of_reach(_, _) { continue }
    for prospect in prospects {
      expect store.read("old", prospect) == text_of(prospect, round)
    }

    store.abandon("old")
    in_reach.push(round)
  }

  Past { rounds: in_reach, okafor: store.versions_of("okafor").map(version => Int(version.commit)) }
}

// Whatever is found has to stay.
fn expect_before_or_after(is_acknowledged: Bool) {
  past = recovered_past()
  expect past == after_sparing or (past == before_sparing and not is_acknowledged)
  Disk.restart(0)
  expect recovered_past() == past
}

test "the tests of a vacuum that spares commits stop it at every change" {
  var before = 0
  expect spare_three_rounds(each(buffer_sizes), () => { before = Disk.changes_tried })
  expect Disk.changes_tried - before <= sparing_changes
}

test "a power cut leaves its versions and the commits in reach both as before, or both as after" {
  Disk.garbles_torn_writes = true
  change = each(0..=sparing_changes)
  is_acknowledged = spare_three_rounds(each(buffer_sizes), () => { Disk.power_loss_after = change })
  Disk.restart(each(0, 1, 2, 3, tearing_seed))
  expect_before_or_after(is_acknowledged)
}

test "so does a write or a sync that fails" {
  change = each(0..=sparing_changes)
  is_acknowledged =
    spare_three_rounds(each(buffer_sizes), () => { Disk.failing_changes = [change] })
  Disk.failing_changes = []
  if each(false, true) { Disk.drop_cache() }
  expect_before_or_after(is_acknowledged)
}
