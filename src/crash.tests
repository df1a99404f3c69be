// Stops each workload at each of its changes to the disk, and checks what reopening finds.
import io
import system { FakeDisk }
import ./log { LogError, has_torn_mark }
import ./store { Misuse, Store }
import ./workloads {
  Workload, buffer_sizes, commit_round, expect_round, recovered_round, rounds, tearing_seed,
}

with Fs, Disk, FileInfo, FileControl = FakeDisk.new()

// Enough to reach every change of one commit, and of a recovery. Tests check each.
const commit_changes = 4
const recovery_changes = 16  // including one that has to create the store
const repair_changes = 10

// The commit that was under way may be there too. Whatever is found has to stay, and new commits
// have to last.
fn expect_commits(acknowledged: Int) {
  round = recovered_round()
  expect acknowledged <= round <= acknowledged + 1
  if each(false, true) {
    Disk.restart(0)
    expect recovered_round() == round
  }

  var store = Store.open("club")
  commit_round(edit store, round + 1)
  Disk.restart(0)
  expect recovered_round() == round + 1
}

// Each round that's in reach has to be shown whole. Round 0 is the empty store.
fn rounds_in_reach(edit store: Store, last_round: Int) -> List<Int> {
  var in_reach = List<Int>()
  for round in 0..=last_round {
    _ = store.begin_at("old", :commit(round)) catch Misuse.out_of_reach(_, _) { continue }
    if round > 0 { expect_round(store, "old", round) }
    store.abandon("old")
    in_reach.push(round)
  }

  in_reach
}

fn pins_after(step_count: Int) -> Map<Text, Int> {
  var pins = Map<Text, Int>()
  for step in Workload.pinning.steps().first_items(step_count) {
    if step is :pin(name, round) { pins[name] = round }
    if step is :unpin(name) { pins.swap_remove(name) }
  }

  pins
}

// Reopens the store, and returns its pins. A round is refused only for the vacuum's sake.
fn recovered_pins() -> Map<Text, Int> {
  last_round = recovered_round()
  var store = Store.open("club")
  pins = Map.of(store.pins().entry_list(), pin => (copy pin.key, Int(pin.value)))
  is_vacuumed = store.versions_of("okafor").first()?.commit != 1
  in_reach = rounds_in_reach(edit store, last_round)
  for round in 0..=last_round {
    expect in_reach.has(round)
      == (not is_vacuumed or round == last_round or pins.values().has(round))
  }

  pins
}

// The step that was under way may have happened too. Whatever is found has to stay.
fn expect_pins(acknowledged: Int) {
  pins = recovered_pins()
  expect pins == pins_after(acknowledged) or pins == pins_after(acknowledged + 1)
  Disk.restart(0)
  expect recovered_pins() == pins
}

// What a run can learn of the past. `rounds` are those in reach, and `okafor` is that chain.
data Past { rounds: List<Int>, okafor: List<Int> }

const before_sparing = Past { rounds: [2, 3, 4, 5, 6], okafor: [2, 3, 4, 5, 6] }

// Round 2 is pinned. Round 4's deletion stays, to hide the text that the pin sees.
const after_sparing = Past { rounds: [2, 4, 5, 6], okafor: [2, 4, 5, 6] }

fn recovered_past() -> Past {
  expect recovered_round() == 6
  var store = Store.open("club")
  okafor = store.versions_of("okafor").map(version => Int(version.commit))
  Past { rounds: rounds_in_reach(edit store, 6), okafor }
}

// Whatever is found has to stay.
fn expect_before_or_after(is_acknowledged: Bool) {
  past = recovered_past()
  expect past == after_sparing or (past == before_sparing and not is_acknowledged)
  Disk.restart(0)
  expect recovered_past() == past
}

// Checks what reopening finds, once that many of the workload's steps were acknowledged.
fn expect_recovery(workload: Workload, acknowledged: Int) {
  steps = workload.steps()
  match workload {
    :committing => expect_commits(steps[..acknowledged].count(step => step is :commit(_)))
    :pinning => expect_pins(acknowledged)
    :sparing => expect_before_or_after(acknowledged == steps.size)
  }
}

test "a power cut loses no acknowledged step, and leaves none half done" {
  set_time_limit(120s)
  workload = each(Workload.all)
  Disk.garbles_torn_writes = true
  acknowledged = workload.run_until_power_cut()
  Disk.restart(
    if workload is :committing {
      each(0, 1, 2, 3, 4, 5, tearing_seed)
    } else {
      each(0, 1, 2, 3, tearing_seed)
    }
  )

  expect_recovery(workload, acknowledged)
}

// What a failed sync didn't save still reads back, so a recovery that trusted it would lose it
// later.
test "a write or a sync that fails loses no acknowledged step, and leaves none half done" {
  workload = each(Workload.all)
  change = each(0..=workload.changes)
  acknowledged = workload.run(each(buffer_sizes), () => { Disk.failing_changes = [change] })
  Disk.failing_changes = []
  if each(false, true) { Disk.drop_cache() }
  expect_recovery(workload, acknowledged)
}

test "a second power cut, during recovery, loses no acknowledged commit" {
  set_time_limit(300s)
  Disk.garbles_torn_writes = true
  acknowledged = Workload.committing.run_until_power_cut()
  (seed, next_seed) = each((1, 3), (2, 4), (tearing_seed, tearing_seed))
  Disk.restart(seed)

  Disk.power_loss_after = each(0..=recovery_changes)
  _ = Store.open("club") catch io.Error(_) {}
  Disk.restart(next_seed)
  expect_recovery(:committing, acknowledged)
}

// Whichever of the mark and its copy the first fault tears, a repair that failed reads back as if
// it had worked. The next recovery mustn't then put the other one at risk.
test "a power cut during recovery loses no acknowledged commit, even after a failed recovery" {
  Disk.garbles_torn_writes = true
  var acknowledged = 1
  {
    var store = Store.open("club")
    commit_round(edit store, 1)
    Disk.power_loss_after = each(0..=commit_changes)
    commit_round(edit store, 2)
    acknowledged = 2
  } catch io.Error(_) {}

  Disk.restart(each(2, tearing_seed))

  Disk.failing_changes = [each(0..=repair_changes)]
  _ = Store.open("club") catch io.Error(_) {}
  Disk.failing_changes = []
  Disk.lose_added_bytes()

  Disk.power_loss_after = each(0..=repair_changes)
  _ = Store.open("club") catch io.Error(_) {}
  Disk.restart(each(2, tearing_seed))
  expect acknowledged <= recovered_round() <= acknowledged + 1
}

// The tests below check that those above reach the faults that they're meant to.

test "the faults reach every change of each workload" {
  workload = each(Workload.all)
  var before = 0
  acknowledged = workload.run(each(buffer_sizes), () => { before = Disk.changes_tried })
  expect acknowledged == workload.steps().size
  expect Disk.changes_tried - before <= workload.changes
}

test "the faults reach every change of a recovery that has to create the store" {
  _ = Store.open("club")
  expect Disk.changes_tried <= recovery_changes
}

test "the faults reach every change of one commit, and of the recovery from a torn one" {
  {
    var store = Store.open("club")
    before = Disk.changes_tried
    commit_round(edit store, 1)
    expect Disk.changes_tried - before <= commit_changes
  }

  io.open_to_write("club/reports.log").add("part of a commit")
  before_recovery = Disk.changes_tried
  expect recovered_round() == 1
  expect Disk.changes_tried - before_recovery <= repair_changes
}

test "a power cut can tear the mark, and the commit that moved it is then kept" {
  Disk.garbles_torn_writes = true
  var store = Store.open("club")
  Disk.power_loss_after = commit_changes - 1
  expect commit_round(edit store, 1) fails io.Error(_)
  Disk.restart(tearing_seed)

  expect has_torn_mark(Fs.files["club/reports.log"])
  expect recovered_round() == 1
}

test "a smaller buffer splits the commits into more writes" {
  write_counts = buffer_sizes.map(buffer_size => {
    io.remove_tree("club")
    before = Disk.changes_tried
    _ = Workload.committing.run(buffer_size, () => {})
    Disk.changes_tried - before
  })

  expect write_counts[0] + rounds <= write_counts[1] <= write_counts[2] - rounds
}
