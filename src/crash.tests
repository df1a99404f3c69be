// Stops a fixed piece of work at each of its changes to the disk, and checks what reopening finds.
import io
import system { FakeDisk }
import ./store { Store }

with Fs, Disk, FileInfo, FileControl = FakeDisk.new()

const rounds = 3
const prospects: List<Text> = ["okafor", "silva"]

// Enough to reach every change that the work makes, and that a recovery does. A test checks both.
const work_changes = 50
const recovery_changes = 16

// Each commit spans several disk blocks, so that a power cut can tear it.
fn text_of(round: Int) -> Text { "round {round} ".repeat(400) }

fn commit_round(edit store: Store, round: Int) {
  store.begin("ann")
  for prospect in prospects { store.write("ann", prospect, text_of(round)) }
  outcome = store.commit("ann")
  expect outcome == :committed
}

// Creates a store, commits and vacuums, beside a transaction that never commits. Returns the last
// round that was acknowledged before a failure.
fn work() -> Int {
  var acknowledged = 0
  {
    var store = Store.open("club")
    for round in 1..=rounds {
      commit_round(edit store, round)
      acknowledged = round
      if round == 1 {
        store.begin("bo")
        store.write("bo", "uncommitted", "never saved")
      }
    }

    removed = store.vacuum()
    expect removed == 2
  } catch io.Error(_) {}

  acknowledged
}

// Reopens the store, and returns the round whose commit it holds. That has to be whole.
fn recovered_round() -> Int {
  var store = Store.open("club")
  expect io.list_names("club") == ["reports.log"]
  store.begin("cy")
  if store.list("cy").is_empty() { return 0 }

  expect store.list("cy") == prospects
  round = store.versions_of("okafor").last()?.commit else panic("okafor was listed")
  for prospect in prospects { expect store.read("cy", prospect) == text_of(round) }
  round
}

// The commit that was under way may be there too. Whatever is found has to stay, and new commits
// have to last.
fn expect_recovery(acknowledged: Int) {
  round = recovered_round()
  expect acknowledged <= round <= acknowledged + 1
  if each(false, true) {
    Disk.restart(0)
    expect recovered_round() == round
  }

  var store = Store.open("club")
  commit_round(edit store, round + 1)
  Disk.restart(0)
  expect recovered_round() == round + 1
}

test "the other tests stop the work and the recovery at every change" {
  _ = Store.open("other")
  expect Disk.changes_tried <= recovery_changes

  before = Disk.changes_tried
  expect work() == rounds
  expect Disk.changes_tried - before <= work_changes
}

test "a power cut loses no acknowledged commit" {
  Disk.garbles_torn_writes = true
  Disk.power_loss_after = each(0..=work_changes)
  acknowledged = work()
  Disk.restart(each(0..6))
  expect_recovery(acknowledged)
}

test "nor does a second one during recovery" {
  Disk.garbles_torn_writes = true
  Disk.power_loss_after = each(0..=work_changes)
  acknowledged = work()
  seed = each(1..3)
  Disk.restart(seed)

  Disk.power_loss_after = each(0..=recovery_changes)
  _ = Store.open("club") catch io.Error(_) {}
  Disk.restart(seed + 2)
  expect_recovery(acknowledged)
}

// What a failed sync didn't save still reads back, so a recovery that trusted it would lose it
// later.
test "nor does a write or a sync that fails" {
  Disk.failing_changes = [each(0..=work_changes)]
  acknowledged = work()
  Disk.failing_changes = []
  if each(false, true) { Disk.drop_cache() }
  expect_recovery(acknowledged)
}
