// Stops a fixed piece of work at each of its changes to the disk, and checks what reopening finds.
import io
import system { FakeDisk }
import ./log { default_buffer_size }
import ./store { Store }

with Fs, Disk, FileInfo, FileControl = FakeDisk.new()

const rounds = 3
const prospects: List<Text> = ["ito", "okafor", "silva"]

// With these buffers, a commit takes one write, two, or one for each of its entries.
const buffer_sizes: List<Size> = [default_buffer_size, 4000, 1]

// Enough to reach every change that the work makes, and that a recovery does. A test checks both.
const work_changes = 70
const recovery_changes = 16

// Each round deletes another of the reports, and writes the rest. Its commit spans several disk
// blocks, so that a power cut can tear it.
fn text_of(prospect: Str, round: Int) -> Text? {
  if prospect == prospects[round % prospects.size] { return none }
  "{prospect} {round} ".repeat(400)
}

// ann commits the round, and then dee loses a conflict with it.
fn commit_round(edit store: Store, round: Int) {
  store.begin("dee")
  store.write("dee", "lost", "never saved")
  store.write("dee", "okafor", "never saved")

  store.begin("ann")
  for prospect in prospects {
    match text_of(prospect, round) {
      some(text) => store.write("ann", prospect, text)
      none => store.delete("ann", prospect)
    }
  }

  won = store.commit("ann")
  expect won == :committed
  lost = store.commit("dee")
  expect lost == :conflict("okafor")
}

// Creates a store, commits and vacuums, beside a transaction that never commits. Returns the last
// round that was acknowledged before a failure.
fn work(buffer_size: Size) -> Int {
  var acknowledged = 0
  {
    var store = Store.open("club", buffer_size)
    for round in 1..=rounds {
      commit_round(edit store, round)
      acknowledged = round
      if round == 1 {
        store.begin("bo")
        store.write("bo", "uncommitted", "never saved")
      }
    }

    // That's all of round 2, and round 1's deletion. Round 3's stays, to hide the text that bo
    // sees.
    removed = store.vacuum()
    expect removed == 4
  } catch io.Error(_) {}

  acknowledged
}

// Reopens the store, and returns the round whose commit it holds. That has to be whole.
fn recovered_round() -> Int {
  var store = Store.open("club")
  expect io.list_names("club") == ["reports.log"]
  expect store.versions_of("lost").is_empty() and store.versions_of("uncommitted").is_empty()
  store.begin("cy")
  if store.list("cy").is_empty() { return 0 }

  round = store.versions_of("okafor").last()?.commit else panic("each round changes okafor")
  expect store.list("cy") == prospects.filter(prospect => text_of(prospect, round) is not none)
  for prospect in prospects {
    expect store.read("cy", prospect) == text_of(prospect, round)
  }

  round
}

// The commit that was under way may be there too. Whatever is found has to stay, and new commits
// have to last.
fn expect_recovery(acknowledged: Int) {
  round = recovered_round()
  expect acknowledged <= round <= acknowledged + 1
  if each(false, true) {
    Disk.restart(0)
    expect recovered_round() == round
  }

  var store = Store.open("club")
  commit_round(edit store, round + 1)
  Disk.restart(0)
  expect recovered_round() == round + 1
}

test "the other tests stop the work and the recovery at every change" {
  _ = Store.open("other")
  expect Disk.changes_tried <= recovery_changes

  before = Disk.changes_tried
  expect work(each(buffer_sizes)) == rounds
  expect Disk.changes_tried - before <= work_changes
}

test "a smaller buffer splits the commits into more writes" {
  write_counts = buffer_sizes.map(buffer_size => {
    io.remove_tree("club")
    before = Disk.changes_tried
    _ = work(buffer_size)
    Disk.changes_tried - before
  })

  expect write_counts[0] + rounds <= write_counts[1] <= write_counts[2] - rounds
}

test "a power cut loses no acknowledged commit" {
  Disk.garbles_torn_writes = true
  Disk.power_loss_after = each(0..=work_changes)
  acknowledged = work(each(buffer_sizes))
  Disk.restart(each(0..6))
  expect_recovery(acknowledged)
}

test "nor does a second one during recovery" {
  Disk.garbles_torn_writes = true
  Disk.power_loss_after = each(0..=work_changes)
  acknowledged = work(each(buffer_sizes))
  seed = each(1..3)
  Disk.restart(seed)

  Disk.power_loss_after = each(0..=recovery_changes)
  _ = Store.open("club") catch io.Error(_) {}
  Disk.restart(seed + 2)
  expect_recovery(acknowledged)
}

// What a failed sync didn't save still reads back, so a recovery that trusted it would lose it
// later.
test "nor does a write or a sync that fails" {
  Disk.failing_changes = [each(0..=work_changes)]
  acknowledged = work(each(buffer_sizes))
  Disk.failing_changes = []
  if each(false, true) { Disk.drop_cache() }
  expect_recovery(acknowledged)
}
