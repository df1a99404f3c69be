// Fixed pieces of work, which tests stop at each of their changes to the disk.
import io
import system { FakeDisk }
import ./log { LogError, default_buffer_size }
import ./store { Store }

with Fs, Disk, FileInfo, FileControl = FakeDisk.new()

const prospects: List<Text> = ["ito", "okafor", "silva"]

// With these buffers, a commit takes one write, two, or one for each of its entries.
pub const buffer_sizes: List<Size> = [default_buffer_size, 4000, 1]

// With most seeds, a power cut keeps or loses a write as small as the mark whole. A test checks
// that this one garbles it.
pub const tearing_seed = 15

// Each round deletes another of the reports, and writes the rest. Its commit spans several disk
// blocks, so that a power cut can tear it.
fn text_of(prospect: Str, round: Int) -> Text? {
  if prospect == prospects[round % prospects.size] { return none }
  "{prospect} {round} ".repeat(400)
}

// ann commits the round, and then dee loses a conflict with it.
pub fn commit_round(edit store: Store, round: Int) {
  store.begin("dee")
  store.write("dee", "lost", "never saved")
  store.write("dee", "okafor", "never saved")

  store.begin("ann")
  for prospect in prospects {
    match text_of(prospect, round) {
      some(text) => store.write("ann", prospect, text)
      none => store.delete("ann", prospect)
    }
  }

  won = store.commit("ann")
  expect won == :committed
  lost = store.commit("dee")
  expect lost == :conflict("okafor")
}

pub fn expect_round(store: Store, transaction: Str, round: Int) {
  for prospect in prospects {
    expect store.read(transaction, prospect) == text_of(prospect, round)
  }
}

// Reopens the store, and returns the round whose commit it holds. That has to be whole.
pub fn recovered_round() -> Int {
  var store = Store.open("club")
  expect io.list_names("club") == ["reports.log"]
  expect store.versions_of("lost").is_empty() and store.versions_of("uncommitted").is_empty()
  store.begin("cy")
  if store.list("cy").is_empty() { return 0 }

  round = store.versions_of("okafor").last()?.commit else panic("each round changes okafor")
  expect store.list("cy") == prospects.filter(prospect => text_of(prospect, round) is not none)
  expect_round(store, "cy", round)
  round
}

pub type Step =
  | commit(round: Int)
  | leave_uncommitted
  | pin(name: Text, round: Int)
  | unpin(name: Text)
  | vacuum(keep: Int, removed: Int)

fn take_step(edit store: Store, step: Step) {
  match step {
    :commit(round) => commit_round(edit store, round)
    :leave_uncommitted => {
      store.begin("bo")
      store.write("bo", "uncommitted", "never saved")
    }
    :pin(name, round) => _ = store.pin(name, :commit(round))
    :unpin(name) => store.unpin(name)
    :vacuum(keep, expected) => {
      removed = store.vacuum(keep)
      expect removed == expected
    }
  }
}

pub const rounds = 3  // in the committing workload

// `changes` is enough to reach every change that its steps make to the disk. A test checks that.
pub table Workload | changes: Int {
  committing       | 70
  pinning          | 90
  sparing          | 24
}

// A long name spans disk blocks, so that a power cut can tear its pin.
const long_name = "deadline".repeat(600)

pub fn Workload.steps(self) -> List<Step> {
  match self {
    // The vacuum removes all of round 2, and round 1's deletion. Round 3's stays, to hide the text
    // that the uncommitted transaction sees.
    :committing => [
      :commit(1),
      :leave_uncommitted,
      :commit(2),
      :commit(3),
      :vacuum(keep: 1, removed: 4),
    ]
    :pinning => [
      :commit(1),
      :pin(long_name, 1),
      :commit(2),
      :commit(3),
      :pin("board", 2),
      :unpin(long_name),
      :vacuum(keep: 1, removed: 4),
      :pin("copy", 2),
      :unpin("board"),
    ]
    :sparing => [:vacuum(keep: 3, removed: 3)]
  }
}

// Returns a store with six rounds. Round 2 is pinned, and a vacuum has put round 1 out of reach.
fn store_with_a_past(buffer_size: Size) -> Store {
  var store = Store.open("club", buffer_size)
  for round in 1..=3 { commit_round(edit store, round) }
  _ = store.pin("deadline", :commit(2))
  _ = store.vacuum(keep: 2)
  for round in 4..=6 { commit_round(edit store, round) }
  store
}

// Takes the steps with the disk as `set_fault` leaves it, and returns how many were acknowledged
// before a failure. Sparing starts from a store that's already open. The others create theirs, and
// the fault can stop that too.
pub fn Workload.run(self, buffer_size: Size, set_fault: fn()) -> Int {
  prepared: Store? = if self is :sparing { store_with_a_past(buffer_size) } else { none }
  set_fault()

  var acknowledged = 0
  {
    var store = (take prepared) else Store.open("club", buffer_size)
    for step in @steps() {
      take_step(edit store, step)
      acknowledged += 1
    }
  } catch e {
    // The change that fails may be the one that gives a vacuum's draft its permissions.
    is_vacuum = @steps()[acknowledged] is :vacuum(_, _)
    expect e is io.Error(_) or (is_vacuum and e is LogError(:would_narrow_permissions))
  }

  acknowledged
}

// Cuts the power at each change, with each buffer. The caller restarts the disk.
pub fn Workload.run_until_power_cut(self) -> Int {
  change = each(0..=@changes)
  @run(each(buffer_sizes), () => { Disk.power_loss_after = change })
}
