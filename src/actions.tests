// Ordinary work on a store, for the tests that change its files or its path behind its back.
import tasks
import ./store { Store }

pub const log_path = "club/reports.log"

pub type Prospect = okafor | silva
pub type Action = revise(Prospect) | delete(Prospect) | vacuum | pin_or_unpin(Prospect)

// What a user has been told is committed.
pub type Reports = Map<Text, Text>

// Commits one change in a transaction of its own.
pub fn save(edit store: Store, name: Str, text: Text?) {
  store.begin("ann")
  match text {
    some(written) => store.write("ann", name, written)
    none => store.delete("ann", name)
  }

  outcome = store.commit("ann")
  expect outcome == :committed
}

pub fn commit(edit store: Store, edit told: Reports, name: Str, text: Text?) {
  save(edit store, name, text)
  if text is some(written) { told[name] = written } else { _ = told.swap_remove(name) }
}

pub fn perform(edit store: Store, edit told: Reports, actions: [Action]) {
  for number, action in actions {
    match action {
      :revise(prospect) => commit(edit store, edit told, prospect.name, "text {number}")
      :delete(prospect) => commit(edit store, edit told, prospect.name, none)
      :vacuum => _ = store.vacuum()
      :pin_or_unpin(prospect) => if store.pins().has(prospect.name) {
        store.unpin(prospect.name)
      } else {
        _ = store.pin(prospect.name, none)
      }
    }
  }
}

pub fn reports_in(folder: Path) -> Reports {
  var store = Store.open(folder)
  store.begin("cy")
  Map.of(store.list("cy"), name => (copy name, store.read("cy", name) else panic("it's listed")))
}

// The fake disk's clock moves every 10 ms.
pub fn let_disk_clock_tick() { _ = tasks.sleep(20ms) }
