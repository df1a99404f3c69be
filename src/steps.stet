// Carries out a script's steps on a store, and words the answers.
import ./chain { Version }
import ./script { Step }
import ./store { Store }

// Returns the step's answer, which is one line.
pub fn perform(edit store: Store, step: Step) -> Text {
  match step {
    :begin(transaction) => {
      store.begin(transaction)
      "{transaction} began"
    }
    :begin_at(transaction, point) =>
      "{transaction} began at commit {store.begin_at(transaction, point)}"
    :read(transaction, report) => match store.read(transaction, report) {
      some(text) => "{transaction} read {report}: {text}"
      none => "{transaction} found no {report}"
    }
    :write(transaction, report, text) => {
      store.write(transaction, report, text)
      "{transaction} wrote {report}"
    }
    :delete(transaction, report) => {
      store.delete(transaction, report)
      "{transaction} deleted {report}"
    }
    :list(transaction) => {
      names = store.list(transaction)
      if names.is_empty() { return "{transaction} sees no reports" }
      "{transaction} sees: {names.join(" ")}"
    }
    :commit(transaction) => match store.commit(transaction) {
      :committed => "{transaction} committed"
      :conflict(report) => "{transaction} saved nothing: conflict on {report}"
    }
    :abandon(transaction) => {
      store.abandon(transaction)
      "{transaction} abandoned"
    }
    :vacuum(keep) => "vacuum removed {store.vacuum(keep).with_noun("version", "versions")}"
    :versions(report) => {
      versions = store.versions_of(report)
      if versions.is_empty() { return "{report} has no versions" }
      "{report}: {versions.map(describe).join(", ")}"
    }
    :pin(name, point) => "pinned {name} at commit {store.pin(name, point)}"
    :unpin(name) => {
      store.unpin(name)
      "unpinned {name}"
    }
    :pins => {
      pins = store.pins()
      if pins.is_empty() { return "no pins" }
      "pins: {pins.keys().sorted().map(name => "{name} at commit {pins[name]}").join(", ")}"
    }
    :compare(transaction, point) => {
      (commit, differences) = store.compare(transaction, point)
      if differences.is_empty() { return "{transaction} matches commit {commit}" }
      listed = differences.map(difference => "{difference.name} {difference.kind.name}")
      "{transaction} differs from commit {commit}: {listed.join(", ")}"
    }
    :restore(transaction, point, only) => {
      (commit, count) = store.restore(transaction, point, only)
      "{transaction} restored {count.with_noun("report", "reports")} from commit {commit}"
    }
  }
}

fn describe(version: Version) -> Text {
  "{if version.is_deletion { "deleted" } else { "written" }} by commit {version.commit}"
}
