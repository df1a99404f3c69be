// Compares the engine with a model that's written from the spec's words. The model has no versions:
// each transaction gets a copy of the whole store.
import random
import system { FakeDisk }
import ./store { Misuse, Outcome, Store }

with Fs, Disk, FileInfo, FileControl = FakeDisk.new()

// With so few names, transactions often meet.
type Scout = ann | bo | cy
type Prospect = okafor | silva

type Action =
  | begin(Scout)
  | write(Scout, Prospect)
  | delete(Scout, Prospect)
  | commit(Scout)
  | abandon(Scout)
  | vacuum
  | cut_power

fn Action.scout(self) -> Scout? {
  match self {
    :begin(scout) | :commit(scout) | :abandon(scout) => scout
    :write(scout, _) | :delete(scout, _) => scout
    :vacuum | :cut_power => none
  }
}

type Work {
  snapshot: Map<Prospect, Text>,
  view: Map<Prospect, Text>,
  changed: List<Prospect> = [],
  changed_by_others: Set<Prospect> = Set(),
}

type Model { saved: Map<Prospect, Text> = Map(), open: Map<Scout, Work> = Map() }

fn Model.change(edit self, scout: Scout, prospect: Prospect, text: Text?) {
  edit work = @open[scout]
  work.changed.push(prospect)
  set(edit work.view, prospect, text)
}

fn set(edit reports: Map<Prospect, Text>, prospect: Prospect, text: Text?) {
  if text is some(written) {
    reports[prospect] = written
  } else {
    _ = reports.swap_remove(prospect)
  }
}

// Returns the reports that stand in the commit's way, in the order that the scout changed them.
fn Model.commit(edit self, scout: Scout) -> List<Prospect> {
  work = @open.swap_remove(scout) else panic("the scout has begun")
  contested = work.changed.filter(prospect => work.changed_by_others.has(prospect))
  if contested.is_empty() {
    for prospect in work.changed { set(edit @saved, prospect, work.view.get(prospect)) }
    for _, edit other in @open { other.changed_by_others.extend(work.changed) }
  }

  contested
}

// Returns how many different texts of a report anyone can still see, apart from their own changes.
fn Model.text_count(self, prospect: Prospect) -> Int {
  views = @open.values().map(work => work.snapshot) + [@saved]
  Set.of(views.filter_map(view => view.get(prospect))).size
}

fn expect_view(store: Store, transaction: Str, view: Map<Prospect, Text>) {
  for prospect in Prospect.all {
    expect store.read(transaction, prospect.name) == view.get(prospect)
  }

  expect store.list(transaction) == view.map((prospect, _) => copy prospect.name).sorted()
}

fn version_count(store: Store) -> Int {
  Prospect.all.sum(prospect => store.versions_of(prospect.name).size)
}

fn expect_agreement(actions: [Action]) {
  var store = Store.open("club"), model = Model {}
  for number, action in actions {
    // A scout who acts without having begun does that first, so that no action is wasted.
    if action.scout() is some(scout) and not model.open.has(scout) {
      store.begin(scout.name)
      model.open[scout] = Work { snapshot: model.saved, view: model.saved }
    }

    match action {
      :begin(scout) => expect store.begin(scout.name) fails Misuse.already_open(_)
      :write(scout, prospect) => {
        store.write(scout.name, prospect.name, "text {number}")
        model.change(scout, prospect, "text {number}")
      }
      :delete(scout, prospect) => {
        store.delete(scout.name, prospect.name)
        model.change(scout, prospect, none)
      }
      :commit(scout) => {
        contested = model.commit(scout)
        match store.commit(scout.name) {
          :committed => expect contested.is_empty()
          :conflict(name) => expect contested.first()?.name == name
        }
      }
      :abandon(scout) => {
        store.abandon(scout.name)
        _ = model.open.swap_remove(scout)
      }
      :vacuum => {
        (versions_before, changes_before) = (version_count(store), Disk.changes_tried)
        removed = store.vacuum()
        expect removed == versions_before - version_count(store)
        expect (removed == 0) == (Disk.changes_tried == changes_before)
        for prospect in Prospect.all {
          versions = store.versions_of(prospect.name)
          expect versions.count(version => not version.is_deletion) == model.text_count(prospect)
          if model.open.is_empty() { expect versions.all(version => not version.is_deletion) }
        }
      }
      :cut_power => {
        Disk.restart(number)
        store = Store.open("club")
        model.open.clear()
      }
    }

    for scout, work in model.open { expect_view(store, scout.name, work.view) }
    store.begin("newcomer")
    expect_view(store, "newcomer", model.saved)
    store.abandon("newcomer")
  }
}

test "the engine agrees with the model" (actions: List<Action>) { expect_agreement(actions) }

// Generated lists are short, and seldom let a chain grow under an old reader.
test "the engine agrees with the model over a long run with a slow reader" (seed: Int) {
  var rng = random.new(seed), actions = List<Action>()
  for _ in 0..150 {
    // cy seldom acts, and so holds an old snapshot.
    scout = if rng.below(12) == 0 { Scout.cy } else { Scout.all[rng.below(2)] }
    prospect = Prospect.all[rng.below(2)]
    actions.push(match rng.below(100) {
      0..=29 => :write(scout, prospect)
      30..=44 => :delete(scout, prospect)
      45..=79 => :commit(scout)
      80..=83 => :abandon(scout)
      84..=87 => :begin(scout)
      88..=98 => :vacuum
      else => :cut_power
    })
  }

  expect_agreement(actions)
}
