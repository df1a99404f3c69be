// Compares the engine with a model that's written from the spec's words. The model has no versions:
// each commit and each transaction gets a copy of the whole store.
import random
import system { FakeDisk }
import ./chain { Version }
import ./store { Misuse, Outcome, Point, Store }

with Fs, Disk, FileInfo, FileControl = FakeDisk.new()

// With so few names, transactions often meet.
type Scout = ann | bo | cy
type Prospect = okafor | silva
type Pin = deadline | board

// A number is given by how far back it is from the next commit, which is the one past the last.
type Target = back(Distance) | pin(Pin)
type Distance = Int where 0 <= it <= 6

type Keep = Int where 1 <= it <= 8

type Action =
  | begin(Scout)
  | begin_at(Scout, Target)
  | write(Scout, Prospect)
  | write_usual_text(Scout, Prospect)
  | delete(Scout, Prospect)
  | commit(Scout)
  | abandon(Scout)
  | restore(Scout, Target, Prospect?)
  | pin(Pin, Target?)
  | unpin(Pin)
  | vacuum
  | vacuum_keep(Keep)
  | cut_power

fn Action.scout(self) -> Scout? {
  match self {
    :begin(scout) | :commit(scout) | :abandon(scout) => scout
    :write(scout, _) | :delete(scout, _) => scout
    :write_usual_text(scout, _) | :restore(scout, _, _) => scout
    :begin_at(_, _) | :pin(_, _) | :unpin(_) | :vacuum | :vacuum_keep(_) | :cut_power => none
  }
}

type Work {
  snapshot: Int,
  view: Map<Prospect, Text>,
  is_read_only: Bool = false,
  changed: List<Prospect> = [],
  changed_by_others: Set<Prospect> = Set(),
}

type Commit { reports: Map<Prospect, Text> = Map(), changed: List<Prospect> = [] }

type Model {
  commits: List<Commit> = [Commit {}],
  open: Map<Scout, Work> = Map(),
  pins: Map<Pin, Int> = Map(),
  all_in_reach_from: Int = 0,
}

fn Model.last(self) -> Int { @commits.size - 1 }

fn Model.saved(self) -> Map<Prospect, Text> { @commits[@last()].reports }

fn Model.point(self, target: Target) -> Point {
  from constants

  match target {
    :back(distance) => :commit(max(@commits.size - distance, 0))
    :pin(pin) => :pin(pin.name)
  }
}

// Returns none if it's a mistake to use the point.
fn Model.commit_at(self, point: Point) -> Int? {
  match point {
    :pin(name) => @pins.get(try Pin.from_name(name))
    :commit(number) => {
      is_in_reach = @all_in_reach_from <= number <= @last() or @pins.values().has(number)
      if is_in_reach { number } else { none }
    }
  }
}

// Returns what `compare` should list, or none if it's a mistake to ask.
fn Model.compare(self, scout: Scout, point: Point) -> List<(Prospect, Text)>? {
  (work, commit) = (@open[scout], try @commit_at(point))
  if commit > work.snapshot { return none }
  then = @commits[commit].reports
  Prospect.all.filter(prospect => then.get(prospect) != work.view.get(prospect)).map(prospect => {
    word = if not then.has(prospect) {
      "added"
    } else if work.view.has(prospect) {
      "changed"
    } else {
      "deleted"
    }

    (prospect, copy word)
  })
}

fn Model.change(edit self, scout: Scout, prospect: Prospect, text: Text?) {
  edit work = @open[scout]
  work.changed.push(prospect)
  set(edit work.view, prospect, text)
}

fn set(edit reports: Map<Prospect, Text>, prospect: Prospect, text: Text?) {
  if text is some(written) {
    reports[prospect] = written
  } else {
    _ = reports.swap_remove(prospect)
  }
}

// Returns the reports that stand in the commit's way, in the order that the scout changed them.
fn Model.commit(edit self, scout: Scout) -> List<Prospect> {
  work = @open.swap_remove(scout) else panic("the scout has begun")
  contested = work.changed.filter(prospect => work.changed_by_others.has(prospect))
  if contested.is_empty() and not work.changed.is_empty() {
    var reports = @saved()
    for prospect in work.changed { set(edit reports, prospect, work.view.get(prospect)) }
    @commits.push(Commit { reports, changed: work.changed })
    for _, edit other in @open { other.changed_by_others.extend(work.changed) }
  }

  contested
}

// Returns the numbers of the last `keep` commits, oldest first.
fn Model.spared(self, keep: Keep) -> List<Int> {
  copy List.filled_by(@commits.size, number => Int(number)).last_items(keep)
}

// Returns the commits that wrote the texts of a report that anyone can still see, in order, if a
// pin is also at each spared commit. One that's already out of reach has only what's left in
// `stored`.
fn Model.seen_writes(self, prospect: Prospect, spared: [Int], stored: [Version]) -> List<Int> {
  (whole, lost) = (
    spared.filter(commit => commit >= @all_in_reach_from),
    spared.filter(commit => commit < @all_in_reach_from),
  )
  views = @open.values().map(work => work.snapshot) + @pins.values() + whole
  writes = views.filter(view => @commits[view].reports.has(prospect)).filter_map(view => {
    @commits[..view + 1].find_last_where(commit => commit.changed.has(prospect))
  })

  remains = lost.filter_map(commit => {
    version = try stored.last_where(earlier => earlier.commit <= commit)
    if version.is_deletion { none } else { Int(version.commit) }
  })

  Set.of<Int>(writes.map(write => Int(write)) + remains).keys().sorted()
}

fn expect_view(store: Store, transaction: Str, view: Map<Prospect, Text>) {
  for prospect in Prospect.all {
    expect store.read(transaction, prospect.name) == view.get(prospect)
  }

  expect store.list(transaction) == view.map((prospect, _) => copy prospect.name).sorted()
}

fn version_count(store: Store) -> Int {
  Prospect.all.sum(prospect => store.versions_of(prospect.name).size)
}

fn expect_change(
  edit store: Store,
  edit model: Model,
  scout: Scout,
  prospect: Prospect,
  text: Text?,
) {
  is_refused = {
    match text {
      some(written) => store.write(scout.name, prospect.name, written)
      none => store.delete(scout.name, prospect.name)
    }

    false
  } catch Misuse(_) {
    true
  }

  expect is_refused == model.open[scout].is_read_only
  if not is_refused { model.change(scout, prospect, text) }
}

fn expect_restore(
  edit store: Store,
  edit model: Model,
  scout: Scout,
  point: Point,
  only: Prospect?,
) {
  differences = if model.open[scout].is_read_only { none } else { model.compare(scout, point) }
  (some(commit), some(listed)) = (model.commit_at(point), differences) else {
    expect store.restore(scout.name, point, only?.name) fails Misuse(_)
    return
  }

  restored =
    listed.map(difference => difference.0).filter(prospect => only is none or only == prospect)
  expect store.restore(scout.name, point, only?.name) == (commit, restored.size)
  for prospect in restored {
    model.change(scout, prospect, model.commits[commit].reports.get(prospect))
  }
}

fn expect_vacuum(edit store: Store, edit model: Model, keep: Keep) {
  spared = model.spared(keep)
  seen_writes = Map.of(Prospect.all, prospect => {
    (prospect, model.seen_writes(prospect, spared, store.versions_of(prospect.name)))
  })

  (versions_before, changes_before) = (version_count(store), Disk.changes_tried)
  removed = store.vacuum(keep)
  expect removed == versions_before - version_count(store)
  expect (removed == 0) == (Disk.changes_tried == changes_before)
  if removed > 0 {
    model.all_in_reach_from = max(model.all_in_reach_from, spared[0])
  }

  for prospect in Prospect.all {
    versions = store.versions_of(prospect.name)
    texts = versions.filter(version => not version.is_deletion)
    expect texts.map(version => Int(version.commit)) == seen_writes[prospect]
    for i, version in versions {
      hides_a_text = i > 0 and not versions[i - 1].is_deletion
      shows_a_conflict = i + 1 == versions.size
        and model.open.any((_, work) => not work.is_read_only and work.snapshot < version.commit)
      expect not version.is_deletion or hides_a_text or shows_a_conflict
    }
  }
}

// Each point is shown and compared just as it was, or else refused.
fn expect_point(edit store: Store, model: Model, point: Point) {
  if model.commit_at(point) is some(commit) {
    expect store.begin_at("historian", point) == commit
    expect_view(store, "historian", model.commits[commit].reports)
    store.abandon("historian")
  } else {
    expect store.begin_at("historian", point) fails Misuse(_)
  }

  for scout, _ in model.open {
    if model.compare(scout, point) is some(listed) {
      expect store.compare(scout.name, point).1.map(found => "{found.name} {found.kind.name}")
        == listed.map(((prospect, word)) => "{prospect.name} {word}")
    } else {
      expect store.compare(scout.name, point) fails Misuse(_)
    }
  }
}

fn perform(edit store: Store, edit model: Model, number: Int, action: Action) {
  match action {
    :begin(scout) => expect store.begin(scout.name) fails Misuse.already_open(_)
    :begin_at(scout, target) => {
      point = model.point(target)
      if model.commit_at(point) is some(commit) and not model.open.has(scout) {
        expect store.begin_at(scout.name, point) == commit
        view = model.commits[commit].reports
        model.open[scout] = Work { snapshot: commit, view, is_read_only: true }
      } else {
        expect store.begin_at(scout.name, point) fails Misuse(_)
      }
    }
    :write(scout, prospect) =>
      expect_change(edit store, edit model, scout, prospect, "text {number}")
    :write_usual_text(scout, prospect) =>
      expect_change(edit store, edit model, scout, prospect, "usual")
    :delete(scout, prospect) => expect_change(edit store, edit model, scout, prospect, none)
    :commit(scout) => {
      contested = model.commit(scout)
      match store.commit(scout.name) {
        :committed => expect contested.is_empty()
        :conflict(name) => expect contested.first()?.name == name
      }
    }
    :abandon(scout) => {
      store.abandon(scout.name)
      _ = model.open.swap_remove(scout)
    }
    :restore(scout, target, only) =>
      expect_restore(edit store, edit model, scout, model.point(target), only)
    :pin(pin, target) => {
      point = target.map(chosen => model.point(chosen))
      if model.commit_at(point else :commit(model.last())) is some(commit)
          and not model.pins.has(pin) {
        expect store.pin(pin.name, point) == commit
        model.pins[pin] = commit
      } else {
        expect store.pin(pin.name, point) fails Misuse(_)
      }
    }
    :unpin(pin) => if model.pins.swap_remove(pin) is none {
      expect store.unpin(pin.name) fails Misuse.unknown_pin(_)
    } else {
      store.unpin(pin.name)
    }
    :vacuum => expect_vacuum(edit store, edit model, 1)
    :vacuum_keep(keep) => expect_vacuum(edit store, edit model, keep)
    :cut_power => {
      Disk.restart(number)
      store = Store.open("club")
      model.open.clear()
    }
  }
}

fn expect_agreement(actions: [Action]) {
  var store = Store.open("club"), model = Model {}
  for number, action in actions {
    // A scout who acts without having begun does that first, so that no action is wasted.
    if action.scout() is some(scout) and not model.open.has(scout) {
      store.begin(scout.name)
      model.open[scout] = Work { snapshot: model.last(), view: model.saved() }
    }

    perform(edit store, edit model, number, action)

    for scout, work in model.open { expect_view(store, scout.name, work.view) }
    store.begin("newcomer")
    expect_view(store, "newcomer", model.saved())
    store.abandon("newcomer")

    for pin in Pin.all { expect_point(edit store, model, :pin(pin.name)) }
    if action is :vacuum | :vacuum_keep(_) | :cut_power | :unpin(_) or number + 1 == actions.size {
      for commit in 0..=model.last() + 1 { expect_point(edit store, model, :commit(commit)) }
    }
  }
}

test "the engine agrees with the model" (actions: List<Action>) { expect_agreement(actions) }

// Generated lists are short, and seldom let a chain grow under an old reader. So this draws a long
// one, with the mix of actions that `draw` gives.
fn long_run(
  seed: Int,
  length: Int,
  draw: fn(edit random.Rng, Scout, Prospect) -> Action,
) -> List<Action> {
  var rng = random.new(seed), actions = List<Action>()
  for _ in 0..length {
    // cy seldom acts, and so holds an old snapshot.
    scout = if rng.below(12) == 0 { Scout.cy } else { Scout.all[rng.below(2)] }
    prospect = Prospect.all[rng.below(2)]
    actions.push(draw(edit rng, scout, prospect))
  }

  actions
}

// Only open transactions hold versions back.
fn draw_without_the_past(edit rng: random.Rng, scout: Scout, prospect: Prospect) -> Action {
  match rng.below(100) {
    0..=29 => :write(scout, prospect)
    30..=44 => :delete(scout, prospect)
    45..=79 => :commit(scout)
    80..=83 => :abandon(scout)
    84..=87 => :begin(scout)
    88..=98 => :vacuum
    else => :cut_power
  }
}

test "the engine agrees with the model over a long run with a slow reader" (seed: Int) {
  expect_agreement(long_run(seed, 150, draw_without_the_past))
}

// cy mostly reads the past, and stays there for a while.
fn draw_with_pins(edit rng: random.Rng, scout: Scout, prospect: Prospect) -> Action {
  pin = Pin.all[rng.below(2)]
  target: Target = if rng.below(3) == 0 { :pin(Pin.all[rng.below(2)]) } else { :back(rng.below(7)) }
  match rng.below(100) {
    0..=14 => :write(scout, prospect)
    15..=20 => :write_usual_text(scout, prospect)
    21..=32 => :delete(scout, prospect)
    33..=62 => :commit(scout)
    63..=68 => :restore(scout, target, none)
    69..=72 => :restore(scout, target, prospect)
    73..=78 => :begin_at(:cy, target)
    79..=81 => :pin(pin, none)
    82..=85 => :pin(pin, target)
    86..=89 => :unpin(pin)
    90..=97 => :vacuum
    else => :cut_power
  }
}

test "the engine agrees with the model over a long run with pins and restores" (seed: Int) {
  expect_agreement(long_run(seed, 150, draw_with_pins))
}

// Most vacuums spare some commits.
fn draw_with_sparing(edit rng: random.Rng, scout: Scout, prospect: Prospect) -> Action {
  pin = Pin.all[rng.below(2)]
  target = Target.back(rng.below(7))
  match rng.below(100) {
    0..=24 => :write(scout, prospect)
    25..=36 => :delete(scout, prospect)
    37..=71 => :commit(scout)
    72..=75 => :restore(scout, target, none)
    76..=78 => :begin_at(:cy, target)
    79..=81 => :pin(pin, target)
    82..=85 => :unpin(pin)
    86..=95 => :vacuum_keep(1 + rng.below(8))
    96..=97 => :vacuum
    else => :cut_power
  }
}

test "the engine agrees with the model over a long run with vacuums that spare commits" (
  seed: Int,
) {
  expect_agreement(long_run(seed, 120, draw_with_sparing))
}
