// The storage engine: transactions with snapshot isolation, over a log and its index.
//
// A transaction's changes stay in memory until it commits, so the log never has uncommitted work to
// undo. The caller names each transaction, and may use the name again once that one has ended.
import file_details
import io
import ./chain { CommitNumber, Snapshots, Version, is_spared, seen }
import ./index { Index, has_no_repeats }
import ./log { InUse, Log, Pins, default_buffer_size }

// `changes` has each report's latest text, or none if it was deleted. They're in the order that the
// reports were first changed.
type Transaction {
  snapshot: CommitNumber,
  is_read_only: Bool = false,
  changes: Map<Text, Text?> = Map(),
}

// The store as it stood just after a commit.
pub type Point = commit(CommitNumber) | pin(name: Str)

pub type Misuse =
  | already_open(transaction: Text)
  | not_open(transaction: Text)
  | read_only(transaction: Text)
  | already_pinned(name: Text)
  | unknown_pin(name: Text)
  | past_the_last(commit: CommitNumber, last_commit: CommitNumber)
  | out_of_reach(commit: CommitNumber, horizon: CommitNumber)
  | past_the_snapshot(commit: CommitNumber, transaction: Text, snapshot: CommitNumber)

pub Misuse is Shown {
  fn text(self) -> LogLine {
    match self {
      :already_open(transaction) => "transaction {transaction} is already open"
      :not_open(transaction) => "transaction {transaction} isn't open"
      :read_only(transaction) => "transaction {transaction} is read-only"
      :already_pinned(name) => "there's already a pin called {name}"
      :unknown_pin(name) => "there's no pin called {name}"
      :past_the_last(commit, last_commit) =>
        "commit {commit} is past the last commit, which is {last_commit}"
      :out_of_reach(commit, horizon) =>
        "commit {commit} is out of reach, but all from commit {horizon} on are in reach"
      :past_the_snapshot(commit, transaction, snapshot) =>
        "commit {commit} is later than {transaction}'s snapshot, which is commit {snapshot}"
    }
  }
}

pub program_only type Store {
  log: Log,
  index: Index,
  transactions: Map<Text, Transaction> = Map(),
  lock: io.Lock,
}
  // So a new transaction sees every commit so far, and the next commit is newer than every
  // snapshot.
  claim @index.is_within(@log.last_commit)
  claim every _, work in @transactions { work.snapshot <= @log.last_commit }
  // So a read-only transaction saves nothing, and has no conflict to lose.
  claim every _, work in @transactions { not work.is_read_only or work.changes.is_empty() }
  // Whatever happens while a transaction is open, it keeps its snapshot and finds the same versions
  // there. A conflict that it would lose never goes away.
  claim every method {
    every transaction, earlier in (old self).transactions {
      if @transactions.get(transaction) is some(work) {
        work.snapshot == earlier.snapshot
          and work.is_read_only == earlier.is_read_only
          and every name: Text {
            finds_same_version(@index, (old self).index, name, work.snapshot)
              and (work.is_read_only
                or keeps_any_conflict(@index, (old self).index, name, work.snapshot))
          }
      }
    }
  }
  // No pin moves, and only unpinning drops one.
  claim every method {
    every name, commit in (old self).log.pins {
      @log.pins.get(name) == commit or Log.unpin(_, name) returned _
    }
  }
  // A commit that's in reach has always been so, and has the versions that it always had.
  claim every method {
    every commit: CommitNumber {
      if commit <= (old self).log.last_commit and is_in_reach(@log, commit) {
        is_in_reach((old self).log, commit)
          and every name: Text { finds_same_version(@index, (old self).index, name, commit) }
      }
    }
  }

spec fn is_in_reach(log: Log, commit: Int) -> Bool {
  log.horizon <= commit <= log.last_commit or any _, pinned in log.pins { pinned == commit }
}

// The commit that a point stands for, or none if it can't be used.
spec fn commit_of(log: Log, point: Point) -> CommitNumber? {
  match point {
    :pin(name) => log.pins.get(name)
    :commit(commit) => if is_in_reach(log, commit) { commit } else { none }
  }
}

// A commit has at most one version of a report, so its number says which version a snapshot finds.
spec fn finds_same_version(now: Index, was: Index, name: Str, snapshot: Int) -> Bool {
  seen(now.history(name), snapshot)?.commit == seen(was.history(name), snapshot)?.commit
}

spec fn is_contested(index: Index, name: Str, snapshot: Int) -> Bool {
  any version in index.history(name) { version.commit > snapshot }
}

spec fn keeps_any_conflict(now: Index, was: Index, name: Str, snapshot: Int) -> Bool {
  is_contested(now, name, snapshot) or not is_contested(was, name, snapshot)
}

// True if no other transaction began, ended, or had its snapshot or its changes touched.
spec fn others_are_kept(now: Store, was: Store, transaction: Str) -> Bool {
  every other: Text {
    other == transaction or identical(now.transactions.get(other), was.transactions.get(other))
  }
}

spec fn saves_nothing(now: Store, was: Store) -> Bool {
  identical(now.index, was.index) and identical(now.log, was.log)
}

// Opens the store in a folder, creating or recovering it as needed. A commit that's larger than
// `buffer_size` takes several writes.
pub fn Store.open(path: Path, buffer_size: Size = default_buffer_size) -> Store {
  io.make_folders(path)
  folder = io.Folder.open_to_edit(path)
  lock = folder.lock(wait: 0s) catch io.Error { reason: :busy, .. } { fail InUse {} }
  (log, index) = Log.open(folder, buffer_size)
  Store { log, index, lock }
}

pub fn Store.begin(edit self, transaction: Str) {
  claim fails == (old @transactions).has(transaction)
  claim if succeeds {
    @transactions.get(transaction) is some(work)
      and work.snapshot == @log.last_commit
      and not work.is_read_only
      and work.changes.is_empty()
  }

  claim others_are_kept(self, old self, transaction) and saves_nothing(self, old self)
  claim if fails { identical(@transactions, old @transactions) }
  claim never uses files

  if @transactions.has(transaction) { fail Misuse.already_open(transaction) }
  @transactions[transaction] = Transaction { snapshot: @log.last_commit }
}

// Begins a read-only transaction that sees a point, and returns that point's commit.
pub fn Store.begin_at(edit self, transaction: Str, point: Point) -> CommitNumber {
  claim fails == ((old @transactions).has(transaction) or commit_of(@log, point) is none)
  claim if succeeds {
    result == commit_of(@log, point)
      and @transactions.get(transaction) is some(work)
      and work.snapshot == result
      and work.is_read_only
  }

  claim others_are_kept(self, old self, transaction) and saves_nothing(self, old self)
  claim if fails { identical(@transactions, old @transactions) }
  claim never uses files

  if @transactions.has(transaction) { fail Misuse.already_open(transaction) }
  snapshot = @commit_at(point)
  @transactions[transaction] = Transaction { snapshot, is_read_only: true }
  snapshot
}

spec fn is_unreadable() -> Bool { Log.check_stamp failed _ or Log.read failed _ }

// True if the text is what the log gave for this version, or there's neither.
spec fn was_fetched(name: Str, found: Version?, text: Text?) -> Bool {
  if found is none {
    text is none
  } else {
    any Log.read(_, report, version) returned record {
      report == name and version == found and record.text == text
    }
  }
}

// Returns a report's text as the transaction sees it, or none if it sees no such report.
pub fn Store.read(self, transaction: Str, name: Str) -> Text? {
  claim fails == (not @transactions.has(transaction) or is_unreadable())
  claim before Log.read(_, _, _) { Log.check_stamp returned _ }
  claim if succeeds and @transactions.get(transaction) is some(work) {
    if work.changes.get(name) is some(own_text) {
      result == own_text
    } else {
      was_fetched(name, @index.find(name, work.snapshot), result)
    }
  }

  reader = @transactions.get(transaction) else fail Misuse.not_open(transaction)
  @log.check_stamp()
  @text_seen_by(reader, name)
}

fn Store.text_seen_by(self, reader: Transaction, name: Str) -> Text? {
  if reader.changes.get(name) is some(own_text) { return own_text }
  @text_at(name, reader.snapshot)
}

fn Store.text_at(self, name: Str, snapshot: CommitNumber) -> Text? {
  @log.read(name, try @index.find(name, snapshot)).text
}

spec fn Transaction.sees(self, name: Str, index: Index) -> Bool {
  match @changes.get(name) {
    some(own_text) => own_text is not none
    none => seen(index.history(name), @snapshot) is not none
  }
}

// Returns the names of the reports that the transaction sees, sorted.
pub fn Store.list(self, transaction: Str) -> List<Text> {
  claim succeeds == @transactions.has(transaction)
  claim if succeeds { result.is_sorted() and has_no_repeats(result) }

  // It has just the reports for which `read` would return a text.
  claim if succeeds and @transactions.get(transaction) is some(work) {
    every name: Text { result.has(name) == work.sees(name, @index) }
  }

  reader = @transactions.get(transaction) else fail Misuse.not_open(transaction)
  var names = @index.names_at(reader.snapshot)
  names.retain(name => not reader.changes.has(name))
  for name, text in reader.changes {
    invariant every listed in names { reader.sees(listed, @index) and not _rest.has(listed) }
    invariant every other: Text {
      if reader.sees(other, @index) and not _rest.has(other) { names.has(other) }
    }

    if text is not none { names.push(name) }
  }

  names.sort()
  names
}

// True if the transaction's change to this report is now `text`, and its others are as they were.
spec fn is_noted(now: Store, was: Store, transaction: Str, name: Str, text: Text?) -> Bool {
  now.transactions.get(transaction) is some(work)
    and was.transactions.get(transaction) is some(earlier)
    and work.changes.get(name) == some(text)
    and every other: Text {
      other == name or work.changes.get(other) == earlier.changes.get(other)
    }
}

spec fn Store.may_write(self, transaction: Str) -> Bool {
  @transactions.get(transaction) is some(work) and not work.is_read_only
}

pub fn Store.write(edit self, transaction: Str, name: Str, text: Str) {
  claim succeeds == (old self).may_write(transaction)
  claim if succeeds { is_noted(self, old self, transaction, name, copy text) }
  claim others_are_kept(self, old self, transaction) and saves_nothing(self, old self)
  claim never uses files

  @change(transaction, name, copy text)
}

pub fn Store.delete(edit self, transaction: Str, name: Str) {
  claim succeeds == (old self).may_write(transaction)
  claim if succeeds { is_noted(self, old self, transaction, name, none) }
  claim others_are_kept(self, old self, transaction) and saves_nothing(self, old self)
  claim never uses files

  @change(transaction, name, none)
}

fn Store.change(edit self, transaction: Str, name: Str, take text: Text?) {
  edit writer = @transactions.get(transaction) else fail Misuse.not_open(transaction)
  if writer.is_read_only { fail Misuse.read_only(transaction) }
  writer.changes[name] = text
}

// Ends the transaction, and saves nothing.
pub fn Store.abandon(edit self, transaction: Str) {
  claim succeeds == (old @transactions).has(transaction)
  claim not @transactions.has(transaction)
  claim others_are_kept(self, old self, transaction) and saves_nothing(self, old self)
  claim never uses files

  _ = @end(transaction)
}

// `conflict` names a report that an overlapping transaction changed and committed first.
pub type Outcome = committed | conflict(name: Text)

// Ends the transaction, and saves all of its changes durably, or none of them.
pub fn Store.commit(edit self, transaction: Str) -> Outcome {
  claim never uses files except [
    io.Folder.stat,
    io.File.stat,
    file_details.metadata_of,
    io.File.read_exact,
    io.File.write_at,
    io.File.sync,
  ]

  claim fails == (not (old @transactions).has(transaction) or Log.commit failed _)
  claim not @transactions.has(transaction) and others_are_kept(self, old self, transaction)

  // It loses exactly when someone has committed a change to one of its reports since it began.
  claim if succeeds and (old @transactions).get(transaction) is some(work) {
    (result is :conflict(_))
      == any name, _ in work.changes { (old @index).has_changed_since(name, work.snapshot) }
  }

  // It's told of the first such report that it changed.
  claim if succeeds
      and result is :conflict(name)
      and (old @transactions).get(transaction) is some(work) {
    is_first_contested(name, work, old @index)
  }

  // The loser saves nothing.
  claim if succeeds and result is :conflict(_) {
    Log.commit never called and identical(@index, old @index)
  }

  // The winner isn't told so until the log has its changes, and the index has the log's versions.
  claim if succeeds
      and result is :committed
      and (old @transactions).get(transaction) is some(work) {
    work.changes.is_empty()
      or any Log.commit(_, changes) returned versions {
        changes == work.changes and every name, version in versions {
          @index.history(name) == (old @index).history(name) + [version]
        }
      }
  }

  // Only a winner that changed something gets a number.
  claim if succeeds and (old @transactions).get(transaction) is some(work) {
    is_saved = result is :committed and not work.changes.is_empty()
    @log.last_commit == old @log.last_commit + if is_saved { 1 } else { 0 }
  }

  // A transaction that begins now finds the winner's version of each report that it wrote, and none
  // that it deleted. Any that's still open would lose a conflict over each of them.
  claim if succeeds
      and result is :committed
      and (old @transactions).get(transaction) is some(work) {
    every name, text in work.changes {
      found = @index.find(name, @log.last_commit)
      (if text is none { found is none } else { found?.commit == @log.last_commit })
        and every _, other in @transactions { @index.has_changed_since(name, other.snapshot) }
    }
  }

  // It adds no version to any other report, and none at all if it fails.
  claim if (old @transactions).get(transaction) is some(work) {
    every name: Text {
      work.changes.has(name) or @index.history(name) == (old @index).history(name)
    }
  }

  claim if fails {
    identical(@index, old @index) and @log.last_commit == old @log.last_commit
  }

  // No snapshot that has been taken sees anything different.
  claim every name: Text {
    every snapshot: CommitNumber {
      if snapshot <= old @log.last_commit {
        @index.find(name, snapshot) == (old @index).find(name, snapshot)
      }
    }
  }

  ended = @end(transaction)
  if ended.first_conflict(@index) is some(name) { return :conflict(name) }
  if ended.changes.is_empty() { return :committed }

  @index.add_all(@log.commit(ended.changes))
  :committed
}

spec fn is_first_contested(name: Str, work: Transaction, index: Index) -> Bool {
  changes = work.changes.entry_list()
  any i in 0..changes.size {
    changes[i].key == name
      and is_contested(index, name, work.snapshot)
      and every j in 0..i { not is_contested(index, changes[j].key, work.snapshot) }
  }
}

fn Transaction.first_conflict(self, index: Index) -> Text? {
  claim (result is none) == every name, _ in @changes {
    every version in index.history(name) { version.commit <= @snapshot }
  }

  claim if result is some(name) { is_first_contested(name, self, index) }

  for name, _ in @changes {
    if index.has_changed_since(name, @snapshot) { return name }
  }

  none
}

fn Store.end(edit self, transaction: Str) -> Transaction {
  @transactions.swap_remove(transaction) else fail Misuse.not_open(transaction)
}

// Returns the names of the transactions that haven't ended, sorted.
pub fn Store.open_transactions(self) -> List<Text> { @transactions.keys().sorted() }

// Returns a point's commit, unless vacuum may have removed a version that was seen there.
fn Store.commit_at(self, point: Point) -> CommitNumber {
  claim if succeeds { result == commit_of(@log, point) } else { commit_of(@log, point) is none }

  match point {
    :pin(name) => @log.pins.get(name) else fail Misuse.unknown_pin(name)
    :commit(commit) => {
      if commit > @log.last_commit { fail Misuse.past_the_last(commit, @log.last_commit) }
      if commit < @log.horizon and not @log.pins.any((_, pinned) => pinned == commit) {
        fail Misuse.out_of_reach(commit, @log.horizon)
      }

      commit
    }
  }
}

// True if no transaction, version, commit number or other pin has changed.
spec fn changes_only_pin(now: Store, was: Store, name: Str) -> Bool {
  identical(now.transactions, was.transactions)
    and identical(now.index, was.index)
    and now.log.last_commit == was.log.last_commit
    and now.log.horizon == was.log.horizon
    and every other: Text {
      other == name or now.log.pins.get(other) == was.log.pins.get(other)
    }
}

// Durably names a point, or else the last commit, and returns the commit's number.
pub fn Store.pin(edit self, name: Str, point: Point?) -> CommitNumber {
  claim never uses files except [
    io.Folder.stat,
    io.File.stat,
    file_details.metadata_of,
    io.File.read_exact,
    io.File.write_at,
    io.File.sync,
  ]

  spec wanted = commit_of(old @log, point else :commit(old @log.last_commit))
  claim fails == ((old @log.pins).has(name) or wanted is none or Log.pin failed _)
  claim if (old @log.pins).has(name) or wanted is none { saves_nothing(self, old self) }
  claim if succeeds { result == wanted and Log.pin(_, name, result) returned _ }
  claim if succeeds { @log.pins.get(name) == result }
  claim changes_only_pin(self, old self, name)

  if @log.pins.has(name) { fail Misuse.already_pinned(name) }
  commit = @commit_at(point else :commit(@log.last_commit))
  @log.pin(name, commit)
  commit
}

pub fn Store.unpin(edit self, name: Str) {
  claim never uses files except [
    io.Folder.stat,
    io.File.stat,
    file_details.metadata_of,
    io.File.read_exact,
    io.File.write_at,
    io.File.sync,
  ]

  claim fails == (not (old @log.pins).has(name) or Log.unpin failed _)
  claim if not (old @log.pins).has(name) { saves_nothing(self, old self) }
  claim if succeeds { Log.unpin(_, name) returned _ and not @log.pins.has(name) }
  claim changes_only_pin(self, old self, name)

  if not @log.pins.has(name) { fail Misuse.unknown_pin(name) }
  @log.unpin(name)
}

pub fn Store.pins(self) -> read Pins { @log.pins }

// What has become of a report since a point.
pub type DifferenceKind = added | changed | deleted

pub data Difference { name: Text, kind: DifferenceKind }

spec fn Store.can_compare(self, transaction: Str, point: Point) -> Bool {
  @transactions.get(transaction) is some(work)
    and commit_of(@log, point) is some(commit)
    and commit <= work.snapshot
}

// True if this kind of difference, or none, fits whether the report was there at the commit, and
// whether the transaction sees it. It says nothing about the texts.
spec fn Store.fits_presence(
  self,
  transaction: Str,
  name: Str,
  commit: Int,
  kind: DifferenceKind?,
) -> Bool {
  was_there = seen(@index.history(name), commit) is not none
  is_there = @transactions.get(transaction) is some(work) and work.sees(name, @index)
  match kind {
    some(:added) => is_there and not was_there
    some(:deleted) => was_there and not is_there
    some(:changed) => was_there and is_there
    none => was_there == is_there
  }
}

// True if the differences call just the right reports added and deleted, and call a report changed
// only if it's there on both sides.
spec fn Store.has_exact_additions_and_deletions(
  self,
  transaction: Str,
  commit: Int,
  differences: [Difference],
) -> Bool {
  (every found in differences { @fits_presence(transaction, found.name, commit, found.kind) })
    and every name: Text {
      @fits_presence(transaction, name, commit, none)
        or any found in differences { found.name == name }
    }
}

// Returns a point's commit, and how what the transaction sees differs from it, sorted by name.
pub fn Store.compare(self, transaction: Str, point: Point) -> (CommitNumber, List<Difference>) {
  claim if succeeds { result.0 == commit_of(@log, point) }
  claim if succeeds {
    @has_exact_additions_and_deletions(transaction, result.0, result.1)
  }

  claim fails == (not @can_compare(transaction, point) or is_unreadable())
  claim before Log.read(_, _, _) { Log.check_stamp returned _ }

  commit = @commit_within(transaction, point)
  @log.check_stamp()
  (commit, @differences(transaction, commit))
}

// Returns a point's commit, which the transaction's snapshot has to include.
fn Store.commit_within(self, transaction: Str, point: Point) -> CommitNumber {
  work = @transactions.get(transaction) else fail Misuse.not_open(transaction)
  commit = @commit_at(point)
  if commit > work.snapshot {
    fail Misuse.past_the_snapshot(commit, transaction, work.snapshot)
  }

  commit
}

fn Store.differences(self, transaction: Str, commit: CommitNumber) -> List<Difference> {
  claim if succeeds {
    @has_exact_additions_and_deletions(transaction, commit, result)
  }

  unsaved = @transactions[transaction].changes.keys().filter(name => not @index.chains.has(name))
  names = @index.chains.keys() + unsaved
  prove every name: Text {
    names.has(name) or @fits_presence(transaction, name, commit, none)
  }

  var differences = List<Difference>()
  for i, name in names {
    invariant every found in differences {
      @fits_presence(transaction, found.name, commit, found.kind)
    }

    invariant every done in names[..i] {
      @fits_presence(transaction, done, commit, none)
        or any found in differences { found.name == done }
    }

    if @difference_since(transaction, name, commit) is some(kind) {
      differences.push(Difference { name, kind })
    }
  }

  differences.sort_by(difference => difference.name[..])
  differences
}

// Returns none if the transaction sees the report just as it stood at the commit.
fn Store.difference_since(
  self,
  transaction: Str,
  name: Str,
  commit: CommitNumber,
) -> DifferenceKind? {
  claim if succeeds { @fits_presence(transaction, name, commit, result) }

  work = @transactions[transaction]
  is_same_version =
    not work.changes.has(name) and @index.find(name, work.snapshot) == @index.find(name, commit)
  if is_same_version { return none }

  match (@text_at(name, commit), @text_seen_by(work, name)) {
    (none, none) => none
    (none, some(_)) => :added
    (some(_), none) => :deleted
    (some(earlier), some(now)) => if earlier == now { none } else { :changed }
  }
}

// Puts back each report that `compare` would name, or just `only` if it's among them. Returns the
// point's commit, and the number of reports.
pub fn Store.restore(edit self, transaction: Str, point: Point, only: Str?) -> (CommitNumber, Int) {
  spec is_allowed = (old self).may_write(transaction) and (old self).can_compare(transaction, point)
  claim fails == (not is_allowed or is_unreadable())
  claim before Log.read(_, _, _) { Log.check_stamp returned _ }
  claim if succeeds { result.0 == commit_of(@log, point) }
  claim others_are_kept(self, old self, transaction) and saves_nothing(self, old self)
  claim if fails { identical(@transactions, old @transactions) }
  claim never uses files except [io.File.read_exact, file_details.metadata_of]

  // All that it does is to note changes, as a write or a delete would, with what the point has.
  claim if succeeds {
    @transactions.get(transaction) is some(work)
      and (old @transactions).get(transaction) is some(earlier)
      and every name: Text {
        work.changes.get(name) == earlier.changes.get(name)
          or ((only is none or only == name)
            and work.changes.get(name) is some(text)
            and was_fetched(name, @index.find(name, result.0), text))
      }
  }

  commit = @commit_within(transaction, point)
  if @transactions[transaction].is_read_only { fail Misuse.read_only(transaction) }
  @log.check_stamp()

  names: List<Text> = match only {
    some(name) => if @difference_since(transaction, name, commit) is none { [] } else { [name] }
    none => @differences(transaction, commit).map(difference => copy difference.name)
  }

  // The texts are copied, since a vacuum may remove their versions before the transaction commits.
  // They're all read first, so that a failure changes nothing.
  var texts = Map<Text, Text?>()
  for name in names {
    invariant every done, text in texts {
      (only is none or only == done) and was_fetched(done, @index.find(done, commit), text)
    }

    texts[name] = @text_at(name, commit)
  }

  @change_all(transaction, texts)
  (commit, names.size)
}

// Makes each of the changes in turn.
fn Store.change_all(edit self, transaction: Str, take texts: Map<Text, Text?>) {
  require @transactions.get(transaction) is some(writer) and not writer.is_read_only

  claim others_are_kept(self, old self, transaction) and saves_nothing(self, old self)
  claim @transactions.get(transaction) is some(work)
    and (old @transactions).get(transaction) is some(earlier)
    and every name: Text {
      work.changes.get(name)
        == if (old texts).has(name) { (old texts).get(name) } else { earlier.changes.get(name) }
    }

  edit changes = @transactions[transaction].changes
  for name, text in take texts { changes[name] = text }
}

// How many of the latest commits a vacuum spares.
pub type SparedCount = Int where it >= 1

spec fn is_equally_contested(now: Index, was: Index, name: Str, snapshot: Int) -> Bool {
  is_contested(now, name, snapshot) == is_contested(was, name, snapshot)
}

// Removes the versions that no pin, none of the last `keep` commits and no open or future
// transaction could see, and returns their number. If there are any, the commits before those go
// out of reach, unless they're pinned.
pub fn Store.vacuum(edit self, keep: SparedCount = 1) -> Int {
  // It goes through what was opened and locked. A path may lead to another store by now.
  claim never uses files except [
    io.Folder.create_new,
    io.Folder.open_to_write,
    io.Folder.remove,
    io.Folder.rename,
    io.Folder.stat,
    io.File.stat,
    file_details.metadata_of,
    io.File.read_exact,
    io.File.write_at,
    io.File.sync,
    io.File.close,
    io.File.lock,
  ]

  // Each open transaction finds the same commits' versions. One that can write meets the same
  // conflicts.
  claim every _, work in @transactions {
    every name: Text {
      finds_same_version(@index, old @index, name, work.snapshot)
        and (work.is_read_only or is_equally_contested(@index, old @index, name, work.snapshot))
    }
  }

  // So does any that begins later.
  claim every name: Text {
    every snapshot: CommitNumber {
      if snapshot >= @log.last_commit {
        finds_same_version(@index, old @index, name, snapshot)
          and is_equally_contested(@index, old @index, name, snapshot)
      }
    }
  }

  // Each of the last `keep` commits has the versions that it had, and stays in reach if it was.
  claim every commit: CommitNumber {
    if @log.last_commit - keep < commit <= @log.last_commit {
      is_in_reach(@log, commit) == is_in_reach(old @log, commit)
        and every name: Text { finds_same_version(@index, old @index, name, commit) }
    }
  }

  // It spares no others.
  spec earliest = max(old @log.last_commit - keep + 1, 0)
  claim before Store.index_after_vacuum(_, first) { first == earliest }

  claim identical(@transactions, old @transactions) and @log.last_commit == old @log.last_commit
  claim if fails { identical(@index, old @index) }
  claim if succeeds and result == 0 { Log.rewrite never called }
  claim identical(@log.pins, old @log.pins)
  claim @log.horizon
    == if succeeds and result != 0 { max(earliest, old @log.horizon) } else { old @log.horizon }

  first_spared = max(@log.last_commit - (keep - 1), 0)
  kept = @index_after_vacuum(first_spared)
  removed = @index.version_count() - kept.version_count()
  if removed == 0 { return 0 }

  // A commit that's already out of reach may have lost versions, so sparing it can't bring it back.
  @index = @log.rewrite(kept, max(first_spared, @log.horizon))
  removed
}

fn Store.index_after_vacuum(self, first_spared: CommitNumber) -> Index {
  // Each open transaction reads the same versions. One that can write meets the same conflicts.
  claim every _, work in @transactions {
    every name: Text {
      result.find(name, work.snapshot) == @index.find(name, work.snapshot)
        and (work.is_read_only
          or result.has_changed_since(name, work.snapshot)
            == @index.has_changed_since(name, work.snapshot))
    }
  }

  // Each pin sees the same versions.
  claim every _, commit in @log.pins {
    every name: Text { result.find(name, commit) == @index.find(name, commit) }
  }

  // So does each spared commit.
  claim every commit: CommitNumber {
    every name: Text {
      if commit >= first_spared { result.find(name, commit) == @index.find(name, commit) }
    }
  }

  // No old text stays unless a spared commit, an open transaction or a pin sees it.
  claim every name: Text {
    every version in result.history(name) {
      version.is_deletion
        or version == @index.history(name).last()
        or is_spared(version, @index.history(name), first_spared)
        or (any _, work in @transactions { @index.find(name, work.snapshot) == version })
        or any _, commit in @log.pins { @index.find(name, commit) == version }
    }
  }

  open = @transactions.values()
  readers = open.map(work => work.snapshot) + @log.pins.values()
  writers = open.filter_map(work => if work.is_read_only { none } else { work.snapshot })
  @index.pruned(Snapshots.of(readers), Snapshots.of(writers), first_spared)
}

// Returns the committed versions of a report that are still stored, oldest first.
pub fn Store.versions_of(self, name: Str) -> [Version] { @index.versions_of(name) }
