// One report's chain of versions, and the rules about who can see each of them.

// Commits are numbered from 1, in the order that they happen. A snapshot is the number of the last
// commit that it includes, so 0 is the snapshot of an empty store.
pub type CommitNumber = Int where it >= 0

// Where a version's bytes are in the log.
pub data Place { offset: Size, size: Size }

// A deletion is a version too, since older snapshots still see what came before it.
pub data Version { commit: CommitNumber, is_deletion: Bool, text_checksum: u32, place: Place }

// The oldest version is first.
pub type Chain { pub readonly versions: List<Version> = [] }
  claim every i in 0..@versions.size {
    every j in 0..i { @versions[j].commit < @versions[i].commit }
  }

pub fn Chain.new() -> Chain { Chain {} }

// Returns true if a commit that the snapshot doesn't include has changed this report.
pub fn Chain.has_changed_since(self, snapshot: CommitNumber) -> Bool {
  claim result == any version in @versions { version.commit > snapshot }

  @versions.last() is some(newest) and newest.commit > snapshot
}

// Adds a version at the new end. Returns false, and adds nothing, unless it's newer than the rest.
pub fn Chain.add(edit self, version: Version) -> Bool {
  claim result == every earlier in old @versions { earlier.commit < version.commit }
  claim @versions == if result { old @versions + [version] } else { old @versions }

  if @versions.last() is some(newest) and newest.commit >= version.commit { return false }
  @versions.push(version)
  true
}

// True if the version at `index` is the newest one that the snapshot includes.
spec fn is_current(versions: [Version], index: Int, snapshot: Int) -> Bool {
  0 <= index < versions.size
    and versions[index].commit <= snapshot
    and (index + 1 == versions.size or snapshot < versions[index + 1].commit)
}

// What a snapshot sees, found by walking back from the newest version.
pub spec fn seen(versions: [Version], snapshot: Int) -> Version? {
  newest = try versions.last()
  if newest.commit > snapshot { return seen(versions[..versions.size - 1], snapshot) }
  if newest.is_deletion { none } else { newest }
}

// Returns the version that a snapshot sees, or none if the report didn't exist then.
pub fn Chain.visible_at(self, snapshot: CommitNumber) -> Version? {
  claim every i in 0..@versions.size {
    if is_current(@versions, i, snapshot) {
      if @versions[i].is_deletion { result is none } else { result == @versions[i] }
    }
  }

  claim if (every version in @versions { version.commit > snapshot }) { result is none }
  claim result == seen(@versions, snapshot)

  included = @versions.partition_point(version => version.commit <= snapshot)
  current = try @versions[..included].last()
  if current.is_deletion { none } else { current }
}

// True if the versions differ only in their places.
pub spec fn are_alike(versions: [Version], others: [Version]) -> Bool {
  versions.size == others.size and every i in 0..versions.size {
    versions[i].commit == others[i].commit and versions[i].is_deletion == others[i].is_deletion
  }
}

pub proof fn alike_look_the_same(versions: [Version], others: [Version], snapshot: Int) {
  about are_alike(versions, others), seen(versions, snapshot)

  require are_alike(versions, others)

  claim seen(versions, snapshot)?.commit == seen(others, snapshot)?.commit

  if not versions.is_empty() {
    alike_look_the_same(versions[..versions.size - 1], others[..others.size - 1], snapshot)
  }
}

// Gives each version the place that `new_place` returns for it, oldest first.
pub fn Chain.relocate<E>(edit self, new_place: fn(Version) -> Place fails E) {
  claim are_alike(@versions, old @versions)

  for edit version in @versions { version.place = new_place(version) }
}

// The snapshots that vacuum has to respect, in ascending order.
pub type Snapshots { pub readonly ascending: List<CommitNumber> }
  claim @ascending.is_sorted()

pub fn Snapshots.of(snapshots: [CommitNumber]) -> Snapshots {
  claim every snapshot in snapshots { result.ascending.has(snapshot) }
  claim every snapshot in result.ascending { snapshots.has(snapshot) }

  Snapshots { ascending: snapshots.sorted() }
}

// Returns true if some snapshot is at least `from` and less than `until`.
fn Snapshots.has_between(self, from: CommitNumber, until: CommitNumber) -> Bool {
  claim result == any snapshot in @ascending { from <= snapshot < until }

  earlier = @ascending.partition_point(snapshot => snapshot < from)
  @ascending.get(earlier) is some(first) and first < until
}

// True of one of the `open` snapshots, and of any that a later transaction could get.
pub spec fn is_open_or_future(snapshot: Int, open: Snapshots, versions: [Version]) -> Bool {
  (any held in open.ascending { held == snapshot })
    or every version in versions { version.commit <= snapshot }
}

// True if some commit from `first_spared` on sees the version. If any does, so does the first of
// them that includes it.
pub spec fn is_spared(version: Version, versions: [Version], first_spared: Int) -> Bool {
  seen(versions, max(version.commit, first_spared)) == version
}

// True if each of the `kept` versions is a deletion, the newest, or one that a spared commit or an
// open snapshot sees.
pub spec fn keeps_no_unseen_text(
  kept: [Version],
  versions: [Version],
  open: [CommitNumber],
  first_spared: Int,
) -> Bool {
  every version in kept {
    version.is_deletion
      or version == versions.last()
      or is_spared(version, versions, first_spared)
      or any snapshot in open { seen(versions, snapshot) == version }
  }
}

// Returns what vacuum has to keep for the readers, for each commit from `first_spared` on, and for
// any transaction that begins later. The writers are those of the readers that could lose a
// conflict.
pub fn Chain.pruned(
  self,
  readers: Snapshots,
  writers: Snapshots,
  first_spared: CommitNumber,
) -> Chain {
  // No reader or spared commit is disturbed, and no conflict is missed or made up.
  claim every snapshot: CommitNumber {
    if snapshot >= first_spared or is_open_or_future(snapshot, readers, @versions) {
      seen(result.versions, snapshot) == seen(@versions, snapshot)
    }
  }

  claim every snapshot: CommitNumber {
    if is_open_or_future(snapshot, writers, @versions) {
      result.has_changed_since(snapshot) == @has_changed_since(snapshot)
    }
  }

  claim every version in result.versions { @versions.has(version) }
  claim keeps_no_unseen_text(result.versions, @versions, readers.ascending, first_spared)

  // A deletion stays only to hide a text that stays, or to show a writer its conflict.
  claim every i in 0..result.versions.size {
    version = result.versions[i]
    not version.is_deletion
      or (i > 0 and not result.versions[i - 1].is_deletion)
      or (version == @versions.last()
        and any snapshot in writers.ascending { snapshot < version.commit })
  }

  var kept = List<Version>()
  for i, version in @versions {
    // All that is kept comes before this version, so pushing it leaves the chain in order.
    invariant every earlier in kept { @versions[..i].has(earlier) }
    invariant every snapshot: CommitNumber {
      if (snapshot >= first_spared or is_open_or_future(snapshot, readers, @versions))
          and (i == @versions.size or snapshot < @versions[i].commit) {
        seen(kept, snapshot) == seen(@versions[..i], snapshot)
      }
    }

    // A deletion looks just like no version at all, unless it hides an older text.
    makes_a_difference =
      not version.is_deletion or (kept.last() is some(last) and not last.is_deletion)
    is_needed = match @versions.get(i + 1) {
      some(next) => makes_a_difference
        and (first_spared < next.commit or readers.has_between(version.commit, next.commit))
      // The newest is also how a writer that began before it learns of a conflict.
      none => makes_a_difference or writers.has_between(0, version.commit)
    }

    if is_needed { kept.push(version) }
  }

  Chain { versions: kept }
}
