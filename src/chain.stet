// One report's chain of versions, and the rules about who can see each of them.

// Commits are numbered from 1, in the order that they happen. A snapshot is the number of the last
// commit that it includes, so 0 is the snapshot of an empty store.
pub type CommitNumber = Int where it >= 0

// Where a version's bytes are in the log.
pub data Place { offset: Size, size: Size }

// A deletion is a version too, since older snapshots still see what came before it.
pub data Version { commit: CommitNumber, is_deletion: Bool, place: Place }

// The oldest version is first.
pub type Chain { pub readonly versions: List<Version> = [] }
  claim every i in 0..@versions.size {
    every j in 0..i { @versions[j].commit < @versions[i].commit }
  }

pub fn Chain.new() -> Chain { Chain {} }

// Returns true if a commit that the snapshot doesn't include has changed this report.
pub fn Chain.has_changed_since(self, snapshot: CommitNumber) -> Bool {
  claim result == any version in @versions { version.commit > snapshot }

  @versions.last() is some(newest) and newest.commit > snapshot
}

// Adds a version at the new end. Returns false, and adds nothing, unless it's newer than the rest.
pub fn Chain.add(edit self, version: Version) -> Bool {
  claim result == every earlier in old @versions { earlier.commit < version.commit }
  claim @versions == if result { old @versions + [version] } else { old @versions }

  if @versions.last() is some(newest) and newest.commit >= version.commit { return false }
  @versions.push(version)
  true
}

// True if the version at `index` is the newest one that the snapshot includes.
spec fn is_current(versions: [Version], index: Int, snapshot: Int) -> Bool {
  0 <= index < versions.size
    and versions[index].commit <= snapshot
    and (index + 1 == versions.size or snapshot < versions[index + 1].commit)
}

// Returns the version that a snapshot sees, or none if the report didn't exist then.
pub fn Chain.visible_at(self, snapshot: CommitNumber) -> Version? {
  claim every i in 0..@versions.size {
    if is_current(@versions, i, snapshot) {
      if @versions[i].is_deletion { result is none } else { result == @versions[i] }
    }
  }

  claim if (every version in @versions { version.commit > snapshot }) { result is none }

  included = @versions.partition_point(version => version.commit <= snapshot)
  current = try @versions[..included].last()
  if current.is_deletion { none } else { current }
}
