// Every report's chain of versions. It's kept in memory, and rebuilt from the log on opening.
import ./chain {
  Chain, CommitNumber, Place, Snapshots, Version, are_alike, is_open_or_future,
  keeps_no_unseen_text, seen,
}

pub type Index { pub readonly chains: Map<Text, Chain> = Map() }

pub fn Index.new() -> Index { Index {} }

// A report that was never written has an empty chain.
pub spec fn Index.history(self, name: Str) -> [Version] { history_in(@chains, name) }

spec fn history_in(chains: Map<Text, Chain>, name: Str) -> [Version] {
  if chains.get(name) is some(chain) { chain.versions } else { [] }
}

// True if no version is newer than this commit.
pub spec fn Index.is_within(self, commit: Int) -> Bool {
  every name: Text {
    every version in @history(name) { version.commit <= commit }
  }
}

// Returns the version of a report that a snapshot sees, or none if it didn't exist then.
pub fn Index.find(self, name: Str, snapshot: CommitNumber) -> Version? {
  claim result == seen(@history(name), snapshot)

  (try @chains.get(name)).visible_at(snapshot)
}

pub spec fn has_no_repeats(names: [Text]) -> Bool {
  every j in 0..names.size {
    every i in 0..j { names[i] != names[j] }
  }
}

// Returns the names of the reports that a snapshot sees.
pub fn Index.names_at(self, snapshot: CommitNumber) -> List<Text> {
  claim every name: Text { result.has(name) == (@find(name, snapshot) is not none) }
  claim has_no_repeats(result)

  @chains.keys().filter(name => @find(name, snapshot) is not none)
}

pub fn Index.has_changed_since(self, name: Str, snapshot: CommitNumber) -> Bool {
  claim result == any version in @history(name) { version.commit > snapshot }

  @chains.get(name) is some(chain) and chain.has_changed_since(snapshot)
}

// Returns false, and adds nothing, unless the version is newer than the report's others.
pub fn Index.add(edit self, name: Str, version: Version) -> Bool {
  claim result == every earlier in (old self).history(name) { earlier.commit < version.commit }
  claim if result { @history(name) == (old self).history(name) + [version] }
  claim every other: Text {
    other == name or @history(other) == (old self).history(other)
  }

  // A snapshot from before the version's commit sees what it did.
  claim every report: Text {
    every snapshot: CommitNumber {
      if snapshot < version.commit {
        seen(@history(report), snapshot) == seen((old self).history(report), snapshot)
      }
    }
  }

  @chains.get_or_insert(name, Chain.new()).add(version)
}

// Adds one commit's versions, which are later than all that the index has.
pub fn Index.add_all(edit self, versions: Map<Text, Version>) {
  proved require every name, version in versions {
    every earlier in @history(name) { earlier.commit < version.commit }
  }

  claim every name, version in versions { @history(name) == (old self).history(name) + [version] }
  claim every name: Text {
    versions.has(name) or @history(name) == (old self).history(name)
  }

  for name, version in versions { _ = @add(name, version) }
}

// Returns the index as vacuum should leave it. A report with no versions left is forgotten.
pub fn Index.pruned(
  self,
  readers: Snapshots,
  writers: Snapshots,
  first_spared: CommitNumber,
) -> Index {
  claim every name: Text {
    every snapshot: CommitNumber {
      if snapshot >= first_spared or is_open_or_future(snapshot, readers, @history(name)) {
        result.find(name, snapshot) == @find(name, snapshot)
      }
    }
  }

  claim every name: Text {
    every snapshot: CommitNumber {
      if is_open_or_future(snapshot, writers, @history(name)) {
        result.has_changed_since(name, snapshot) == @has_changed_since(name, snapshot)
      }
    }
  }

  // No version is made up.
  claim every name: Text {
    every version in result.history(name) { @history(name).has(version) }
  }

  claim every name: Text {
    keeps_no_unseen_text(result.history(name), @history(name), readers.ascending, first_spared)
  }

  var chains = Map<Text, Chain>()
  for name, chain in @chains {
    invariant every done, _ in chains { @chains.has(done) and not _rest.has(done) }
    invariant every done: Text {
      every version in history_in(chains, done) { @history(done).has(version) }
    }

    invariant every done: Text {
      every snapshot: CommitNumber {
        if not _rest.has(done)
            and (snapshot >= first_spared or is_open_or_future(snapshot, readers, @history(done))) {
          seen(history_in(chains, done), snapshot) == seen(@history(done), snapshot)
        }
      }
    }

    invariant every done: Text {
      every snapshot: CommitNumber {
        if not _rest.has(done) and is_open_or_future(snapshot, writers, @history(done)) {
          (any version in history_in(chains, done) { version.commit > snapshot })
            == any version in @history(done) { version.commit > snapshot }
        }
      }
    }

    invariant every done: Text {
      keeps_no_unseen_text(
        history_in(chains, done),
        @history(done),
        readers.ascending,
        first_spared,
      )
    }

    kept = chain.pruned(readers, writers, first_spared)
    if not kept.versions.is_empty() { chains[name] = kept }
  }

  Index { chains }
}

// Gives each version the place that `new_place` returns for it and its report's name.
pub fn Index.relocate<E>(edit self, new_place: fn(Str, Version) -> Place fails E) {
  claim every name: Text { are_alike(@history(name), (old self).history(name)) }

  for name, edit chain in @chains { chain.relocate(version => new_place(name, version)) }
}

// Returns a report's versions, oldest first.
pub fn Index.versions_of(self, name: Str) -> [Version] {
  chain = @chains.get(name) else return []
  chain.versions
}

pub fn Index.version_count(self) -> Int {
  var count = 0
  for _, chain in @chains { count += chain.versions.size }
  count
}
