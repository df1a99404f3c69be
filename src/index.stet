// Every report's chain of versions. It's kept in memory, and rebuilt from the log on opening.
import ./chain { Chain, CommitNumber, Snapshots, Version }

pub type Index { pub readonly chains: Map<Text, Chain> = Map() }

pub fn Index.new() -> Index { Index {} }

// Returns the version of a report that a snapshot sees, or none if it didn't exist then.
pub fn Index.find(self, name: Str, snapshot: CommitNumber) -> Version? {
  (try @chains.get(name)).visible_at(snapshot)
}

// Returns the names of the reports that a snapshot sees.
pub fn Index.names_at(self, snapshot: CommitNumber) -> List<Text> {
  @chains.keys().filter(name => @find(name, snapshot) is not none)
}

pub fn Index.has_changed_since(self, name: Str, snapshot: CommitNumber) -> Bool {
  @chains.get(name) is some(chain) and chain.has_changed_since(snapshot)
}

// Returns false, and adds nothing, unless the version is newer than the report's others.
pub fn Index.add(edit self, name: Str, version: Version) -> Bool {
  @chains.get_or_insert(name, Chain.new()).add(version)
}

// Returns the index as vacuum should leave it. A report with no versions left is forgotten.
pub fn Index.pruned(self, open: Snapshots) -> Index {
  var chains = Map<Text, Chain>()
  for name, chain in @chains {
    kept = chain.pruned(open)
    if not kept.versions.is_empty() { chains[name] = kept }
  }

  Index { chains }
}

// Returns a report's versions, oldest first.
pub fn Index.versions_of(self, name: Str) -> [Version] {
  chain = @chains.get(name) else return []
  chain.versions
}

pub fn Index.version_count(self) -> Int {
  var count = 0
  for _, chain in @chains { count += chain.versions.size }
  count
}
