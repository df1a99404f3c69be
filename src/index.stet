// Every report's chain of versions. It's kept in memory, and rebuilt from the log on opening.
import ./chain { Chain, CommitNumber, Version }

pub type Index { pub readonly chains: Map<Text, Chain> = Map() }

pub fn Index.new() -> Index { Index {} }

// Returns the version of a report that a snapshot sees, or none if it didn't exist then.
pub fn Index.find(self, name: Str, snapshot: CommitNumber) -> Version? {
  (try @chains.get(name)).visible_at(snapshot)
}

// Returns the names of the reports that a snapshot sees.
pub fn Index.names_at(self, snapshot: CommitNumber) -> List<Text> {
  @chains.keys().filter(name => @find(name, snapshot) is not none)
}

pub fn Index.has_changed_since(self, name: Str, snapshot: CommitNumber) -> Bool {
  @chains.get(name) is some(chain) and chain.has_changed_since(snapshot)
}

// Returns false, and adds nothing, unless the version is newer than the report's others.
pub fn Index.add(edit self, name: Str, version: Version) -> Bool {
  @chains.get_or_insert(name, Chain.new()).add(version)
}
