fn written(commit: CommitNumber) -> Version {
  Version { commit, is_deletion: false, text_checksum: 0, place: Place { offset: 0, size: 0 } }
}

fn deleted(commit: CommitNumber) -> Version { Version { ..written(commit), is_deletion: true } }

fn chain_of(versions: [Version]) -> Chain {
  var chain = Chain.new()
  for version in versions { expect chain.add(version) }
  chain
}

test "a snapshot sees the newest version that it includes, unless that's a deletion" {
  chain = chain_of([written(2), written(4), deleted(5), written(7)])
  seen = List.filled_by(9, snapshot => chain.visible_at(snapshot)?.commit else 0)
  expect seen == [0, 0, 2, 2, 4, 0, 0, 7, 7]
  expect Chain.new().visible_at(3) is none
}

test "a deletion is a change" {
  chain = chain_of([written(2), deleted(4)])
  expect chain.has_changed_since(3)
  expect not chain.has_changed_since(4)
  expect not Chain.new().has_changed_since(0)
}

test "a version that isn't the newest is refused" {
  var chain = chain_of([written(2)])
  expect not chain.add(deleted(each(1, 2)))
  expect chain.versions == [written(2)]
}

fn kept_commits(
  versions: [Version],
  open: [CommitNumber],
  pinned: [CommitNumber] = [],
  first_spared: CommitNumber = 9,
) -> List<Int> {
  kept = chain_of(versions).pruned(Snapshots.of(open + pinned), Snapshots.of(open), first_spared)
  kept.versions.map(version => version.commit)
}

test "vacuum keeps the newest version, and each that an open snapshot sees" {
  versions = [written(1), written(3), written(5), written(7)]
  expect kept_commits(versions, []) == [7]
  expect kept_commits(versions, [0, 7, 9]) == [7]
  expect kept_commits(versions, [3]) == [3, 7]

  // An old reader doesn't hold back the versions that came and went after it began.
  expect kept_commits(versions, [6, 1, 2, 1]) == [1, 5, 7]
}

test "vacuum keeps a deletion only to hide a text or to show a conflict" {
  expect kept_commits([written(1), deleted(2)], [2]) == []
  expect kept_commits([written(1), deleted(2)], [1]) == [1, 2]
  expect kept_commits([written(1), deleted(2)], [0]) == [2]
  expect kept_commits([written(1), deleted(2), written(3)], [2]) == [3]
  expect kept_commits([written(1), deleted(2), written(3)], [1, 2]) == [1, 2, 3]
  expect kept_commits([written(1), deleted(2), deleted(3), written(4)], [1, 2, 3]) == [1, 2, 4]
}

test "for a reader that can't write, vacuum keeps a deletion only to hide a text" {
  expect kept_commits([written(1), deleted(2)], [], pinned: [0, 2]) == []
  expect kept_commits([written(1), deleted(2)], [], pinned: [1]) == [1, 2]
  expect kept_commits([written(1), deleted(2), written(3)], [], pinned: [2]) == [3]
  expect kept_commits([written(1), deleted(2), written(3)], [1], pinned: [2]) == [1, 2, 3]
  expect kept_commits([written(1), deleted(2), deleted(3)], [], pinned: [1, 2]) == [1, 2]
  expect kept_commits([written(1), deleted(2), deleted(3)], [2], pinned: [1]) == [1, 2, 3]
}

test "sparing commits keeps just what a pin at each of them would" {
  last = 5
  var versions = List<Version>()
  for commit in 1..=last {
    if each(false, true) { versions.push(each(written(commit), deleted(commit))) }
  }

  open: List<CommitNumber> = [each(0..=last)]
  first_spared = each(0..=last)
  var pinned = List<CommitNumber>()
  for commit in first_spared..=last { pinned.push(commit) }
  expect kept_commits(versions, open, [], first_spared) == kept_commits(versions, open, pinned)
}
