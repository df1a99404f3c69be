fn written(commit: CommitNumber) -> Version {
  Version { commit, is_deletion: false, place: Place { offset: 0, size: 0 } }
}

fn deleted(commit: CommitNumber) -> Version { Version { ..written(commit), is_deletion: true } }

fn chain_of(versions: [Version]) -> Chain {
  var chain = Chain.new()
  for version in versions { expect chain.add(version) }
  chain
}

test "a snapshot sees the newest version that it includes, unless that's a deletion" {
  chain = chain_of([written(2), written(4), deleted(5), written(7)])
  seen = List.filled_by(9, snapshot => chain.visible_at(snapshot)?.commit else 0)
  expect seen == [0, 0, 2, 2, 4, 0, 0, 7, 7]
  expect Chain.new().visible_at(3) is none
}

test "a deletion is a change" {
  chain = chain_of([written(2), deleted(4)])
  expect chain.has_changed_since(3)
  expect not chain.has_changed_since(4)
  expect not Chain.new().has_changed_since(0)
}

test "a version that isn't the newest is refused" {
  var chain = chain_of([written(2)])
  expect not chain.add(deleted(each(1, 2)))
  expect chain.versions == [written(2)]
}
