fn walks_of(walkways: [(Str, Str, WalkSeconds)]) -> Walks {
  Walks(walkways.map(((a, b, seconds)) => (key(a, b), Walkway { seconds })))
}

test "a walk takes the quickest way round, in either direction" {
  var walks = walks_of([("a", "b", 30), ("c", "b", 40), ("a", "c", 100)])
  expect walks.between("a", "c") == 70s and walks.between("c", "a") == 70s
}

test "a room with no way through can only be reached from itself" {
  var walks = walks_of([("a", "b", 30), ("c", "d", 0)])
  expect walks.between("a", "c") is none and walks.between("a", "attic") is none
  expect walks.between("c", "d") == 0s and walks.between("attic", "attic") == 0s
}
