import ./plain
import ./rooms { Room }
import ./state { State }

fn walks_of(walkways: [(Str, Str, WalkSeconds)]) -> Walks {
  var stored: Walkways = store.Table()
  for (a, b, seconds) in walkways { stored.put(key(a, b), Walkway { seconds }) }
  Walks(stored)
}

test "a walk takes the quickest way round, in either direction" {
  var walks = walks_of([("a", "b", 30), ("c", "b", 40), ("a", "c", 100)])
  expect walks.between("a", "c") == 70s and walks.between("c", "a") == 70s
}

test "a room with no way through can only be reached from itself" {
  var walks = walks_of([("a", "b", 30), ("c", "d", 0)])
  expect walks.between("a", "c") is none and walks.between("a", "attic") is none
  expect walks.between("c", "d") == 0s and walks.between("attic", "attic") == 0s
}

type Hall = a | b | c | d | e | f

test "every walk is the quickest there is" (walkways: List<(Hall, Hall, WalkSeconds)>) {
  var state = State {}
  for hall in Hall.all { state.rooms.put(hall.name, Room { name: "Hall" }) }
  for (from, to, seconds) in walkways {
    if from != to {
      state.walkways.put(key(from.name, to.name), Walkway { seconds })
    }
  }

  var walks = state.walks()
  for from in Hall.all {
    for to in Hall.all {
      walk = walks.between(from.name, to.name)
      expect (walk else forever) == plain.walk(state, to.name, from.name)
      expect fresh_search(state.walkways, from.name, to.name) == walk  // what the proofs go by
    }
  }
}
