// The map of the campus.
import error
import json { Json }
import server/http { Request, Response }
import server/verbs { Verbs }
import /src/access { Member, Supervisor }
import /src/names { Id, Title }
import /src/rooms { Room, max_rooms }
import /src/state { database }
import /src/timetable
import /src/walking { WalkSeconds, Walkway, max_walkways }

pub fn add_routes(edit router: http.Router<Text>) {
  router.read("GET /rooms", list_rooms)
  router.read("GET /rooms/:id", show_room)
  router.write("PUT /rooms/:id", put_room)
  router.write("DELETE /rooms/:id", remove_room)
  router.read("GET /walkways", list_walkways)
  router.write("PUT /walkways/:from/:to", put_walkway)
  router.write("DELETE /walkways/:from/:to", remove_walkway)
}

data RoomView is Json { id: Text, name: Text }
data RoomList is Json { rooms: List<RoomView> }

fn list_rooms(_: Member, request: Request) -> RoomList {
  database.read(request, state => {
    RoomList {
      rooms: state.rooms.all().map(row => RoomView { id: row.key(), name: row.value().name }),
    }
  })
}

data Neighbor is Json { room: Text, walk_seconds: Int }
data RoomDetail is Json { id: Text, name: Text, neighbors: List<Neighbor> }

// The neighbors are all the rooms that can be reached from this one, nearest first.
fn show_room(_: Member, request: Request, id: Id) -> RoomDetail {
  database.read(request, state => {
    name = error.found(state.rooms.get(id)).name
    var walks = state.walks()
    neighbors = state.rooms.all().keys().filter(room => room != id).filter_map(room => {
      Neighbor { room, walk_seconds: (try walks.between(id, room)).seconds() }
    })

    RoomDetail { id, name, neighbors: neighbors.sorted_by(neighbor => neighbor.walk_seconds) }
  })
}

data NewRoom is Json { name: Title }

fn put_room(caller: Supervisor, request: Request, id: Id, new: NewRoom) -> Response {
  database.write(request, caller, (state, _) => {
    if not state.rooms.has(id) and state.rooms.size() >= max_rooms {
      fail error.conflict("there are too many rooms", code: "over_quota")
    }

    state.rooms.put(id, Room { name: new.name })
    http.json_of(200, RoomView { id, name: new.name })
  })
}

// Its walkways go with it.
fn remove_room(caller: Supervisor, request: Request, id: Id) -> Response {
  database.write(request, caller, (state, tx) => {
    if not state.rooms.has(id) { fail error.not_found() }

    has_items = state.items.all().values().any(item => {
      item.home == id or item.returns_from() == id or item.fetched_from == some(id)
    })

    if has_items or timetable.needed_at(state.lectures, id, tx.now) is not none {
      fail error.conflict("the room has items or coming lectures", code: "in_use")
    }

    state.rooms.remove(id)
    for (a, b) in state.walkways.all().keys() {
      if a == id or b == id { state.walkways.remove((a, b)) }
    }

    http.empty(204)
  })
}

data WalkwayView is Json { from: Text, to: Text, seconds: Int }
data WalkwayList is Json { walkways: List<WalkwayView> }

fn list_walkways(_: Member, request: Request) -> WalkwayList {
  database.read(request, state => {
    rows = state.walkways.all().to_list()
    WalkwayList {
      walkways: rows.map((((from, to), walkway)) => WalkwayView {
        from,
        to,
        seconds: walkway.seconds,
      }),
    }
  })
}

data NewWalkway is Json { seconds: WalkSeconds }

fn put_walkway(
  caller: Supervisor,
  request: Request,
  from: Id,
  to: Id,
  new: NewWalkway,
) -> Response {
  error.check(from != to, "a walkway joins two different rooms")
  database.write(request, caller, (state, _) => {
    if not state.rooms.has(from) or not state.rooms.has(to) { fail error.not_found() }

    key = walking.key(from, to)
    if not state.walkways.has(key) and state.walkways.size() >= max_walkways {
      fail error.conflict("there are too many walkways", code: "over_quota")
    }

    state.walkways.put(key, Walkway { seconds: new.seconds })
    http.json_of(200, WalkwayView { from, to, seconds: new.seconds })
  })
}

fn remove_walkway(caller: Supervisor, request: Request, from: Id, to: Id) -> Response {
  database.write(request, caller, (state, _) => {
    key = walking.key(from, to)
    if not state.walkways.has(key) { fail error.not_found() }

    state.walkways.remove(key)
    http.empty(204)
  })
}
