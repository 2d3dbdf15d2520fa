// The map of the campus.
import error
import json { Json }
import server/http { Request, Response }
import server/verbs { Verbs }
import /src/access { Member, Supervisor }
import /src/names { Id, Title }
import /src/rooms { Room, max_rooms }
import /src/state { database }

pub fn add_routes(edit router: http.Router<Text>) {
  router.read("GET /rooms", list_rooms)
  router.write("PUT /rooms/:id", put_room)
}

data RoomView is Json { id: Text, name: Text }
data RoomList is Json { rooms: List<RoomView> }

fn list_rooms(_: Member, request: Request) -> RoomList {
  database.read(request, state => {
    RoomList {
      rooms: state.rooms.all().map(row => RoomView { id: row.key(), name: row.value().name }),
    }
  })
}

data NewRoom is Json { name: Title }

fn put_room(caller: Supervisor, request: Request, id: Id, new: NewRoom) -> Response {
  database.write(request, caller, (state, _) => {
    if not state.rooms.has(id) and state.rooms.size() >= max_rooms {
      fail error.conflict("there are too many rooms", code: "over_quota")
    }

    state.rooms.put(id, Room { name: new.name })
    http.json_of(200, RoomView { id, name: new.name })
  })
}
