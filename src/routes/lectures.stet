// The timetable.
import error
import json { Json }
import server/http { Request, Response }
import server/jobs
import server/saved_state { Tx }
import server/verbs { Verbs }
import /src/access { Member, Supervisor }
import ./accounts
import /src/names { Id, Title }
import /src/risks { Problem }
import /src/state { State, database }
import /src/timetable { Lecture, max_lectures, max_lectures_per_room }

pub fn add_routes(edit router: http.Router<Text>) {
  router.read("GET /lectures", list_lectures)
  router.read("GET /risks", list_risks)
  router.write("PUT /lectures/:id", put_lecture)
  router.write("DELETE /lectures/:id", remove_lecture)
  router.background(() => {
    jobs.when_due(database, state => state.lectures.times(it => it.forgotten), forget_lecture)
  })
}

pub data LectureView {
  id: Text,
  room: Text,
  title: Text,
  starts: Moment,
  ends: Moment,
  streamed: Bool,
  stopgaps: Bool,
}

pub LectureView is Json

pub fn view(id: Str, lecture: Lecture) -> LectureView {
  Lecture { room, title, starts, ends, is_streamed, takes_stopgaps } = lecture
  LectureView { id, room, title, starts, ends, streamed: is_streamed, stopgaps: takes_stopgaps }
}

pub type PageSize = Int where 1 <= it <= 1_000
data Wanted is http.Query { room: Id?, from: Text = "", limit: PageSize = 100 }
data LecturePage is Json { lectures: List<LectureView>, next: Text? }

// Lists the lectures that aren't over yet, in the order of their ends.
fn list_lectures(_: Member, request: Request, wanted: Wanted) -> LecturePage {
  now = Clock.now()
  database.read(request, state => {
    page = if wanted.room is some(room) {
      rows = state.lectures.all_by(it => it.room_and_end).under(room).after((room, now))
      rows.page(wanted.from, wanted.limit, (id, lecture) => view(id, lecture))
    } else {
      rows = state.lectures.all_by(it => it.end).after(now)
      rows.page(wanted.from, wanted.limit, (id, lecture) => view(id, lecture))
    }

    LecturePage { lectures: page.items, next: page.next }
  })
}

type Hours = Int where 1 <= it <= 336
data Outlook is http.Query { hours: Hours = 24, limit: PageSize = 100 }
data RiskView is Json { lecture: LectureView, problems: List<Problem> }
data RiskList is Json { risks: List<RiskView>, has_more: Bool }

fn list_risks(_: Supervisor, request: Request, outlook: Outlook) -> RiskList {
  now = Clock.now()
  disabled = accounts.disabled_ids()
  database.read(request, state => {
    found = risks.find(state, disabled, now, now + outlook.hours * 1h, outlook.limit + 1)
    shown = found.first_items(outlook.limit)
      .map(risk => RiskView { lecture: view(risk.id, risk.lecture), problems: risk.problems })
    RiskList { risks: shown, has_more: found.size > outlook.limit }
  })
}

data NewLecture is Json {
  room: Id,
  title: Title,
  starts: Moment,
  ends: Moment,
  streamed: Bool = false,
  stopgaps: Bool = true,
}

fn put_lecture(caller: Supervisor, request: Request, id: Id, new: NewLecture) -> Response {
  NewLecture { room, title, starts, ends, streamed, stopgaps } = new
  if ends <= starts {
    fail error.bad_request("a lecture has to end after it starts")
  }

  lecture = Lecture { room, title, starts, ends, is_streamed: streamed, takes_stopgaps: stopgaps }
  database.write(request, caller, (state, _) => {
    state.check_room(room)
    if not timetable.book(edit state.lectures, id, lecture) {
      fail error.conflict("the room has another lecture then", code: "clash")
    }

    if state.lectures.size() > max_lectures
        or timetable.count_in(state.lectures, room) > max_lectures_per_room {
      fail error.conflict("there are too many lectures", code: "over_quota")
    }

    http.json_of(200, view(id, lecture))
  })
}

fn remove_lecture(caller: Supervisor, request: Request, id: Id) -> Response {
  database.write(request, caller, (state, _) => {
    if not state.lectures.has(id) { fail error.not_found() }

    state.lectures.remove(id)
    http.empty(204)
  })
}

fn forget_lecture(edit state: State, edit _tx: Tx, id: Str) { state.lectures.remove(id) }
