// The inventory, and the faults that people report.
import error
import json { Json }
import server/http { Request, Response }
import server/verbs { Verbs }
import /src/access { Member, Supervisor, Technician }
import /src/corrections
import /src/faults
import /src/fittings { Fitting }
import /src/items { Fault, Item, Remark, max_items }
import /src/loans { Loan }
import /src/names { Id }
import /src/state { State, database }
import ./lectures { PageSize }

pub fn add_routes(edit router: http.Router<Text>) {
  router.read("GET /items", list_items)
  router.read("GET /items/:id", show_item)
  router.write("POST /items", add_item)
  router.write("DELETE /items/:id", remove_item)
  router.write("PUT /items/:id/room", relocate_item)
  router.write("PUT /items/:id/home", rehome_item)
  router.read("GET /faults", list_faults)
  router.write("POST /items/:id/fault", report_fault)
  router.write("DELETE /items/:id/fault", clear_fault)
}

const adapter_kind = "adapter"

type Progress = proposed | on_its_way | delivered
data SubstituteView is Json { status: Progress, items: List<Text>, lent_until: Moment }

data FaultView is Json {
  note: Text,
  reported_by: Text,
  reported_at: Moment,
  substitutes: List<SubstituteView>,
}

fn substitute_view(state: State, loan: Loan, now: Moment) -> SubstituteView? {
  status: Progress = match loan.stage {
    :proposed => :proposed
    :claimed(_) if loan.has_lapsed(state.lectures, now) => return none
    :claimed(_) => :on_its_way
    :delivered => :delivered
  }

  SubstituteView { status, items: loan.parts.map(part => part.item), lent_until: loan.until }
}

// It has either `room` or `carried_by`.
pub data ItemView {
  id: Text,
  kind: Text,
  socket: Text?,
  plug: Text,
  home: Text,
  room: Text?,
  carried_by: Text?,
  return_job: Int?,
  fault: FaultView?,
}

pub ItemView is Json

pub fn view(state: State, id: Str, item: Item, now: Moment) -> ItemView {
  kind: Text = if item.fitting.intake is :device(name) { name } else { adapter_kind }
  socket: Text? = if item.fitting.intake is :adapter(connector) { connector } else { none }
  fault = item.fault.map((Fault { note, reported_by, reported_at }) => {
    substitutes = loans.standing_in_for(state.loans, id)
      .filter_map(((_, loan)) => substitute_view(state, loan, now))
    FaultView { note, reported_by, reported_at, substitutes }
  })

  ItemView {
    id,
    kind,
    socket,
    plug: item.fitting.plug,
    home: item.home,
    room: item.room(),
    carried_by: item.carrier()?.name,
    return_job: item.return_job(),
    fault,
  }
}

data Wanted is http.Query { room: Id?, from: Text = "", limit: PageSize = 100 }
data ItemPage is Json { items: List<ItemView>, next: Text? = none }

fn list_items(_: Member, request: Request, wanted: Wanted) -> ItemPage {
  now = Clock.now()
  database.read(request, state => {
    page = if wanted.room is some(room) {
      state.items
        .all_with_key(it => it.room, room)
        .page(wanted.from, wanted.limit, (id, item) => view(state, id, item, now))
    } else {
      state.items.all().page(wanted.from, wanted.limit, (id, item) => view(state, id, item, now))
    }

    ItemPage { items: page.items, next: page.next }
  })
}

fn show_item(_: Member, request: Request, id: Id) -> ItemView {
  now = Clock.now()
  database.read(request, state => view(state, id, error.found(state.items.get(id)), now))
}

data NewItem is Json { id: Id, kind: Id, socket: Id?, plug: Id, home: Id }

fn NewItem.fitting(self) -> Fitting {
  if (@kind == adapter_kind) != (@socket is not none) {
    fail error.bad_request("an adapter has a socket, and no other kind of item does")
  }

  Fitting {
    intake: if @socket is some(socket) { :adapter(socket) } else { :device(@kind) },
    plug: @plug,
  }
}

fn add_item(caller: Supervisor, request: Request, new: NewItem) -> Response {
  item = Item { fitting: new.fitting(), home: new.home }
  database.write(request, caller, (state, tx) => {
    state.check_room(new.home)
    if state.items.has(new.id) {
      fail error.conflict("another item has that id", code: "taken")
    }

    if state.items.size() >= max_items {
      fail error.conflict("there are too many items", code: "over_quota")
    }

    state.items.insert(new.id, item)
    http.json_of(201, view(state, new.id, item, tx.now))
  })
}

fn remove_item(caller: Supervisor, request: Request, id: Id) -> Response {
  database.write(request, caller, (state, tx) => {
    item = error.found(state.items.get(id))
    corrections.write_off(edit state, id, item, tx.now) catch refusal { fail refusal.error() }
    http.empty(204)
  })
}

data Destination is Json { room: Id }

fn relocate_item(caller: Supervisor, request: Request, id: Id, to: Destination) -> Response {
  database.write(request, caller, (state, _) => {
    item = error.found(state.items.get(id))
    state.check_room(to.room)
    corrections.relocate(edit state, id, item, to.room)
    http.empty(204)
  })
}

fn rehome_item(caller: Supervisor, request: Request, id: Id, to: Destination) -> Response {
  database.write(request, caller, (state, tx) => {
    item = error.found(state.items.get(id))
    state.check_room(to.room)
    corrections.rehome(edit state, id, item, to.room, tx.now) catch refusal { fail refusal.error() }
    http.empty(204)
  })
}

fn list_faults(_: Member, request: Request) -> ItemPage {
  now = Clock.now()
  database.read(request, state => ItemPage {
    items: items.broken(state.items).map(((id, item)) => view(state, id, item, now)),
  })
}

data Report is Json { note: Remark = "" }

// A second report of the same fault changes nothing, and gets 200 in place of 201.
fn report_fault(caller: Member, request: Request, id: Id, report: Report) -> Response {
  database.write(request, caller, (state, tx) => {
    item = error.found(state.items.get(id))
    fault = Fault { note: report.note, reported_by: access.person(tx).name, reported_at: tx.now }
    is_new = faults.report(edit state, id, item, fault, tx.now)
    http.json_of(if is_new { 201 } else { 200 }, view(state, id, state.part(id), tx.now))
  })
}

fn clear_fault(technician: Technician, request: Request, id: Id) -> Response {
  database.write(request, technician.caller, (state, _) => {
    if not state.items.update(id, item => { item.fault = none }) { fail error.not_found() }

    http.empty(204)
  })
}
