// Who may do what. The whole campus shares its data, so access goes by role alone, and a handler's
// first parameter names the least role that may call it.
import json { Json }
import server/http
import server/saved_state { Tx }
import server/verbs

// The rank is the role that server/members stores. Each role may do all that a lower one may.
pub table Role | rank: Int {
  lecturer     | 0
  technician   | 1
  supervisor   | 2
}

pub Role is Json

pub type Member = http.SignedIn<Text>
pub type Technician = verbs.HasRole<Text, 1>
pub type Supervisor = http.Staff<Text>

// No route renames anyone, so a name can be stored beside its id.
pub data Person { id: Text, name: Text }

// Who a change is for, which a handler can't set.
pub fn person(tx: Tx) -> Person {
  member = tx.members.get(tx.user_id) else panic("only a member's request has a person")
  Person { id: tx.user_id, name: member.name }
}

// The enabled technician or supervisor who logs in with this name.
pub fn technician_named(tx: Tx, name: Str) -> Person? {
  member = try tx.members.by_name(name)
  if member.disabled or member.role < Role.technician.rank { return none }

  Person { id: member.id, name: member.name }
}

pub fn is_supervisor(tx: Tx) -> Bool { tx.role >= Role.supervisor.rank }
