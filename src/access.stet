// Who may do what. The whole campus shares its data, so access goes by role alone, and a handler's
// first parameter names the least role that may call it.
import json { Json }
import server/http

// The rank is the role that server/members stores. Each role may do all that a lower one may.
pub table Role | rank: Int {
  lecturer     | 0
  technician   | 1
  supervisor   | 2
}

pub Role is Json

pub type Member = http.SignedIn<Text>
pub type Supervisor = http.Staff<Text>
