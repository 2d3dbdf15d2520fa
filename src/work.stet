// What a technician can do with a job.
import error
import ./access { Person }
import ./state { State }

pub type Refusal = no_such_job | not_yours | already_claimed

pub table Refusal.error(self) -> error.Error {
  :no_such_job     => error.not_found("there is no such job, or it's no longer needed")
  :not_yours       => error.conflict("you haven't claimed this job", code: "not_yours")
  :already_claimed => error.conflict("another technician has this job", code: "already_claimed")
}

// Claiming a job again changes nothing.
pub fn claim_job(edit state: State, id: Int, technician: Person) {
  var loan = state.loans.get(id) else fail Refusal.no_such_job
  if loan.stage is :claimed(other) and other.id != technician.id { fail Refusal.already_claimed }

  loan.stage = :claimed(technician)
  state.loans.put(id, loan)
}

// Gives up a job that this technician has. The dispatcher then offers it to the others.
pub fn release(edit state: State, id: Int, technician: Str) {
  var loan = state.loans.get(id) else fail Refusal.no_such_job
  if not loan.is_claimed_by(technician) { fail Refusal.not_yours }

  loan.stage = :proposed
  state.loans.put(id, loan)
}
