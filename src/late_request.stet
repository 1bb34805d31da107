// A request to change something that a cutoff has closed.
import ./difference { Difference }
import ./event { Part }
import ./name { Name }
import ./promises

// For each part of an event, counting those that are settled.
pub const max_per_part = 100

pub type Status = pending | approved | declined | withdrawn

// `settled_by` is a coordinator's id.
pub data LateRequest {
  event: Text,
  part: Part,
  difference: Difference,
  reason: Name,
  asked_at: Moment,
  status: Status = :pending,
  settled_at: Moment? = none,
  settled_by: Text? = none,
}
  where (settled_at is none) == (status is :pending)
    and (settled_by is none) == (status is :pending | :withdrawn)

pub type Decision = approve(by: Text) | decline(by: Text) | withdraw

// Returns none if it's already settled.
pub fn LateRequest.settled(self, decision: Decision, now: Moment) -> LateRequest? {
  claim (result is not none) == (@status is :pending)
  claim if result is some(settled) {
    promises.keeps_wording(self, settled) and settled.settled_at == now
  }

  if @status is not :pending { return none }
  match decision {
    :approve(by) => LateRequest { ..self, status: :approved, settled_at: now, settled_by: by }
    :decline(by) => LateRequest { ..self, status: :declined, settled_at: now, settled_by: by }
    :withdraw => LateRequest { ..self, status: :withdrawn, settled_at: now }
  }
}
