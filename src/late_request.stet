// A request to change something that a cutoff has closed.
import ./difference { Difference }
import ./event { Part }
import ./state { Name }

// For each part of an event, counting those that are settled.
pub const max_per_part = 100

pub type Status = pending | approved | declined | withdrawn

// `settled_by` is a coordinator's id.
pub data LateRequest {
  event: Text,
  part: Part,
  difference: Difference,
  reason: Name,
  asked_at: Moment,
  status: Status = :pending,
  settled_at: Moment? = none,
  settled_by: Text? = none,
}
  where (settled_at is none) == (status is :pending)
    and (settled_by is none) == (status is :pending | :withdrawn)
