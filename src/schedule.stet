// An event's three cutoffs, and the stages between them.
import json { Json }
import time

pub table Stage | cutoffs_passed: Int {
  open          | 0
  guaranteed    | 1  // The guarantee is fixed, but the count may still change.
  count_closed  | 2  // Guests may still change diets, and staff plates may change.
  diets_closed  | 3
}

pub data Schedule is Json {
  guarantee_at: Moment,
  count_closes_at: Moment,
  diets_close_at: Moment,
  starts_at: Moment,
}
  where guarantee_at < count_closes_at < diets_close_at <= starts_at,
    "must have guarantee_at < count_closes_at < diets_close_at <= starts_at"

// Replies give times in RFC 3339, which ends with the year 9999. The start is the latest of them.
pub fn is_too_far_ahead(starts_at: Moment) -> Bool { starts_at.ms() > time.max_millis }

// A cutoff takes effect at its very moment.
pub fn Schedule.stage_at(self, now: Moment) -> Stage {
  claim (result.cutoffs_passed >= 1) == (now >= @guarantee_at)
  claim (result.cutoffs_passed >= 2) == (now >= @count_closes_at)
  claim (result.cutoffs_passed >= 3) == (now >= @diets_close_at)

  if now < @guarantee_at { return :open }
  if now < @count_closes_at { return :guaranteed }
  if now < @diets_close_at { return :count_closed }
  :diets_closed
}

test "each stage begins at its cutoff" {
  start = Moment.epoch()
  schedule = Schedule {
    guarantee_at: start + 1h,
    count_closes_at: start + 2h,
    diets_close_at: start + 3h,
    starts_at: start + 3h,
  }

  times = [1h - 1ms, 1h, 2h - 1ms, 2h, 3h - 1ms, 3h]
  expect times.map(after => schedule.stage_at(start + after).cutoffs_passed) == [0, 1, 1, 2, 2, 3]
}
