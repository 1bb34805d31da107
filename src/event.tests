import ./samples { change, hour, party }

fn cutoffs(guarantee: Int, count: Int, diets: Int) -> Schedule {
  Schedule {
    guarantee_at: hour(guarantee),
    count_closes_at: hour(count),
    diets_close_at: hour(diets),
    starts_at: hour(diets + 1),
  }
}

// It has 100 guests, and cutoffs at hours 10, 20 and 30.
fn gala() -> Event {
  Event.book("Gala", cutoffs(10, 20, 30), hour(0)).with_guests(party(100), hour(0))
}

expect Event.book("Gala", cutoffs(10, 20, 30), hour(10)) fails :cutoff_in_past

test "a reduction lowers the guarantee only if it comes before the first cutoff" {
  expect gala().with_guests(party(80), hour(10) - 1ms).at(hour(10)).guarantee == 80

  late = gala().with_guests(party(80), hour(10))
  expect late.guarantee == 100 and late.guests.count == 80 and late.billable_guests() == 100
}

test "a late increase raises the bill but not the guarantee" {
  larger = gala().with_guests(party(120), hour(11))
  expect larger.guarantee == 100 and larger.billable_guests() == 120
  expect larger.with_guests(party(90), hour(12)).billable_guests() == 100
}

test "staff are never guaranteed or billed" {
  event = gala().with_staff(party(8), hour(1)).at(hour(10))
  expect event.guarantee == 100 and event.billable_guests() == 100
}

test "the count closes, and then diets do" {
  expect gala().with_guests(party(99), hour(20) - 1ms).guests.count == 99
  expect gala().with_guests(party(each(99, 101)), hour(20)) fails :count_closed
  expect gala().with_guests(party(90, 10), hour(30) - 1ms).guests.meals.vegan == 10
  expect gala().with_guests(party(90, 10), hour(30)) fails :diets_closed
  expect gala().with_guests(party(100), hour(30)) == gala().at(hour(30))
}

test "staff plates close with diets" {
  expect gala().with_staff(party(5), hour(30) - 1ms).staff.count == 5
  expect gala().with_staff(party(5), hour(30)) fails :diets_closed
}

test "a clock that's set back reopens nothing" {
  expect gala().at(hour(10)).with_guests(party(50), hour(1)).guarantee == 100
  expect gala().at(hour(20)).with_guests(party(50), hour(1)) fails :count_closed
  expect gala().at(hour(30)).with_guests(party(90, 10), hour(1)) fails :diets_closed
}

test "a cutoff moves only while it's ahead, and only to a time that's ahead" {
  expect gala().with_schedule(cutoffs(15, 20, 30), hour(10) - 1ms).at(hour(14)).guarantee is none
  expect gala().with_schedule(cutoffs(5, 20, 30), hour(5)) fails :cutoff_in_past
  expect gala().with_schedule(cutoffs(15, 20, 30), hour(10)) fails :cutoff_passed
  expect gala().with_schedule(cutoffs(10, 25, 35), hour(15)).guarantee == 100
  expect gala().with_schedule(cutoffs(10, 25, 35), hour(20)) fails :cutoff_passed
  expect gala().with_schedule(cutoffs(10, 20, 35), hour(30)) fails :cutoff_passed
}

test "a start moves only to a time that's ahead, but may stay where it is" {
  later = Schedule { ..gala().schedule, starts_at: hour(35) }
  expect gala().with_schedule(later, hour(35) - 1us).schedule == later
  expect gala().with_schedule(later, each(hour(35), hour(36))) fails :start_in_past
  expect gala().with_schedule(gala().schedule, hour(35)) == gala().at(hour(35))

  // A cutoff's refusal comes first.
  expect gala().with_schedule(cutoffs(10, 20, 25), hour(27)) fails :cutoff_in_past
  expect gala().with_schedule(cutoffs(10, 20, 25), hour(35)) fails :cutoff_passed
}

test "a request is late from the moment that what it changes is closed" {
  for (part, asked, closes) in [
    (Part.guests, change(1), 20),
    (Part.guests, change(-2, 1), 20),
    (Part.guests, change(-1, 1), 30),
    (Part.staff, change(1), 30),
  ] {
    expect gala().check_request(part, asked, hour(closes) - 1ms) fails :not_late
    gala().check_request(part, asked, hour(closes))
    gala().at(hour(closes)).check_request(part, asked, hour(0))
  }

  expect gala().check_request(each(Part.all), change(0), hour(30)) fails :not_late
}

test "a late request has to fit its own part" {
  expect gala().check_request(:guests, change(-101), hour(19)) fails :not_late
  expect gala().check_request(:guests, change(-101), hour(20)) fails :does_not_fit
  expect gala().check_request(:staff, change(-1), hour(30)) fails :does_not_fit
  gala().check_request(:guests, change(-100), hour(20))
}

fn Event.hours(self) -> List<Int> {
  Schedule { guarantee_at, count_closes_at, diets_close_at, starts_at } = @schedule
  [guarantee_at, count_closes_at, diets_close_at, starts_at].map(it => (it - hour(0)) / 1h)
}

test "a postponement moves the start, and each cutoff until the moment that it passes" {
  for (now, expected) in [
    (hour(10) - 1ms, [58, 68, 78, 79]),
    (hour(10), [10, 68, 78, 79]),
    (hour(20) - 1ms, [10, 68, 78, 79]),
    (hour(20), [10, 20, 78, 79]),
    (hour(30) - 1ms, [10, 20, 78, 79]),
    (hour(30), [10, 20, 30, 79]),
    (hour(31) - 1us, [10, 20, 30, 79]),
  ] {
    expect gala().postponed(2, now).hours() == expected

    // It's the same if the clock has since been set back.
    expect gala().at(now).postponed(2, hour(0)).hours() == expected
  }
}

test "a banquet can't be postponed from the moment of its start" {
  expect gala().postponed(each(1, 365), each(hour(31), hour(100))) fails :already_started
}

test "a postponement fixes a guarantee that was due, but hadn't been saved" {
  expect gala().postponed(1, hour(10) - 1ms).guarantee is none
  expect gala().postponed(1, hour(10)).with_guests(party(50), hour(11)).guarantee == 100
}

// A Moment ends this many microseconds after 1970, and a sum that would pass that stops there.
const end_of_time = 1 << 59

// Such an event could be saved before starts were limited to the year 9999. Adding days to its
// times would run them together, so it has to be refused before a Schedule is made of them.
test "an event at the very end of time can't be postponed" {
  last = end_of_time / 1h.micros()
  event = Event.book("Gala", cutoffs(last - 3, last - 2, last - 1), hour(0))
  expect event.postponed(each(1, 365), hour(0)) fails :too_far_ahead
}
