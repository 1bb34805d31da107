// old_data/ was saved by the last version without late requests, and lacks only its zero padding.
import server/scenarios { as_user, kill, start }
import ./venue { ask, coordinator, late }

with scenarios

const old_files: [(Str, [u8])] = embed "old_data/"

const old_event = "/events/06646144c678d89182f491ccb423af1e"
const anns_token = "0e39311d3daf984e7e0a3bdc1eb8ce67"

// What that version replied.
const event_before = `{"id":"06646144c678d89182f491ccb423af1e","name":"Gala",`
  + `"host":"06646144c66d20d2e2d5b621abad8b34",`
  + `"schedule":{"guarantee_at":"2027-01-06T06:59:51.000Z",`
  + `"count_closes_at":"2027-01-06T06:59:54.000Z","diets_close_at":"2027-01-06T06:59:55.000Z",`
  + `"starts_at":"2027-01-06T06:59:56.000Z"},"stage":"diets_closed",`
  + `"guests":{"count":104,"meals":`
  + `{"standard":94,"vegetarian":0,"vegan":10,"gluten_free":0,"halal":0,"kosher":0}},`
  + `"staff":{"count":8,"meals":`
  + `{"standard":8,"vegetarian":0,"vegan":0,"gluten_free":0,"halal":0,"kosher":0}},`
  + `"guarantee":100,"billable_guests":104}`

const totals_before = `{"id":"06646144c678d89182f491ccb423af1e","name":"Gala",`
  + `"starts_at":"2027-01-06T06:59:56.000Z","diets_close_at":"2027-01-06T06:59:55.000Z",`
  + `"stage":"diets_closed","guest_seats":104,"staff_plates":8,`
  + `"meals":{"standard":102,"vegetarian":0,"vegan":10,"gluten_free":0,"halal":0,"kosher":0},`
  + `"total_meals":112}`

test "an event that closed under the last version shows as before, and takes a late guest" {
  venue.with_data(old_files, () => {
    ann = as_user("ann").with_header("authorization", "Bearer {anns_token}")
    expect ann.get(old_event).body == event_before
    expect coordinator().get("{old_event}/totals").body
      == totals_before.trim_suffix("}") + `,"late_changes":[]}`

    path = ask(ann, old_event, "guests", late(1))
    expect coordinator().post("{path}/approve", "").status() == 200
    kill()
    start([])

    expect ann.get(old_event).int_at("billable_guests") == 105
    expect coordinator().get("{old_event}/totals").int_at("late_changes.size") == 1
  })
}
