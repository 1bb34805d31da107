// Data that earlier versions saved still opens. old_data/ is from before there were late requests,
// and old_names/ from before control characters were refused. Each lacks only its zero padding.
import server/scenarios { TestClient, as_user, kill, start }
import ./venue { ask, coordinator, late, postpone }

with scenarios

const old_files: [(Str, [u8])] = embed "old_data/"

const old_event = "/events/06646144c678d89182f491ccb423af1e"
const anns_token = "0e39311d3daf984e7e0a3bdc1eb8ce67"

// What the version that saved it replied.
const event_before = `{"id":"06646144c678d89182f491ccb423af1e","name":"Gala",`
  + `"host":"06646144c66d20d2e2d5b621abad8b34",`
  + `"schedule":{"guarantee_at":"2027-01-06T06:59:51.000Z",`
  + `"count_closes_at":"2027-01-06T06:59:54.000Z","diets_close_at":"2027-01-06T06:59:55.000Z",`
  + `"starts_at":"2027-01-06T06:59:56.000Z"},"stage":"diets_closed",`
  + `"guests":{"count":104,"meals":`
  + `{"standard":94,"vegetarian":0,"vegan":10,"gluten_free":0,"halal":0,"kosher":0}},`
  + `"staff":{"count":8,"meals":`
  + `{"standard":8,"vegetarian":0,"vegan":0,"gluten_free":0,"halal":0,"kosher":0}},`
  + `"guarantee":100,"billable_guests":104}`

const totals_before = `{"id":"06646144c678d89182f491ccb423af1e","name":"Gala",`
  + `"starts_at":"2027-01-06T06:59:56.000Z","diets_close_at":"2027-01-06T06:59:55.000Z",`
  + `"stage":"diets_closed","guest_seats":104,"staff_plates":8,`
  + `"meals":{"standard":102,"vegetarian":0,"vegan":10,"gluten_free":0,"halal":0,"kosher":0},`
  + `"total_meals":112}`

test "an event from before there were late requests shows as before, and takes a late guest" {
  venue.with_data(old_files, () => {
    ann = as_user("ann").with_header("authorization", "Bearer {anns_token}")
    expect ann.get(old_event).body == event_before
    expect coordinator().get("{old_event}/totals").body
      == totals_before.trim_suffix("}") + `,"late_changes":[]}`

    path = ask(ann, old_event, "guests", late(1))
    expect coordinator().post("{path}/approve", "").status() == 200
    kill()
    start([])

    expect ann.get(old_event).int_at("billable_guests") == 105
    expect coordinator().get("{old_event}/totals").int_at("late_changes.size") == 1
  })
}

const files_with_old_names: [(Str, [u8])] = embed "old_names/"

// A host, their event and their pending request, with an escape in both names and in the reason.
const odd_host = "/people/06647276d7520029518b45b90f78a5b0"
const odd_event = "/events/06647276d759d0ebe96a8137811632c3"
const odd_request = "/requests/066472774239309161510d2556091481"
const odd_hosts_token = "1282f3cee7e648d671b89f8ed23c7328"

fn check_old_names(host: TestClient) {
  saved = "a\u{1b}b"
  expect coordinator().get("/people").text_at("people.0.name") == saved
  expect host.get(odd_event).text_at("name") == saved
  expect coordinator().get("/totals").text_at("totals.0.name") == saved
  expect host.get(odd_request).text_at("reason") == saved
}

test "names and reasons that were saved with control characters show and work as before" {
  venue.with_data(files_with_old_names, () => {
    host = as_user("ann").with_header("authorization", "Bearer {odd_hosts_token}")
    check_old_names(host)
    expect host.get(odd_request).text_at("status") == "pending"

    expect coordinator().post("{odd_request}/approve", "").status() == 200
    expect postpone(coordinator(), odd_event, 14).status() == 200
    renewed = as_user("ann").with_login(coordinator().post("{odd_host}/token", ""))
    if each(false, true) {
      kill()
      start([])
    }

    check_old_names(renewed)
    expect host.get(odd_event).status() == 401
    expect renewed.get(odd_request).text_at("status") == "approved"
    event = renewed.get(odd_event)
    expect event.int_at("billable_guests") == 101
    expect event.text_at("schedule.starts_at") == "2040-05-29T18:00:00.000Z"
    expect coordinator().delete("{odd_host}/token").status() == 204
  })
}
