import tasks
import server/scenarios {
  TestClient, anonymous, as_user, count_files_containing, kill, start, wait,
}
import ./venue { add_person, coordinator, refusal, with_server }

with scenarios

const new_host = `{"name":"Bo","role":"host"}`

test "only a coordinator adds people" {
  with_server(() => {
    expect anonymous().post("/people", new_host).status() == 401
    stranger = anonymous().with_header("authorization", "Bearer 0123456789abcdef0123456789abcdef")
    expect stranger.post("/people", new_host).status() == 401

    for role in ["host", "kitchen"] {
      expect refusal(add_person("ann", role).client.post("/people", new_host)) == "403 wrong_role"
    }
  })
}

test "a person needs a name, and can't be made a coordinator" {
  with_server(() => {
    for body in [
      `{"name":" ","role":"host"}`,
      `{"name":"Bo","role":"coordinator"}`,
      `{"name":"Bo"}`,
    ] {
      expect coordinator().post("/people", body).status() == 400
    }
  })
}

test "a host who tries to add a coordinator is refused for their own role first" {
  with_server(() => {
    ann = add_person("ann", "host").client
    expect refusal(ann.post("/people", `{"name":"Bo","role":"coordinator"}`)) == "403 wrong_role"
  })
}

test "a token outlasts a crash, though it's never written to disk" {
  with_server(() => {
    token = coordinator().post("/people", new_host).text_at("token")
    kill()
    start([])

    bo = anonymous().with_header("authorization", "Bearer {token}")
    expect refusal(bo.post("/people", new_host)) == "403 wrong_role"
    expect count_files_containing(token) == 0
  })
}

// A host who is signed in gets 403 from this route, and a stranger gets 401.
fn is_signed_in(host: TestClient) -> Bool { host.get("/people").status() == 403 }

test "replacing or revoking a token ends the old one" {
  with_server(() => {
    ann = add_person("ann", "host")
    renewed = as_user("ann").with_login(coordinator().post("/people/{ann.id}/token", ""))
    expect is_signed_in(renewed) and ann.client.get("/people").status() == 401

    expect coordinator().delete("/people/{ann.id}/token").status() == 204
    expect renewed.get("/people").status() == 401
    expect coordinator().get("/people").json_at("people.0.has_token") == "false"
    expect coordinator().delete("/people/nobody/token").status() == 404
    expect coordinator().post("/people/nobody/token", "").status() == 404
  })
}

test "only a coordinator changes tokens" {
  with_server(() => {
    ann = add_person("ann", "host")
    for caller in [ann, add_person("kit", "kitchen")] {
      expect refusal(caller.client.post("/people/{ann.id}/token", "")) == "403 wrong_role"
      expect refusal(caller.client.delete("/people/{ann.id}/token")) == "403 wrong_role"
    }
  })
}

test "people are listed in pages" {
  with_server(() => {
    ids = ["ann", "bo"].map(name => add_person(name, "host").id)
    first = coordinator().get("/people?limit=1")
    second = coordinator().get("/people?limit=1&cursor={first.text_at("next")}")
    expect ids.sorted() == [first.text_at("people.0.id"), second.text_at("people.0.id")]
    expect second.json_at("next") == "null"
  })
}

test "a revision that's under way when its token is revoked or replaced isn't saved" {
  with_server(() => {
    ann = add_person("ann", "host")
    event = venue.book(ann)

    // `check_caller` refuses the quick one. The library turns the slow one away itself, before the
    // handler starts.
    (upload, refused) = each((1s, 401), (10s, 503))
    (is_replaced, path) = (each(false, true), "/people/{ann.id}/token")
    statuses = tasks.map_index(2, i => {
      if i == 0 {
        return ann.client.with_slow_body(upload).put("{event}/guests", venue.revision(5)).status()
      }

      wait(upload / 2)
      if is_replaced {
        coordinator().post(path, "").status()
      } else {
        coordinator().delete(path).status()
      }
    })

    expect statuses == [refused, if is_replaced { 201 } else { 204 }]
    expect coordinator().get(event).int_at("guests.count") == 0
  })
}
