import server/scenarios { anonymous, count_files_containing, kill, start }
import ./venue { add_person, coordinator, refusal, with_server }

with scenarios

const new_host = `{"name":"Bo","role":"host"}`

test "only a coordinator adds people" {
  with_server(() => {
    expect anonymous().post("/people", new_host).status() == 401
    stranger = anonymous().with_header("authorization", "Bearer 0123456789abcdef0123456789abcdef")
    expect stranger.post("/people", new_host).status() == 401

    for role in ["host", "kitchen"] {
      expect refusal(add_person("ann", role).client.post("/people", new_host)) == "403 wrong_role"
    }
  })
}

test "a person needs a name, and can't be made a coordinator" {
  with_server(() => {
    for body in [
      `{"name":" ","role":"host"}`,
      `{"name":"Bo","role":"coordinator"}`,
      `{"name":"Bo"}`,
    ] {
      expect coordinator().post("/people", body).status() == 400
    }
  })
}

test "a token outlasts a crash, though it's never written to disk" {
  with_server(() => {
    token = coordinator().post("/people", new_host).text_at("token")
    kill()
    start([])

    bo = anonymous().with_header("authorization", "Bearer {token}")
    expect refusal(bo.post("/people", new_host)) == "403 wrong_role"
    expect count_files_containing(token) == 0
  })
}
