// Helpers for the scenes, which run the real server on a simulated network, disk and clock.
import json
import server/scenarios { Reply, TestClient, as_user }
import ./main

const coordinator_token = "a-long-token-for-the-coordinator"

pub fn with_server(scene: fn()) {
  scenarios.run(main.main, settings: ["COORDINATOR_TOKENS=cora:{coordinator_token}"], scene)
}

pub fn coordinator() -> TestClient {
  as_user("cora").with_header("authorization", "Bearer {coordinator_token}")
}

pub data Member { id: Text, client: TestClient }

pub fn add_person(name: Str, role: Str) -> Member {
  reply = coordinator().post("/people", json.object().put("name", name).put("role", role).finish())
  expect reply.status() == 201
  Member { id: reply.text_at("id"), client: as_user(name).with_login(reply) }
}

// A refusal's status and code, as in "409 count_closed".
pub fn refusal(reply: Reply) -> Text { "{reply.status()} {reply.text_at("error")}" }
