// What an event's name, a person's name and a request's reason may hold.
import json
import server/scenarios { Call }
import ./calls { Props, check_order, check_refused, props }
import ./venue { cutoffs, late, with_server }

with scenarios

// Each call that saves a name or a reason, with this text for it.
fn Props.calls_that_name(self, text: Str) -> List<Call> {
  person = json.object().put("name", text).put("role", "host").finish()
  booking = venue.booking(@host.id, cutoffs(10, 20, 30), text)
  asking = late(1, reason: text)
  [
    @cora.new_request("POST", "/people", person),
    @cora.new_request("POST", "/events", booking),
    @host.client.new_request("POST", "{@closed}/guests/requests", asking),
    @cora.new_request("POST", "{@closed}/staff/requests", asking),
  ]
}

// The field of a call's body that holds its name or its reason.
fn field_of(call: Call) -> Str {
  if call.path.ends_with("/requests") { "reason" } else { "name" }
}

test "a name or a reason has 1 to 200 characters, isn't blank, and is kept as it was sent" {
  with_server(() => {
    scene = props()
    for text in ["", "   ", "é".repeat(201)] {
      for call in scene.calls_that_name(text) {
        (reply, field) = (call.send(), field_of(call))
        expect reply.status() == 400 and reply.text_at("field") == field
        expect reply.text_at("message")
          == "{field}: must have 1 to 200 characters, and not be blank"
      }
    }

    for text in ["é".repeat(200), " Gala "] {
      for call in scene.calls_that_name(text) {
        reply = call.send()
        expect reply.status() == 201 and reply.text_at(field_of(call)) == text
      }
    }
  })
}

test "a name or a reason may hold any character but a control character" {
  with_server(() => {
    scene = props()
    for code in 0x00..=0x9f {
      if 0x20 <= code <= 0x7e { continue }
      check_refused(scene.calls_that_name("a{Char(u8(code))}b"))
    }

    // These are next to those ranges, or are invisible without being control characters.
    welcome = "a ~\u{a0}\u{ad}\u{200d}\u{200f}\u{2028}b"
    for i, bad in scene.calls_that_name("a\n") {
      check_order(bad, bad.path.replace(scene.closed, "/events/:id"))
      keyed = scene.keyed("key {i}")
      expect keyed.calls_that_name("a\n")[i].send().status() == 400
      expect keyed.calls_that_name(welcome)[i].send().status() == 201
    }
  })
}

// The same calls, with a JSON string that's sent just as it's written.
fn Props.calls_that_spell(self, quoted: Str) -> List<Call> {
  @calls_that_name("TEXT").map(call => Call { ..call, body: call.body.replace(`"TEXT"`, quoted) })
}

test "a name or a reason is judged by what its JSON escapes stand for" {
  with_server(() => {
    scene = props()
    for quoted in [`"Gala\u001b[2J"`, `"a\u0000"`, `"a\nb"`, `"a\tb"`, `"a\u007f"`, `"a\u009b"`] {
      check_refused(scene.calls_that_spell(quoted))
    }

    for call in scene.calls_that_spell(`"Zoë 李 \ud83d\udc69\u200d\ud83c\udf73"`) {
      reply = call.send()
      expect reply.status() == 201 and reply.text_at(field_of(call)) == "Zoë 李 👩\u{200d}🍳"
    }
  })
}
