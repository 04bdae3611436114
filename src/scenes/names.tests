// What the name of a tournament, a town or a trial's policy may hold.
import json
import server/scenarios { Reply, TestClient }
import ./helpers { bad_field, cup_path, host, sign_up, with_server }

with scenarios

// Tries a name, which is given as JSON, for a new tournament, a town in `cup` and a trial's policy.
fn try_name(player: TestClient, cup: Str, name: Str) -> List<Reply> {
  named = "\{\"name\":{name},\"rules\":[]}"
  [
    player.post("/tournaments", "\{\"name\":{name}}"),
    player.post("{cup}/towns", named),
    player.post("/trials", "\{\"policies\":[{named}],\"nights\":1,\"seeds\":[7]}"),
  ]
}

fn expect_refused(replies: [Reply]) {
  expect replies.map(reply => bad_field(reply)) == ["name", "name", "policies[0].name"]
}

fn expect_taken(replies: [Reply]) {
  expect replies.map(reply => reply.status()) == [201, 201, 200]
}

test "a name has up to 60 characters, however many bytes they take" {
  with_server(() => {
    ann = sign_up("ann")
    cup = host(ann, 3)
    expect_refused(try_name(ann, cup, json.quote("🌳".repeat(61))))
    expect_taken(try_name(ann, cup, json.quote("🌳".repeat(60))))
  })
}

test "a new name can't be blank, or hold a control character" {
  with_server(() => {
    ann = sign_up("ann")
    cup = host(ann, 3)
    before = ann.get("/tournaments").body
    for name in [`" "`, `"Elm\u001b[2J\nAsh"`, `"a\u0000"`, `"a\tb"`, `"a\u009b"`] {
      expect_refused(try_name(ann, cup, name))
    }

    expect ann.get("/tournaments").body == before
    replies = try_name(ann, cup, `"Élm 🌳"`)
    expect_taken(replies)
    expect replies[..2].all(made => made.text_at("name") == "Élm 🌳")
  })
}

test "a new name can't reverse or break the line that it's shown on" {
  with_server(() => {
    ann = sign_up("ann")
    cup = host(ann, 3)
    before = ann.get("/tournaments").body
    for name in [
      `"Elm\u202ekaO"`,
      `"Elm\u2028Oak"`,
      `"a\u2029"`,
      `"a\u202a"`,
      `"a\u2066"`,
      `"a\u2069"`,
    ] {
      expect_refused(try_name(ann, cup, name))
    }

    expect ann.get("/tournaments").body == before
    for name in [`"Élm 🌳"`, `"a\u200db"`, `"a\u200f"`, `"a\u2027"`, `"a\u202fb"`] {
      expect_taken(try_name(ann, host(ann, 3), name))
    }
  })
}

test "a name is refused for just the control characters, U+2028 to U+202E and U+2066 to U+2069" {
  with_server(() => {
    ann = sign_up("ann")
    var cup = host(ann, 3)
    for code in List.filled_by(0xa2, i => i)
        + [0xad, 0x200d]
        + List.filled_by(0x50, i => 0x2020 + i) {
      is_control = code is 0..=0x1f | 0x7f..=0x9f | 0x2028..=0x202e | 0x2066..=0x2069
      replies = try_name(ann, cup, "\"a\\u{code.hex(4)}\"")
      if is_control {
        expect_refused(replies)
      } else {
        expect_taken(replies)
        cup = cup_path(replies[0])
      }
    }
  })
}
