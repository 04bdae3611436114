// What the name of a tournament, a town or a trial's policy may hold.
import server/scenarios { Reply, TestClient }
import ./helpers { bad_field, cup_path, host, sign_up, with_server }

with scenarios

// Tries a name, which is given as JSON, for a new tournament and for a town in another.
fn try_name(player: TestClient, cup: Str, name: Str) -> List<Reply> {
  [
    player.post("/tournaments", "\{\"name\":{name}}"),
    player.post("{cup}/towns", "\{\"name\":{name},\"rules\":[]}"),
  ]
}

test "a new town or tournament can't have a control character in its name" {
  with_server(() => {
    ann = sign_up("ann")
    cup = host(ann, 3)
    before = ann.get("/tournaments").body
    for name in [`"Elm\u001b[2J\nAsh"`, `"a\u0000"`, `"a\tb"`, `"a\u009b"`] {
      for refusal in try_name(ann, cup, name) {
        expect refusal.status() == 400 and refusal.text_at("field") == "name"
      }
    }

    expect ann.get("/tournaments").body == before
    for made in try_name(ann, cup, `"Élm 🌳"`) {
      expect made.status() == 201 and made.text_at("name") == "Élm 🌳"
    }
  })
}

// Tries a name as `try_name` does, and then for a trial's first policy.
fn try_name_everywhere(player: TestClient, cup: Str, name: Str) -> List<Reply> {
  policies = "[\{\"name\":{name},\"rules\":[]}]"
  try_name(player, cup, name)
    + [player.post("/trials", "\{\"policies\":{policies},\"nights\":1,\"seeds\":[7]}")]
}

test "a new name can't reverse or break the line that it's shown on" {
  with_server(() => {
    ann = sign_up("ann")
    cup = host(ann, 3)
    before = ann.get("/tournaments").body
    for name in [
      `"Elm\u202ekaO"`,
      `"Elm\u2028Oak"`,
      `"a\u2029"`,
      `"a\u202a"`,
      `"a\u2066"`,
      `"a\u2069"`,
    ] {
      expect try_name_everywhere(ann, cup, name).map(refusal => bad_field(refusal))
        == ["name", "name", "policies[0].name"]
    }

    expect ann.get("/tournaments").body == before
    for name in [`"Élm 🌳"`, `"a\u200db"`, `"a\u200f"`, `"a\u2027"`, `"a\u202fb"`] {
      expect try_name_everywhere(ann, host(ann, 3), name).map(it => it.status()) == [201, 201, 200]
    }
  })
}

test "a name is refused for just the control characters, U+2028 to U+202E and U+2066 to U+2069" {
  with_server(() => {
    ann = sign_up("ann")
    var cup = host(ann, 3)
    for code in List.filled_by(0xa2, i => i)
        + [0xad, 0x200d]
        + List.filled_by(0x50, i => 0x2020 + i) {
      is_control = code is 0..=0x1f | 0x7f..=0x9f | 0x2028..=0x202e | 0x2066..=0x2069
      replies = try_name(ann, cup, "\"a\\u{code.hex(4)}\"")
      expect replies.all(reply => reply.status() == if is_control { 400 } else { 201 })
      if not is_control { cup = cup_path(replies[0]) }
    }
  })
}
