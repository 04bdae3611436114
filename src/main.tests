// These tests run the real server on a simulated network, disk and clock.
import json
import tasks
import server/scenarios { Reply, TestClient, anonymous, as_user, wait }

with scenarios

fn with_server(scene: fn()) { scenarios.run(main, scene) }

fn sign_up(name: Str) -> TestClient {
  as_user(name).with_login(anonymous().post("/join", "name={name}&password={name}+password", :form))
}

test "a tournament has 30 daily nights and a secret seed, unless its host says otherwise" {
  with_server(() => {
    ann = sign_up("ann")
    usual = ann.post("/tournaments", `{"name":"Spring"}`)
    expect usual.status() == 201 and not usual.body.contains("seed")
    expect usual.int_at("nights") == 30 and usual.int_at("night_seconds") == 86_400

    chosen = ann.post("/tournaments", `{"name":"Quick","nights":5,"night_seconds":2,"seed":7}`)
    expect chosen.int_at("nights") == 5 and chosen.int_at("seed") == 7
  })
}

test "a tournament needs a signed-in host and terms in range" {
  with_server(() => {
    expect anonymous().post("/tournaments", `{"name":"Spring"}`).status() == 401
    ann = sign_up("ann")
    for body in [
      `{"name":" "}`,
      `{"name":"a","nights":0}`,
      `{"name":"a","nights":101}`,
      `{"name":"a","night_seconds":0}`,
      `{"name":"a","seed":-1}`,
    ] {
      expect ann.post("/tournaments", body).status() == 400
    }
  })
}

const fair =
  `[{"when":"helped","points":1,"lasts":2},{"when":"refused","other":"good","points":-3,"lasts":2}]`

const harsh = `[{"when":"refused","points":-5,"lasts":14}]`

// Returns the path of a new tournament, whose nights are an hour apart.
fn host(player: TestClient, nights: Int) -> Text {
  body = json.object().put("name", "Cup").put("nights", nights).put("night_seconds", 3600)
  "/tournaments/{player.post("/tournaments", body.put("seed", 7).finish()).text_at("id")}"
}

fn try_to_found(player: TestClient, cup: Str, rules: Str) -> Reply {
  player.post("{cup}/towns", "\{\"name\":\"Elm\",\"rules\":{rules}}")
}

// Returns the path of a new town.
fn found(player: TestClient, cup: Str, rules: Str) -> Text {
  "/towns/{try_to_found(player, cup, rules).text_at("id")}"
}

fn rewrite(player: TestClient, town: Str, rules: Str) -> Reply {
  player.put("{town}/rules", "\{\"rules\":{rules}}")
}

test "only a governor can write a town's rules, or see those that aren't in force yet" {
  with_server(() => {
    (ann, bo) = (sign_up("ann"), sign_up("bo"))
    elm = found(bo, host(ann, 3), fair)
    expect rewrite(ann, elm, harsh).status() == 403
    expect bo.get(elm).json_at("policies.0.rules") == fair
    expect ann.get(elm).int_at("policies.size") == 0

    expect rewrite(bo, elm, harsh).int_at("from_night") == 1
    expect bo.get(elm).json_at("policies.0.rules") == harsh
    expect rewrite(bo, elm, `[{"when":"helped","points":1,"othr":"bad"}]`).status() == 400
    expect rewrite(bo, "/towns/nowhere", fair).status() == 404
  })
}

test "a player who enters twice at once gets one town" {
  with_server(() => {
    ann = sign_up("ann")
    cup = host(ann, 3)
    statuses =
      simulate(only: [], () => tasks.map_index(2, _ => try_to_found(ann, cup, fair).status()))
    expect statuses.sorted() == [201, 409]
  })
}

test "a tournament has room for 12 towns" {
  with_server(() => {
    cup = host(sign_up("ann"), 3)
    for i in 1..=13 {
      wait(1h)  // Sign-ups are rate limited.
      expect try_to_found(sign_up("player{i}"), cup, fair).status()
        == if i <= 12 { 201 } else { 409 }
    }
  })
}
