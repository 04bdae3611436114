// These tests run the real server on a simulated network, disk and clock.
import server/scenarios { TestClient, anonymous, as_user }

with scenarios

fn with_server(scene: fn()) { scenarios.run(main, scene) }

fn sign_up(name: Str) -> TestClient {
  as_user(name).with_login(anonymous().post("/join", "name={name}&password={name}+password", :form))
}

test "a tournament has 30 daily nights and a secret seed, unless its host says otherwise" {
  with_server(() => {
    ann = sign_up("ann")
    usual = ann.post("/tournaments", `{"name":"Spring"}`)
    expect usual.status() == 201 and not usual.body.contains("seed")
    expect usual.int_at("nights") == 30 and usual.int_at("night_seconds") == 86_400

    chosen = ann.post("/tournaments", `{"name":"Quick","nights":5,"night_seconds":2,"seed":7}`)
    expect chosen.int_at("nights") == 5 and chosen.int_at("seed") == 7
  })
}

test "a tournament needs a signed-in host and terms in range" {
  with_server(() => {
    expect anonymous().post("/tournaments", `{"name":"Spring"}`).status() == 401
    ann = sign_up("ann")
    for body in [
      `{"name":" "}`,
      `{"name":"a","nights":0}`,
      `{"name":"a","nights":101}`,
      `{"name":"a","night_seconds":0}`,
      `{"name":"a","seed":-1}`,
    ] {
      expect ann.post("/tournaments", body).status() == 400
    }
  })
}
