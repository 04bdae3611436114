// Who may call each route, and that no requests can break a rule of the stored data.
import server/access_test { Customer }
import server/request_search
import server/scenarios { anonymous, as_user, wait }
import ./helpers {
  begin, found, host, past_of, pest, rewrite, sample, sign_up, stern, trial, try_to_host, visit,
  with_server,
}

with scenarios

test "a player who logs out is shut out, and governs again when they log in" {
  with_server(() => {
    ann = sign_up("ann")
    elm = found(ann, host(ann, 3), "Elm", sample)
    expect ann.post("/logout", "").status() == 204
    expect rewrite(ann, elm, stern).status() == 401
    expect anonymous().post("/login", "name=ann&password=wrong+password", :form).status() == 401

    login = anonymous().post("/login", "name=ann&password=ann+password", :form)
    expect rewrite(as_user("ann").with_login(login), elm, stern).status() == 200
  })
}

// A player and their rival, with one tournament that has had a night and two that are still open.
fn set_up_customer(name: Str) -> Customer {
  (player, rival) = (sign_up(name), sign_up("{name}rival"))
  cup = host(player, 2)
  (home, away) = (found(player, cup, "Home", sample), found(rival, cup, "Away", stern))
  expect visit(player, away).status() == 201
  begin(player, cup)
  wait(1h)
  expect rewrite(player, home, stern).status() == 200
  expect player.get("{home}/nights/1").status() == 200
  expect player.get("{home}/residents/Ada").status() == 200
  _ = found(player, host(player, 1), "Elm", sample)
  hex_seed = `"0123456789abcdef0123456789abcdef"`
  expect try_to_host(player, 5, night_seconds: 1, seed: hex_seed).status() == 201
  luck = "\"nights\":1,\"seeds\":[7,{hex_seed}]"
  expect trial(player, [sample], "{luck},\"visitors\":[{pest}]").nights == 1
  expect trial(player, [sample, home, away], past_of(away, 1)).nights == 1
  Customer { people: [player, rival] }
}

// Tournaments and histories are open to every player, and anyone may enter an open tournament.
test "a stranger can't start a tournament, rewrite rules or send visitors" {
  set_time_limit(5m)
  access_test.run(with_server, set_up_customer, [
    :shared("GET /tournaments"),
    :shared("GET /tournaments/:id"),
    :shared("POST /tournaments/:id/towns"),
    :shared("GET /towns/:id/*"),
    :shared("POST /trials"),
  ])
}

// This fails if a generated request breaks one of `State.rules`, causes a panic or gets a 500.
test "no sequence of requests breaks a rule" (seed: request_search.Seed) {
  set_time_limit(5m)
  request_search.run(with_server, seed, set_up_customer)
}
