// Writing a town's rules, and finding one's own towns.
import json { Json }
import server/scenarios { TestClient, anonymous, kill, start, wait }
import ./helpers {
  ask_trial, bad_field, begin, copies_of, cup_path, first_seeds, found, found_two_elms, host, id_of,
  OfThree, place_on, rewrite, sample, sign_up, stern, town_path, trial, try_to_found, with_server,
}

with scenarios

test "only a governor can write a town's rules, or see those that aren't in force yet" {
  with_server(() => {
    (ann, bob) = (sign_up("ann"), sign_up("bob"))
    elm = found(bob, host(ann, 3), "Elm", sample)
    expect rewrite(ann, elm, stern).status() == 403
    expect bob.get(elm).json_at("policies.0.rules") == sample
    expect ann.get(elm).int_at("policies.size") == 0

    expect rewrite(bob, elm, stern).int_at("from_night") == 1
    expect bob.get(elm).json_at("policies.0.rules") == stern
    expect rewrite(bob, elm, `[{"when":"helped","points":1,"othr":"bad"}]`).status() == 400
    expect rewrite(bob, "/towns/nowhere", sample).status() == 404
  })
}

test "a town has up to 20 rules, whether it's founded, rewritten or tried" {
  with_server(() => {
    ann = sign_up("ann")
    cup = host(ann, 5)
    rule = `{"when":"helped","points":1}`
    (twenty, too_many) = (copies_of(rule, 20), copies_of(rule, 21))
    expect bad_field(try_to_found(ann, cup, "Elm", too_many)) == "rules"
    founded = try_to_found(ann, cup, "Elm", twenty)
    expect founded.status() == 201
    expect bad_field(rewrite(ann, town_path(founded), too_many)) == "rules"
    expect rewrite(ann, town_path(founded), twenty).status() == 200
    expect bad_field(ask_trial(ann, [too_many], first_seeds(1))) == "policies[0].rules"
    expect trial(ann, [twenty], first_seeds(1)).policies[0].scores() == [1511]
  })
}

// An entry of GET /towns, written apart from the type that the reply is built from.
data Listed is Json {
  id: Text,
  name: Text,
  tournament: Text,
  tournament_name: Text,
  phase: Text,
  nights_played: Int,
  rank: Int,
  score: Int,
}

data TownList is Json { towns: List<Listed>, next: Text? }

fn own_towns(player: TestClient, query: Str = "") -> TownList {
  reply = player.get("/towns{query}")
  expect reply.status() == 200
  json.decode_strict<TownList>(reply.body)
}

test "a returning player finds their towns, the latest first, a page at a time" {
  with_server(() => {
    (ann, bob, cy) = (sign_up("ann"), sign_up("bob"), sign_up("cy"))
    elms = ["7", "null", `"0123456789abcdef0123456789abcdef"`].map(seed => {
      cup = host(ann, 5, night_seconds: 1, seed: seed)
      elm = found_two_elms(ann, bob, cup)[0]
      begin(ann, cup)
      elm
    })

    _ = host(ann, 5)
    kill()
    start([])

    TownList { towns, next } = own_towns(ann)
    expect towns.map(town => "/towns/{town.id}") == elms.reversed() and next is none
    expect towns[2] is Listed { phase: "finished", nights_played: 5, rank: 2, score: 793, .. }

    first = own_towns(ann, "?limit=2")
    expect first.towns == towns[..2]
    from = "?from={first.next else panic("there's no second page")}"
    expect own_towns(ann, from) == TownList { towns: [towns[2]], next: none }

    // Someone else's cursor leads to nothing of theirs.
    expect own_towns(bob, from) == own_towns(bob)
    expect cy.get("/towns").body == `{"towns":[]}` and own_towns(cy, from).towns.is_empty()
    expect anonymous().get("/towns").status() == 401
  })
}

test "towns come 20 to a page, or from 1 to 100, as tournaments do" {
  with_server(() => {
    ann = sign_up("ann")
    for _ in 0..21 { _ = found(ann, host(ann, 1), "Elm", "[]") }
    for list in ["towns", "tournaments"] {
      sizes = ["", "?limit=1", "?limit=100", "?from=nonsense"].map(
        query => ann.get("/{list}{query}").int_at("{list}.size")
      )
      expect sizes == [20, 1, 21, 20]
      expect [0, 101].all(limit => ann.get("/{list}?limit={limit}").status() == 400)
    }
  })
}

// What a tournament's page says of one of its towns.
fn as_on_page(reader: TestClient, cup: Str, town: Str) -> Listed {
  page = reader.get(cup)
  at = place_on(page, town)
  Listed {
    id: id_of(town),
    name: page.text_at("{at}.name"),
    tournament: page.text_at("id"),
    tournament_name: page.text_at("name"),
    phase: page.text_at("phase"),
    nights_played: page.int_at("nights_played"),
    rank: page.int_at("{at}.rank"),
    score: page.int_at("{at}.score"),
  }
}

data Founding { player: OfThree, cup: OfThree, is_stern: Bool }

test "whoever founds what, each player's pages have all of their towns and no others" (
  foundings: [Founding; 8],
  extra: OfThree,
) {
  set_time_limit(5m)
  with_server(() => {
    players = List.filled_by(3, i => sign_up("player{i}"))
    cups = List.filled_by(3, i => {
      terms = json.object().put("name", "Cup {i}").put("nights", i + 1).put("night_seconds", 2)
      cup_path(players[0].post("/tournaments", terms.finish()))
    })

    var founded = List<(Founding, Text)>()
    for i, one in foundings {
      rules = if one.is_stern { stern } else { sample }
      reply = try_to_found(players[one.player], cups[one.cup], "Town {i}", rules)
      is_first = not founded.any(((it, _)) => it.player == one.player and it.cup == one.cup)
      expect reply.status() == if is_first { 201 } else { 409 }
      if is_first { founded.push((one, town_path(reply))) }
    }

    // The first then finishes, the second has had a night, and the third is still open.
    for cup in cups[..2] { _ = players[0].post("{cup}/start", "") }
    wait(2100ms)

    for i, player in players {
      var page = own_towns(player, "?limit={1 + extra}"), listed = page.towns
      while page.next is some(from) {
        page = own_towns(player, "?limit={1 + extra}&from={from}")
        listed += page.towns
      }

      expect listed == founded.reversed()
        .filter(((one, _)) => one.player == i)
        .map(((one, town)) => as_on_page(player, cups[one.cup], town))
    }
  })
}
