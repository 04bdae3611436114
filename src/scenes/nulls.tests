// A field that may be left out may be null.
import json
import server/scenarios { Reply, wait }
import /src/policy { Rule }
import /src/script { Script }
import ./helpers {
  ask_trial, bad_field, begin, cup_path, events_of, first_seeds, found, host, past_of, rewrite,
  rules_field, sample, sign_up, town_path, trial, try_to_found, with_server,
}

with scenarios

const null_lasts = `[{"when":"helped","points":1,"lasts":null}]`
const null_reports = `{"moves":["help"],"reports":null}`

test "real tournaments, towns and visitors take null for what may be left out" {
  with_server(() => {
    (ann, bob) = (sign_up("ann"), sign_up("bob"))
    made = ann.post("/tournaments", `{"name":"c","nights":null,"night_seconds":null,"seed":null}`)
    expect made.status() == 201 and not made.contains("seed")
    expect made.int_at("nights") == 30 and made.int_at("night_seconds") == 86_400

    cup = cup_path(made)
    founded = try_to_found(ann, cup, "Elm", null_lasts)
    expect founded.status() == 201 and founded.int_at("policies.0.rules.0.lasts") == 3
    elm = town_path(founded)
    rewritten = rewrite(ann, elm, null_lasts)
    expect rewritten.status() == 200 and rewritten.int_at("rules.0.lasts") == 3

    _ = found(bob, cup, "Oak", "[]")
    expect bob.post("{elm}/visitors", null_reports).status() == 201
    begin(ann, cup)
    wait(24h)
    expect ann.get("{elm}/nights/1").text_at("visitors.0.script.reports") == "nobody"
    expect not events_of(ann, elm, 1).any(it => it.who == "Visitor-1" and it.kind == "made_report")
  })
}

test "a trial takes null for a rule's lasts and a script's reports, but not for what's required" {
  with_server(() => {
    (ann, seeds) = (sign_up("ann"), first_seeds(1))
    expect trial(ann, [null_lasts], seeds).policies[0].scores() == [1511]
    expect trial(ann, ["[]"], "{seeds},\"visitors\":[{null_reports}]").policies[0].scores()
      == [2791]

    expect bad_field(ask_trial(ann, [null_lasts.replace("1", "null")], seeds))
      == "policies[0].rules[0].points"
    no_moves = null_reports.replace(`["help"]`, "null")
    expect bad_field(ask_trial(ann, ["[]"], "{seeds},\"visitors\":[{no_moves}]"))
      == "visitors[0].moves"
  })
}

// The path to each field, at any depth.
fn fields_in(node: json.Node) -> List<List<Text>> {
  var paths = List<List<Text>>()
  for member in node.as_object() else json.no_members {
    paths.push([member.name])
    for rest in fields_in(member.value) { paths.push([Text(member.name)] + rest) }
  }

  for i, item in (node.as_list() else json.no_items).list() {
    for rest in fields_in(item) { paths.push(["{i}"] + rest) }
  }

  paths
}

// A reply, apart from its new ids and the wording of a refusal.
fn gist(reply: Reply) -> (Int, Text) {
  var body = json.parse(reply.body).tree()
  for name in ["id", "tournament", "message", "problems"] { _ = body.remove(name) }
  (reply.status(), body.json())
}

fn expect_null_means_left_out(body: Str, send: fn(Str) -> Reply) {
  expect send(body).status() is 200 | 201
  whole = json.parse(body).tree()
  for steps in fields_in(whole.root()) {
    path = steps.map(step => step[..])
    var with_null = copy whole, without = copy whole
    expect with_null.put_at(path, :null) and without.remove_at(path) is not none
    expect gist(send(with_null.json())) == gist(send(without.json()))
  }
}

test "in any body, any field that's null gets the answer that it would if it were left out" (
  rule: Rule,
  script: Script,
) {
  set_time_limit(5m)
  with_server(() => {
    (ann, bob) = (sign_up("ann"), sign_up("bob"))
    (rules, visitor) = ("\"rules\":[{json.encode(rule)}]", json.encode(script))
    cup = host(ann, 2)
    elm = found(ann, cup, "Elm", sample)
    begin(ann, cup)
    wait(1h)

    terms = `{"name":"Cup","nights":2,"night_seconds":5,"seed":7}`
    town = "\{\"name\":\"Elm\",{rules}}"
    expect_null_means_left_out(terms, body => ann.post("/tournaments", body))
    expect_null_means_left_out(town, body => ann.post("{host(ann, 1)}/towns", body))
    expect_null_means_left_out("\{{rules}}", body => ann.put("{elm}/rules", body))
    expect_null_means_left_out(visitor, body => {
      fresh = host(ann, 1)
      _ = found(bob, fresh, "Oak", "[]")
      bob.post("{found(ann, fresh, "Elm", "[]")}/visitors", body)
    })

    policies = "\"policies\":[{town},\{\"name\":\"Mine\",{rules_field(elm)}}]"
    for rest in ["\"nights\":1,\"seeds\":[7],\"visitors\":[{visitor}]", past_of(elm, 1)] {
      expect_null_means_left_out("\{{policies},{rest}}", body => ann.post("/trials", body))
    }
  })
}
