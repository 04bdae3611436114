// Sending visitors, and what they do in a town.
import tasks
import server/scenarios { wait }
import ./helpers {
  bad_field, begin, conflict_in, copies_of, events_of, found, harsh, host, rewrite, sample, sign_up,
  stern, visit, with_server,
}

with scenarios

test "a player sends three visitors a night, each to a different rival" {
  with_server(() => {
    players = List.filled_by(5, i => sign_up("player{i}"))
    (ann, cup) = (players[0], host(players[0], 2))
    places = players.map(player => found(player, cup, "Town", sample))
    expect visit(sign_up("stranger"), places[1]).status() == 403
    expect visit(ann, places[0]).status() == 403
    expect ann.post("{places[1]}/visitors", `{"moves":[]}`).status() == 400

    expect [1, 2, 3].map(i => visit(ann, places[i]).int_at("visitors_left")) == [2, 1, 0]
    expect visit(ann, places[1]).contains("already_visiting")
    expect visit(ann, places[4]).contains("no_visitors_left")

    begin(ann, cup)
    wait(1h)
    expect visit(ann, places[4]).int_at("night") == 2
    wait(1h)
    expect visit(ann, places[1]).contains("finished")
  })
}

test "a script has up to 10 moves" {
  with_server(() => {
    (ann, bob) = (sign_up("ann"), sign_up("bob"))
    cup = host(ann, 5)
    (elm, _) = (found(ann, cup, "Elm", sample), found(bob, cup, "Oak", harsh))
    scripts = [10, 11].map(count => "\{\"moves\":{copies_of(`"help"`, count)}}")
    expect bad_field(bob.post("{elm}/visitors", scripts[1])) == "moves"
    expect bob.post("{elm}/visitors", scripts[0]).status() == 201
  })
}

test "a rival is told that the inn is full only if nothing else is wrong" {
  with_server(() => {
    ann = sign_up("ann")
    cup = host(ann, 5)
    elm = found(ann, cup, "Elm", sample)
    rivals = List.filled_by(4, i => sign_up("rival{i}"))
    homes = rivals.map(rival => found(rival, cup, "Town", sample))
    for rival in rivals[..3] { expect visit(rival, elm).int_at("night") == 1 }
    expect conflict_in(visit(rivals[3], elm)) == "inn_full"
    expect conflict_in(visit(rivals[0], elm)) == "already_visiting"

    expect homes[..3].map(home => visit(rivals[3], home).int_at("visitors_left")) == [2, 1, 0]
    expect conflict_in(visit(rivals[3], elm)) == "no_visitors_left"
  })
}

test "when four rivals want a town's three beds at once, one is turned away" {
  with_server(() => {
    players = List.filled_by(5, i => sign_up("player{i}"))
    cup = host(players[0], 2)
    places = players.map(player => found(player, cup, "Town", sample))
    statuses =
      simulate(only: [], () => tasks.map_index(4, i => visit(players[i], places[4]).status()))
    expect statuses.sorted() == [201, 201, 201, 409]
  })
}

test "a lying visitor hurts a town that believes every report" {
  with_server(() => {
    (ann, bob) = (sign_up("ann"), sign_up("bob"))
    (cup, credulous) = (host(ann, 1), `[{"when":"was_reported","points":-1}]`)
    (_, oak) = (found(ann, cup, "Elm", credulous), found(bob, cup, "Oak", credulous))
    expect visit(ann, oak).status() == 201
    begin(ann, cup)
    wait(1h)

    ended = ann.get(cup)
    expect oak.ends_with(ended.text_at("towns.1.id"))
    expect ended.int_at("towns.1.wrongful_shunnings") > ended.int_at("towns.0.wrongful_shunnings")
  })
}

test "each visitor follows the script that's shown for their bed, and stays one night" {
  with_server(() => {
    (ann, bob, cy) = (sign_up("ann"), sign_up("bob"), sign_up("cy"))
    cup = host(ann, 2)
    (elm, oak, ash) = (
      found(ann, cup, "Elm", sample),
      found(bob, cup, "Oak", sample),
      found(cy, cup, "Ash", sample),
    )
    expect cy.post("{elm}/visitors", `{"moves":["refuse"]}`).status() == 201
    expect bob.post("{elm}/visitors", `{"moves":["help"]}`).status() == 201
    begin(ann, cup)
    wait(2h)

    (page, told) = (ann.get("{elm}/nights/1"), events_of(ann, elm, 1))
    for bed, (home, deed) in [(ash, "refused"), (oak, "helped")] {
      name = page.text_at("visitors.{bed}.name")
      expect home.ends_with(page.text_at("visitors.{bed}.sent_by"))
      expect told.count(story => story.text.starts_with("{name} {deed}")) == 10
    }

    expect told.all(story => story.who != "Visitor-3")
    later = events_of(ann, elm, 2) + events_of(ann, oak, 1)
    expect later.all(story => story.kind == "expired" or not story.who.starts_with("Visitor"))
  })
}

test "rules and a visitor that arrive just as a night falls count from the night in their reply" {
  set_time_limit(5m)
  with_server(() => {
    (ann, bob) = (sign_up("ann"), sign_up("bob"))
    cup = host(ann, 2, night_seconds: 1)
    (elm, _) = (found(ann, cup, "Elm", "[]"), found(bob, cup, "Oak", "[]"))
    expect ann.post("{cup}/start", "").status() == 200
    wait(each(900ms, 998ms, 999ms, 1000ms, 1100ms))
    nights = simulate(only: [], () => tasks.map_index(2, i => {
      if i == 0 {
        rewrite(ann, elm, stern).int_at("from_night")
      } else {
        visit(bob, elm).int_at("night")
      }
    }))

    wait(2s)
    for night in 1..=2 {
      page = ann.get("{elm}/nights/{night}").body
      expect page.contains("rule_number") == (night >= nights[0])
      expect page.contains("Visitor-1 helped") == (night == nights[1])
    }
  })
}
