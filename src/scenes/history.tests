// What a player reads about a town's nights, checked against itself as a player could.
import json { Json }
import server/scenarios { TestClient, kill, start, wait }
import /src/stories { Story }
import ./helpers {
  bad_field, begin, events_of, Figures, found, harsh, host, is_among_residents, is_meeting, rewrite,
  sample, sign_up, stern, Victim, visit, with_server,
}

with scenarios

test "before the start, towns tie on 0 and have no history, and an unknown town gets 404" {
  with_server(() => {
    (ann, bob) = (sign_up("ann"), sign_up("bob"))
    cup = host(ann, 5)
    (elm, _) = (found(ann, cup, "Elm", sample), found(bob, cup, "Oak", harsh))
    board = ann.get(cup)
    expect [0, 1].all(i => board.int_at("towns.{i}.rank") == 1)
    expect [0, 1].all(i => board.int_at("towns.{i}.score") == 0)
    expect not board.contains("cooperation_rate")

    expect ann.get("{elm}/nights/1").status() == 404
    for page in ["nights", "residents/Ada"] {
      expect ann.get("{elm}/{page}").body == `{"nights":[]}`
      expect ann.get("/towns/nowhere/{page}").status() == 404
    }
  })
}

// This audits a town as a player could, from the replies alone.
test "every change in standing traces to one event and one rule, across a rewrite and a restart" {
  with_server(() => {
    (ann, bob) = (sign_up("ann"), sign_up("bob"))
    cup = host(ann, 4)
    (elm, _) = (found(ann, cup, "Elm", sample), found(bob, cup, "Oak", stern))
    expect visit(bob, elm).status() == 201
    begin(ann, cup)
    wait(1h)
    first_night = ann.get("{elm}/nights/1").body
    expect rewrite(ann, elm, `[{"when":"was_reported","points":-1,"lasts":1}]`).int_at("from_night")
      == 2
    kill()
    start([])
    wait(3h)
    expect ann.get("{elm}/nights/1").body == first_night

    var standings = Map<Text, Int>(), marks = Map<Text, Story>()
    for night in 1..=4 {
      for story in events_of(bob, elm, night) {
        standings.get_or_insert(story.who, 0) += story.change?.points else 0
        expect standings.get(story.who) == some(story.standing)
        change = story.change else continue
        expect json.encode(change.rule) == bob.get(elm)
          .json_at("policies.{change.policy_from_night - 1}.rules.{change.rule_number - 1}")

        if story.kind == "expired" {
          given = marks.swap_remove(change.marked_at) else panic("no such mark")
          expect given.who == story.who and given.change?.points == some(-change.points)
          expect change.expires_on_night == night
        } else {
          expect change.marked_at == story.id and change.policy_from_night == min(night, 2)
          expect change.rule.when.name == story.kind and change.rule.points == change.points
          marks[story.id] = story
        }
      }
    }

    expect marks.size > 0 and marks.all((id, _) => id.starts_with("4."))
  })
}

test "a night's figures agree with its events, and a resident's history with the town's" {
  with_server(() => {
    (ann, bob) = (sign_up("ann"), sign_up("bob"))
    cup = host(ann, 2)
    (elm, oak) = (found(ann, cup, "Elm", stern), found(bob, cup, "Oak", sample))
    begin(ann, cup)
    wait(1h)
    expect visit(ann, oak).status() == 201
    expect bob.get("{oak}/nights/2").status() == 404
    wait(1h)
    expect oak != elm and elm.ends_with(bob.get("{oak}/nights/2").text_at("visitors.0.sent_by"))

    told = events_of(ann, elm, 2)
    helps = told.count(story => story.text.starts_with("{story.who} helped"))
    wrongs = told.filter(story => story.text.ends_with("wrongly shunned."))
    nights = ann.get("{elm}/nights")
    expect nights.int_at("nights.1.score") == helps - wrongs.size
    rate = nights.json_at("nights.1.cooperation_rate").to_float() else panic("no rate")
    expect (rate - F64(helps) / 240.0).abs() < 0.00051
    expect ann.get(cup).int_at("towns.1.score")
      == nights.int_at("nights.0.score") + nights.int_at("nights.1.score")

    victim = nights.text_at("nights.1.wrongly_shunned.0.name")
    expect nights.int_at("nights.1.wrongly_shunned.0.times")
      == wrongs.count(story => story.other == some(victim))

    latest = ann.get("{elm}/residents/{victim.lower_ascii()}?limit=1")
    theirs = json.decode<List<Story>>(latest.json_at("nights.0.events"))
    expect theirs.filter(story => story.who == victim) == told.filter(story => story.who == victim)
    expect wrongs.all(story => theirs.has(story) or story.other != some(victim))
    expect ann.get("{elm}/residents/{victim}?from={latest.text_at("next")}")
        .int_at("nights.0.night")
      == 1
    expect ann.get("{elm}/residents/Visitor-1").status() == 404
  })
}

// What a player reads about a night, written apart from the types that the replies are built from.
data Person is Json {
  name: Text,
  strategy: Text,
  new_strategy: Text?,
  earned: Int,
  standing: Int,
  times_wrongly_shunned: Int,
}

data NightPage is Json { overview: Figures, residents: List<Person>, events: List<Story> }

fn Story.is_help(self) -> Bool { @text.starts_with("{@who} helped") }
fn Story.is_request_by(self, name: Str) -> Bool { is_meeting(self) and @other == some(name) }

// Plays three nights in a town that has a lying visitor on each, and then runs the audit.
fn with_three_nights(audit: fn(TestClient, Str, Str, [NightPage])) {
  with_server(() => {
    (ann, bob) = (sign_up("ann"), sign_up("bob"))
    cup = host(ann, 3)
    (elm, _) = (found(ann, cup, "Elm", stern), found(bob, cup, "Oak", sample))
    begin(ann, cup)
    pages = List.filled_by(3, i => {
      expect visit(bob, elm).status() == 201
      wait(1h)
      json.decode<NightPage>(bob.get("{elm}/nights/{i + 1}").body)
    })

    audit(bob, cup, elm, pages)
  })
}

test "each resident's earnings, standing and strategy follow from the events" {
  with_three_nights((_, _, _, pages) => {
    var standings = Map<Text, Int>(), strategies = Map<Text, Text>()
    for page in pages {
      for story in page.events { standings[story.who] = story.standing }

      expect page.residents.size == 24 and page.residents.any(it => it.new_strategy is not none)
      for person in page.residents {
        own = page.events.filter(story => story.who == person.name)
        requests = page.events.filter(story => story.is_request_by(person.name))
        expect person.earned
          == 5 * requests.count(it => it.is_help()) - own.count(it => it.is_help())
        expect standings.get(person.name) == some(person.standing)
        expect person.times_wrongly_shunned
          == requests.count(story => story.text.ends_with("wrongly shunned."))

        // A whim can undo a copy.
        changes = own.count(story => story.kind is "copied" | "had_whim")
        expect changes == 2 or (person.new_strategy is not none) == (changes == 1)
        expect strategies.get_or_insert(person.name, person.strategy) == person.strategy
        strategies[person.name] = person.new_strategy else person.strategy
      }
    }

    expect pages[0].overview.strategies.map(it => (it.strategy, it.residents))
      == [("discerner", 12), ("freeloader", 4), ("opportunist", 4), ("helper", 4)]
  })
}

test "each night's overview and the scoreboard add up the residents, and leave out visitors" {
  with_three_nights((reader, cup, town, pages) => {
    var all_helps = 0, all_wrongs = 0
    for i, NightPage { overview, residents, events } in pages {
      helps = events.count(story => is_among_residents(story) and story.is_help())
      wrongs = residents.sum(person => person.times_wrongly_shunned)
      expect overview.night == i + 1 and overview.score == helps - wrongs
      expect (overview.cooperation_rate - F64(helps) / 240.0).abs() < 0.00051
      expect overview.wrongly_shunned
        == residents
          .map(person => Victim { name: person.name, times: person.times_wrongly_shunned })
          .filter(victim => victim.times > 0)

      expect overview.strategies.size == 4
      for group in overview.strategies {
        members = residents.filter(person => person.strategy == group.strategy)
        expect (group.residents, group.earned) == (members.size, members.sum(it => it.earned))
      }

      all_helps += helps
      all_wrongs += wrongs
    }

    expect json.decode<List<Figures>>(reader.get("{town}/nights").json_at("nights"))
      == pages.map(page => page.overview)

    board = reader.get(cup)
    expect town.ends_with(board.text_at("towns.1.id"))
    expect board.int_at("towns.1.score") == all_helps - all_wrongs
    expect board.int_at("towns.1.wrongful_shunnings") == all_wrongs > 0
    rate = json.decode<F64>(board.json_at("towns.1.cooperation_rate"))
    expect (rate - F64(all_helps) / 720.0).abs() < 0.00051
  })
}

data PersonsNight is Json { night: Int, resident: Person, events: List<Story> }

test "a resident's history has just their own events, and the times that they asked for help" {
  with_three_nights((reader, _, town, pages) => {
    for seat, Person { name, .. } in pages[0].residents {
      expected = pages.reversed().map(page => PersonsNight {
        night: page.overview.night,
        resident: page.residents[seat],
        events: page.events.filter(story => story.who == name or story.is_request_by(name)),
      })

      history = reader.get("{town}/residents/{name}").json_at("nights")
      expect json.decode<List<PersonsNight>>(history) == expected
    }
  })
}

data PersonsPage is Json { nights: List<PersonsNight>, next: Text? }

fn PersonsPage.standings(self) -> List<(Int, Int)> {
  @nights.map(one => (one.night, one.resident.standing))
}

test "a resident's history comes 3 nights to a page, or from 1 to 20" {
  with_server(() => {
    (ann, bob) = (sign_up("ann"), sign_up("bob"))
    cup = host(ann, 5)
    (elm, _) = (found(ann, cup, "Elm", sample), found(bob, cup, "Oak", harsh))
    begin(ann, cup)
    wait(5h)

    ada = "{elm}/residents/Ada"
    first = json.decode_strict<PersonsPage>(ann.get(ada).body)
    expect first.standings() == [(5, 9), (4, 8), (3, 7)]
    from = first.next else panic("there's no second page")
    second = json.decode_strict<PersonsPage>(ann.get("{ada}?from={from}").body)
    expect second.standings() == [(2, 7), (1, 5)] and second.next is none

    expect ann.get("{ada}?limit=20").status() == 200
    for limit in [0, 21] { expect bad_field(ann.get("{ada}?limit={limit}")) == "limit" }
  })
}
