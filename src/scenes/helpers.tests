// A scene is a test that runs the real server on a simulated network, disk and clock. Each other
// file in this folder has the scenes for one subject, and this one has the helpers that they share.
import codec
import json { Json }
import server/scenarios { Reply, TestClient, anonymous, as_user, wait }
import /src/main
import /src/policy { Rule }
import /src/script { Script }
import /src/stories { Story }

// ---- The server and its players ----

pub fn with_server(scene: fn()) { scenarios.run(main.main, scene) }

pub fn sign_up(name: Str) -> TestClient {
  as_user(name).with_login(anonymous().post("/join", "name={name}&password={name}+password", :form))
}

// Returns the field that a 400 names.
pub fn bad_field(reply: Reply) -> Text {
  expect reply.status() == 400
  reply.text_at("field")
}

// Returns the code that a 409 gives.
pub fn conflict_in(reply: Reply) -> Text {
  expect reply.status() == 409
  reply.text_at("error")
}

pub type OfThree = Int where 0 <= it < 3

// ---- Rules, scripts and a seed ----

// README.md's sample rules and its harsh ones, and some that are half as harsh.
pub const sample =
  `[{"when":"helped","points":1,"lasts":2},{"when":"refused","other":"good","points":-3,"lasts":2}]`

pub const harsh = `[{"when":"refused","points":-10,"lasts":14}]`
pub const stern = `[{"when":"refused","points":-5,"lasts":14}]`
pub const liar = `{"moves":["help","refuse"],"reports":"everyone"}`
pub const pest = `{"moves":["refuse"],"reports":"everyone"}`
pub const drawn_seed = "9b7c5d3e1f0a2b4c6d8e9f7a5b3c1d0e"

// A JSON list that repeats one item.
pub fn copies_of(item: Str, count: Size) -> Text { "[{List.filled(count, item).join(",")}]" }

// ---- Playing a tournament ----

// Tournaments and towns are passed around as their paths, such as "/towns/ID".
pub fn cup_path(made: Reply) -> Text { "/tournaments/{made.text_at("id")}" }
pub fn town_path(founded: Reply) -> Text { "/towns/{founded.text_at("id")}" }
pub fn id_of(path: Str) -> Text { path.cut_last('/').1 else panic("a path ends with an id") }

// The seed is given as JSON. With none, the server draws one.
pub fn try_to_host(
  player: TestClient,
  nights: Int,
  night_seconds: Int = 3600,
  seed: Str? = "7",
) -> Reply {
  terms = "\"name\":\"Cup\",\"nights\":{nights},\"night_seconds\":{night_seconds}"
  seed_field: Text = if seed is some(given) { ",\"seed\":{given}" } else { "" }
  player.post("/tournaments", "\{{terms}{seed_field}}")
}

pub fn host(player: TestClient, nights: Int, night_seconds: Int = 3600, seed: Str? = "7") -> Text {
  cup_path(try_to_host(player, nights, night_seconds, seed))
}

// Decides the seed that the next request draws. That's its first draw of random bytes, and the
// store makes the later ones.
pub fn draw_next(seed: Str) {
  Random.bytes.answer_next(codec.from_hex(seed) else panic("a drawn seed is in hex"))
}

pub fn try_to_found(player: TestClient, cup: Str, name: Str, rules: Str) -> Reply {
  player.post("{cup}/towns", "\{\"name\":\"{name}\",\"rules\":{rules}}")
}

pub fn found(player: TestClient, cup: Str, name: Str, rules: Str) -> Text {
  town_path(try_to_found(player, cup, name, rules))
}

// Ann founds Elm with the sample rules, and Bob founds Elm with none. Returns the towns' paths.
pub fn found_two_elms(ann: TestClient, bob: TestClient, cup: Str) -> List<Text> {
  [found(ann, cup, "Elm", sample), found(bob, cup, "Elm", "[]")]
}

pub fn rewrite(player: TestClient, town: Str, rules: Str) -> Reply {
  player.put("{town}/rules", "\{\"rules\":{rules}}")
}

pub fn visit(player: TestClient, town: Str) -> Reply { player.post("{town}/visitors", liar) }

// Starts a tournament, and waits a minute, so that each whole hour from now is just after a night.
pub fn begin(player: TestClient, cup: Str) {
  expect player.post("{cup}/start", "").status() == 200
  wait(1m)
}

// ---- Reading its results ----

// The types for replies, here and in each scene, are written apart from those that the program
// builds them from.
pub data Victim is Json { name: Text, times: Int }
pub data Followers is Json { strategy: Text, residents: Int, earned: Int }

pub data Figures is Json {
  night: Int,
  score: Int,
  cooperation_rate: F64,
  wrongly_shunned: List<Victim>,
  strategies: List<Followers>,
}

pub data Totals is Json { score: Int, cooperation_rate: F64, wrongful_shunnings: Int }

// Where a town is in its tournament's page, such as "towns.2".
pub fn place_on(page: Reply, town: Str) -> Text {
  places = List.filled_by(page.int_at("towns.size"), i => "towns.{i}")
  places.first_where(place => page.text_at("{place}.id") == id_of(town))
    else panic("the town isn't there")
}

pub fn totals_of(reader: TestClient, town: Str) -> Totals {
  page = reader.get("/tournaments/{reader.get(town).text_at("tournament")}")
  json.decode<Totals>(page.json_at(place_on(page, town)))
}

pub fn nights_of(reader: TestClient, town: Str) -> List<Figures> {
  json.decode_strict<List<Figures>>(reader.get("{town}/nights").json_at("nights"))
}

pub fn events_of(reader: TestClient, town: Str, night: Int) -> List<Story> {
  json.decode<List<Story>>(reader.get("{town}/nights/{night}").json_at("events"))
}

pub fn is_meeting(story: Story) -> Bool { story.kind is "helped" | "refused" | "unwitnessed" }

pub fn is_among_residents(story: Story) -> Bool {
  is_meeting(story) and not story.text.contains("Visitor")
}

// ---- Holding a trial ----

pub data TriedRun is Json {
  score: Int,
  cooperation_rate: F64,
  wrongful_shunnings: Int,
  rank: Int,
  nights: List<Figures>,
}

pub data Tried is Json {
  name: Text,
  rules: json.RawJson?,
  runs: List<TriedRun>,
  mean_score: F64,
  lowest_score: Int,
  highest_score: Int,
  wins: Int,
}

pub data TrialPage is Json { nights: Int, policies: List<Tried>, actual: Totals? }

pub fn TriedRun.totals(self) -> Totals {
  Totals {
    score: @score,
    cooperation_rate: @cooperation_rate,
    wrongful_shunnings: @wrongful_shunnings,
  }
}

pub fn Tried.scores(self) -> List<Int> { @runs.map(run => run.score) }
pub fn Tried.ranks(self) -> List<Int> { @runs.map(run => run.rank) }

// The field that gives a policy its rules, which are either written out or a town's path.
pub fn rules_field(source: Str) -> Text {
  id = source.strip_prefix("/towns/") else return "\"rules\":{source}"
  "\"rules_of\":\"{id}\""
}

pub fn first_seeds(count: Size) -> Text {
  "\"seeds\":{json.encode(List.filled_by(count, i => i + 1))}"
}

pub const five_nights = `"nights":5,"seeds":[7]`

// The fields that ask for a trial on a town's past.
pub fn past_of(town: Str, from_night: Int? = none) -> Text {
  field = "\"town\":\"{id_of(town)}\""
  if from_night is some(night) { "{field},\"from_night\":{night}" } else { field }
}

// Each policy is given as for `rules_field`, and named for its place. `rest` has the other fields.
pub fn ask_trial(player: TestClient, policies: [Str], rest: Str) -> Reply {
  listed =
    List.filled_by(policies.size, i => "\{\"name\":\"Policy {i}\",{rules_field(policies[i])}}")
  fields = ["\"policies\":[{listed.join(",")}]", "{rest}"].filter(field => not field.is_empty())
  player.post("/trials", "\{{fields.join(",")}}")
}

pub fn trial(player: TestClient, policies: [Str], rest: Str) -> TrialPage {
  reply = ask_trial(player, policies, rest)
  expect reply.status() == 200
  json.decode_strict<TrialPage>(reply.body)
}

// ---- Real towns to compare a trial with ----

pub type UpToThree = Int where 0 <= it <= 3

// What's done to a town before one of its nights.
pub data Eve { rules: [Rule; 3], rewrites: Bool, scripts: [Script; 3], visitors: UpToThree }

// Plays a tournament of three nights. Ann's town has the first eve's rules and then its rewrites,
// and Bob's follows it until `from_night`, when it takes the tried rules for good. Both get the
// same visitors. Returns their paths.
pub fn play_twins(ann: TestClient, eves: [Eve], tried: Str, from_night: Int) -> (Text, Text) {
  (bob, rivals) = (sign_up("bob"), List.filled_by(3, i => sign_up("rival{i}")))
  cup = host(ann, 3, night_seconds: 10)
  (elm, twin) = (found(ann, cup, "Elm", "[]"), found(bob, cup, "Twin", "[]"))
  for rival in rivals { _ = found(rival, cup, "Town", "[]") }
  expect ann.post("{cup}/start", "").status() == 200
  wait(1s)
  for at, eve in eves {
    if at == 0 or eve.rewrites {
      rules = json.encode(eve.rules)
      expect rewrite(ann, elm, rules).int_at("from_night") == at + 1
      if at + 1 < from_night { expect rewrite(bob, twin, rules).status() == 200 }
    }

    if at + 1 == from_night { expect rewrite(bob, twin, tried).status() == 200 }
    for bed, script in eve.scripts[..eve.visitors] {
      for town in [elm, twin] {
        expect rivals[bed].post("{town}/visitors", json.encode(script)).int_at("night") == at + 1
      }
    }

    wait(10s)
  }

  (elm, twin)
}
