// The routes that create, start and show tournaments, and list a player's places in them.
import error
import json { Json }
import server/http { Created, Reply, Request, Response, SignedIn }
import server/verbs { Verbs }
import ./names { NewName }
import ./seeds { Seed }
import ./state {
  database, default_nights, NightCount, NightSeconds, State, Terms, Tournament, Town,
}

pub fn add_routes(edit router: http.Router<Text>) {
  router.write("POST /tournaments", create)
  router.read("GET /tournaments", list)
  router.read("GET /tournaments/:id", show)
  router.write("POST /tournaments/:id/start", start)
  router.read("GET /towns", list_own_towns)
}

data Placing is Json {
  id: Text,
  name: Text,
  yours: Bool,
  rank: Int,
  score: Int,
  cooperation_rate: F64?,
  wrongful_shunnings: Int,
}

// Best first.
fn scoreboard(towns: [(Text, Town)], viewer: Str) -> List<Placing> {
  // No town is left out, and each is marked as the viewer's just if they govern it.
  claim every (id, town) in towns {
    any placing in result {
      placing.id == id and placing.yours == (town.governor == viewer)
    }
  }

  claim every placing in result {
    any (id, town) in towns {
      placing.id == id and placing.yours == (town.governor == viewer)
    }
  }

  tallies = towns.map(((_, town)) => town.tally)
  towns.sorted_by(((_, town)) => -town.tally.score()).map(((town_id, town)) => Placing {
    id: town_id,
    name: town.name,
    yours: town.governor == viewer,
    rank: town.tally.rank_among(tallies),
    score: town.tally.score(),
    cooperation_rate: town.tally.cooperation_rate(),
    wrongful_shunnings: town.tally.wrongful_shunnings,
  })
}

data TournamentView is Json {
  id: Text,
  name: Text,
  phase: Text,
  nights: Int,
  nights_played: Int,
  night_seconds: Int,
  next_night_at: Moment?,
  seed: Seed?,
  towns: List<Placing>,
}

// It isn't given the State, which has a copy of the seed that the proof below doesn't vary.
fn view(id: Str, tournament: Tournament, towns: [(Text, Town)], viewer: Str) -> TournamentView {
  terms = tournament.terms
  TournamentView {
    id,
    name: terms.name,
    phase: match tournament.phase {
      :open => "open"
      :running(_) => "running"
      :finished => "finished"
    },
    nights: terms.nights,
    nights_played: tournament.nights_played,
    night_seconds: terms.night_seconds,
    next_night_at: if tournament.phase is :running(dusk) { dusk } else { none },
    // Whoever knows the seed can foresee every meeting, so either all know it or nobody does.
    seed: if terms.is_seed_chosen or tournament.phase is :finished { terms.seed } else { none },
    towns: scoreboard(towns, viewer),
  }
}

// Until the end, a drawn seed makes no difference to a tournament's page, or its entry in the list.
pub proof fn drawn_seed_is_hidden(
  id: Str,
  tournament: Tournament,
  towns: [(Text, Town)],
  viewer: Str,
  seed: Seed,
) {
  require not tournament.terms.is_seed_chosen and tournament.phase is not :finished

  spec redrawn = Tournament { ..tournament, terms: Terms { ..tournament.terms, seed } }
  claim identical(view(id, tournament, towns, viewer), view(id, redrawn, towns, viewer))
}

fn show(caller: SignedIn<Text>, request: Request, id: Str) -> TournamentView {
  database.read(
    request,
    state => view(id, error.found(state.tournaments.get(id)), state.towns_in(id), caller.id),
  )
}

type PageSize = Int where 1 <= it <= 100
data Wanted is http.Query { from: Text = "", limit: PageSize = 20 }
data TournamentPage is Json { tournaments: List<TournamentView>, next: Text? }

fn list(caller: SignedIn<Text>, request: Request, wanted: Wanted) -> TournamentPage {
  database.read(request, state => {
    page = state.tournaments.all()
      .reversed()
      .page(
        wanted.from,
        wanted.limit,
        (id, tournament) => view(id, tournament, state.towns_in(id), caller.id),
      )

    TournamentPage { tournaments: page.items, next: page.next }
  })
}

data OwnTown is Json {
  id: Text,
  name: Text,
  tournament: Text,
  tournament_name: Text,
  phase: Text,
  nights_played: Int,
  rank: Int,
  score: Int,
}

// It's taken from the tournament's page, so that the two agree.
fn own_town(state: State, id: Str, town: Town) -> OwnTown {
  entered = state.towns_in(town.tournament)
  cup = view(town.tournament, state.tournament_of(town), entered, town.governor)
  placing = cup.towns.first_where(one => one.id == id) else panic("a town is on its scoreboard")
  OwnTown {
    id,
    name: placing.name,
    tournament: cup.id,
    tournament_name: cup.name,
    phase: cup.phase,
    nights_played: cup.nights_played,
    rank: placing.rank,
    score: placing.score,
  }
}

data OwnTownPage is Json { towns: List<OwnTown>, next: Text? }

// Ids are in the order of founding, so the latest comes first.
fn list_own_towns(caller: SignedIn<Text>, request: Request, wanted: Wanted) -> OwnTownPage {
  database.read(request, state => {
    page = state.towns
      .all_with_key(it => it.governor, caller.id)
      .reversed()
      .page(wanted.from, wanted.limit, (id, town) => own_town(state, id, town))

    OwnTownPage { towns: page.items, next: page.next }
  })
}

data NewTournament is Json {
  name: NewName,
  nights: NightCount?,
  night_seconds: NightSeconds?,
  seed: Seed?,
}

fn create(caller: SignedIn<Text>, request: Request, new: NewTournament) -> Response {
  seed = new.seed else seeds.draw_secret()
  database.write(request, caller, (state, tx) => {
    terms = Terms {
      host: tx.user_id,
      name: new.name,
      nights: new.nights else default_nights,
      night_seconds: new.night_seconds else 86_400,
      seed,
      is_seed_chosen: new.seed is not none,
    }

    id = tx.new_id()
    tournament = Tournament { terms }
    state.tournaments.insert(id, tournament)
    Created(view(id, tournament, state.towns_in(id), tx.user_id)).respond()
  })
}

fn start(caller: SignedIn<Text>, request: Request, id: Str) -> Response {
  database.write(request, caller, (state, tx) => {
    var tournament = error.found(state.tournaments.get(id))
    if tournament.terms.host != tx.user_id { fail error.forbidden(code: "not_host") }
    if tournament.phase is not :open { fail error.conflict(code: "already_started") }
    if state.towns_in(id).is_empty() { fail error.conflict(code: "no_towns") }

    tournament.phase = tournament.phase_after(due: tx.now, now: tx.now)
    state.tournaments.put(id, tournament)
    http.json_of(200, view(id, tournament, state.towns_in(id), tx.user_id))
  })
}
