// The routes that create and show tournaments.
import json { Json }
import server/http { Created, Reply, Request, Response, SignedIn }
import server/verbs { Verbs }
import ./state { database, Name, NightCount, NightSeconds, Seed, seed_count, Terms, Tournament }

pub fn add_routes(edit router: http.Router<Text>) { router.write("POST /tournaments", create) }

data TournamentView is Json { id: Text, name: Text, nights: Int, night_seconds: Int, seed: Int? }

fn view(id: Str, tournament: Tournament) -> TournamentView {
  terms = tournament.terms
  TournamentView {
    id,
    name: terms.name,
    nights: terms.nights,
    night_seconds: terms.night_seconds,
    // Whoever knows the seed can foresee every meeting, so either all know it or nobody does.
    seed: if terms.is_seed_chosen { terms.seed } else { none },
  }
}

data NewTournament is Json {
  name: Name,
  nights: NightCount = 30,
  night_seconds: NightSeconds = 86_400,
  seed: Seed?,
}

fn create(caller: SignedIn<Text>, request: Request, new: NewTournament) -> Response {
  database.write(request, caller, (state, tx) => {
    terms = Terms {
      host: tx.user_id,
      name: new.name,
      nights: new.nights,
      night_seconds: new.night_seconds,
      seed: new.seed else Random.below(seed_count),
      is_seed_chosen: new.seed is not none,
    }

    id = tx.new_id()
    tournament = Tournament { terms }
    state.tournaments.insert(id, tournament)
    Created(view(id, tournament)).respond()
  })
}
