// The route by which a player sends a visitor to a rival's town.
import error
import json { Json }
import server/http { Created, Reply, Request, Response, SignedIn }
import server/verbs { Verbs }
import ./script { NewScript }
import ./seats { beds }
import ./state { database, max_visitors_sent, Visit }

pub fn add_routes(edit router: http.Router<Text>) { router.write("POST /towns/:id/visitors", send) }

data Booking is Json { night: Int, visitors_left: Int }

fn send(caller: SignedIn<Text>, request: Request, id: Str, new: NewScript) -> Response {
  database.write(request, caller, (state, tx) => {
    town = error.found(state.towns.get(id))
    (sender, _) =
      state.town_of(town.tournament, tx.user_id) else fail error.forbidden(code: "not_a_rival")
    if sender == id { fail error.forbidden(code: "not_a_rival") }

    tournament = state.tournament_of(town)
    if tournament.phase is :finished { fail error.conflict(code: "finished") }

    night = tournament.next_night()
    booked = state.visits_to(id, night)
    sent = state.visits.count_by(it => it.sender, (sender, night))
    if booked.any(other => other.sender == sender) { fail error.conflict(code: "already_visiting") }
    if sent >= max_visitors_sent { fail error.conflict(code: "no_visitors_left") }
    if booked.size >= beds { fail error.conflict(code: "inn_full") }

    visit = Visit { sender, script: script.with_defaults(new) }
    state.visits.insert((id, night, booked.size), visit)
    Created(Booking { night, visitors_left: max_visitors_sent - sent - 1 }).respond()
  })
}
