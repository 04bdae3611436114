// The routes that show what has happened in a town. Anyone who's signed in may read them.
import error
import json { Json }
import server/http { Request, SignedIn }
import server/verbs { Verbs }
import ./ledger { Record }
import ./overviews { overview, Overview }
import ./script { Script }
import ./seats { name_of, resident_named, residents, Seat }
import ./state { database, State }
import ./stories { Story }
import ./summary { Fortune }

pub fn add_routes(edit router: http.Router<Text>) {
  router.read("GET /towns/:id/nights", list_nights)
  router.read("GET /towns/:id/nights/:night", show_night)
  router.read("GET /towns/:id/residents/:name", show_resident)
}

data Nights is Json { nights: List<Overview> }

fn list_nights(_: SignedIn<Text>, request: Request, id: Str) -> Nights {
  database.read(request, state => {
    _ = error.found(state.towns.get(id))
    Nights {
      nights: state.summaries.all().under(id).map(row => overview(row.key().1, row.value())),
    }
  })
}

data ResidentView is Json {
  name: Text,
  strategy: Text,
  new_strategy: Text?,
  earned: Int,
  standing: Int,
  times_wrongly_shunned: Int,
}

fn resident_view(seat: Seat, fortune: Fortune) -> ResidentView {
  at_dawn = fortune.strategy_at_dawn
  ResidentView {
    name: name_of(seat),
    strategy: fortune.strategy.name,
    new_strategy: if at_dawn != fortune.strategy { at_dawn.name } else { none },
    earned: fortune.earned,
    standing: fortune.standing,
    times_wrongly_shunned: fortune.times_wrongly_shunned,
  }
}

fn stories_of(state: State, id: Str, night: Int, is_wanted: fn(Record) -> Bool) -> List<Story> {
  chronicle = state.chronicles.get((id, night)) else panic("a played night has its chronicle")
  policies = state.policies_through(id, night)
  var told = List<Story>()
  for position, record in chronicle.records {
    if is_wanted(record) { told.push(stories.tell(record, night, position, policies)) }
  }

  told
}

data VisitorView is Json { name: Text, sent_by: Text, script: Script }

data NightView is Json {
  overview: Overview,
  residents: List<ResidentView>,
  visitors: List<VisitorView>,
  events: List<Story>,
}

// A night that hasn't been played gets 404, which keeps its visitors a surprise.
fn show_night(_: SignedIn<Text>, request: Request, id: Str, night: Int) -> NightView {
  database.read(request, state => {
    summary = error.found(state.summaries.get((id, night)))
    visits = state.visits_to(id, night)
    NightView {
      overview: overview(night, summary),
      residents: List.filled_by(residents, seat => resident_view(seat, summary.fortunes[seat])),
      visitors: List.filled_by(visits.size, bed => VisitorView {
        name: name_of(residents + bed),
        sent_by: visits[bed].sender,
        script: visits[bed].script,
      }),
      events: stories_of(state, id, night, _ => true),
    }
  })
}

type PageSize = Int where 1 <= it <= 20
data Wanted is http.Query { from: Text = "", limit: PageSize = 3 }

data Chapter is Json { night: Int, resident: ResidentView, events: List<Story> }
data Biography is Json { nights: List<Chapter>, next: Text? }

// The latest night comes first. It has their own events, and the times that they asked for help.
fn show_resident(
  _: SignedIn<Text>,
  request: Request,
  id: Str,
  name: Str,
  wanted: Wanted,
) -> Biography {
  seat = error.found(resident_named(name))
  database.read(request, state => {
    _ = error.found(state.towns.get(id))
    page = state.summaries.all()
      .under(id)
      .reversed()
      .page(wanted.from, wanted.limit, ((_, night), summary) => (night, summary.fortunes[seat]))

    nights = page.items.map(((night, fortune)) => Chapter {
      night,
      resident: resident_view(seat, fortune),
      events: stories_of(state, id, night, record => {
        record.who == seat or (record.event is :was_asked(meeting) and meeting.asker == seat)
      }),
    })

    Biography { nights, next: page.next }
  })
}
