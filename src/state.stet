// The stored data. The rules that every change to it follows are in state_rules.stet.
part state_rules

import server/saved_state { Tx }
import server/store
import ./ledger { Record }
import ./names { is_printable, Name }
import ./night { Guests, Population }
import ./policy { Policy, Rules }
import ./script { Script }
import ./seats { beds }
import ./seeds { NumberSeed, Seed }
import ./summary { Summary, Tally }

pub const default_nights = 30  // for a tournament or a trial
pub const max_nights = 100
pub const max_towns = 12
const max_hosted = 200           // by one player, in all
const max_running = 5            // of one host's tournaments, at once
pub const max_visitors_sent = 3  // by one player, for one night of a tournament

pub type NightCount = Int where 1 <= it <= max_nights
pub type NightSeconds = Int where 1 <= it <= 7 * 86_400

// What a host settles when they create a tournament.
pub data Terms {
  host: Text,
  name: Name,
  nights: NightCount,
  night_seconds: NightSeconds,
  seed: Seed,
  is_seed_chosen: Bool,
}

pub Terms is store.Row {
  version = 2
  fn upgrade(take old: TermsV1) -> Terms {
    Terms {
      host: old.host,
      name: old.name,
      nights: old.nights,
      night_seconds: old.night_seconds,
      seed: :number(old.seed),
      is_seed_chosen: old.is_seed_chosen,
    }
  }
}

// Terms as they were saved while every seed was a number.
data TermsV1 {
  host: Text,
  name: Name,
  nights: NightCount,
  night_seconds: NightSeconds,
  seed: NumberSeed,
  is_seed_chosen: Bool,
}

pub TermsV1 is store.Row

// A running tournament has the time at which its next night falls.
pub type Phase = open | running(Moment) | finished

pub data Tournament { terms: Terms, phase: Phase = :open, nights_played: Size = 0 }

// Returns the phase that follows the start, or a night, that was due at one time and came at
// another. One that's over half a night late moves the timetable, so that players can answer it.
// `Change.leaves_time_to_answer` checks this, and has its own half a night on purpose.
pub fn Tournament.phase_after(self, due: Moment, now: Moment) -> Phase {
  if @nights_played == @terms.nights { return :finished }
  interval = Duration.from_seconds(@terms.night_seconds)
  :running(if now - due > interval / 2 { now + interval } else { due + interval })
}

pub fn Tournament.next_night(self) -> Int { @nights_played + 1 }

pub data TournamentIndexes {
  host: store.Index<Text>,
  running_host: store.Index<Text>,
  dusk: store.Due,
}

pub TournamentIndexes is store.Indexes<Text, Tournament> {
  fn add_keys(edit self, _id: Text, tournament: Tournament) {
    @host.add(tournament.terms.host)
    if tournament.phase is :running(dusk) {
      @running_host.add(tournament.terms.host)
      @dusk.add(dusk)
    }
  }
}

pub data Town { tournament: Text, governor: Text, name: Name, tally: Tally = Tally {} }

pub data TownIndexes {
  tournament: store.Index<Text>,
  governor: store.Index<Text>,
  entry: store.Index<(Text, Text)>,
}

pub TownIndexes is store.Indexes<Text, Town> {
  fn add_keys(edit self, _id: Text, town: Town) {
    @tournament.add(town.tournament)
    @governor.add(town.governor)
    @entry.add_unique((town.tournament, town.governor))
  }
}

pub data Lawbook { rules: Rules }
pub data Chronicle { records: List<Record> }

// `sender` is the id of the rival's own town.
pub data Visit { sender: Text, script: Script }

pub data VisitIndexes { sender: store.Index<(Text, Int)>, route: store.Index<(Text, Text, Int)> }

pub VisitIndexes is store.Indexes<(Text, Int, Int), Visit> {
  fn add_keys(edit self, key: (Text, Int, Int), visit: Visit) {
    (town_id, night, _) = key
    @sender.add((visit.sender, night))
    @route.add_unique((visit.sender, town_id, night))
  }
}

pub type State {
  pub tournaments: store.Table<Text, Tournament, store.InMemory, TournamentIndexes> = store.Table(),
  pub towns: store.Table<Text, Town, store.InMemory, TownIndexes> = store.Table(),

  // By town, and the night from which the rules apply.
  pub lawbooks: store.Table<(Text, Int), Lawbook, store.OnDisk> = store.Table(),

  // By town, night and bed. Beds are filled from the first.
  pub visits: store.Table<(Text, Int, Int), Visit, store.OnDisk, VisitIndexes> = store.Table(),

  // By town, as its last night left it.
  pub populations: store.Table<Text, Population, store.OnDisk> = store.Table(),

  // By town and night.
  pub summaries: store.Table<(Text, Int), Summary, store.OnDisk> = store.Table(),
  pub chronicles: store.Table<(Text, Int), Chronicle, store.OnDisk> = store.Table(),
}

pub State is store.Tables

pub const database = saved_state.Database<State>.new()

pub fn State.tournament_of(self, town: Town) -> Tournament {
  @tournaments.get(town.tournament) else panic("tournaments are never removed")
}

pub fn State.towns_in(self, tournament_id: Str) -> List<(Text, Town)> {
  @towns.all_with_key(it => it.tournament, tournament_id).map(row => (row.key(), row.value()))
}

// The town that a player governs in a tournament, with its id.
pub fn State.town_of(self, tournament_id: Str, player: Str) -> (Text, Town)? {
  @towns.find(it => it.entry, (tournament_id, player))
}

// The last night whose rules a player may see. Rivals see a policy only once it has been in force.
pub fn State.last_night_shown(self, town: Town, viewer: Str) -> Int {
  tournament = @tournament_of(town)
  if viewer == town.governor { tournament.next_night() } else { tournament.nights_played }
}

// A town's policies that start on or before a night, oldest first.
pub fn State.policies_through(self, town_id: Str, night: Int) -> List<Policy> {
  claim every policy in result {
    policy.from_night <= night
      and @lawbooks.row((town_id, policy.from_night))?.rules == some(policy.rules)
  }

  claim every from: Int {
    if from <= night and @lawbooks.row((town_id, from)) is not none {
      any policy in result { policy.from_night == from }
    }
  }

  @lawbooks.all()
    .under(town_id)
    .through((town_id, night))
    .to_list()
    .map(((key, lawbook)) => Policy { from_night: key.1, rules: lawbook.rules })
}

// The policy that a town has on one night.
pub fn State.policy_on(self, town_id: Str, night: Int) -> Policy {
  @policies_through(town_id, night).max_by(one => one.from_night)
    else panic("a town is founded with rules")
}

// A town's visitors on one night, in the order of their beds.
pub fn State.visits_to(self, town_id: Str, night: Int) -> List<Visit> {
  claim every visit in result {
    any bed: Int { @visits.row((town_id, night, bed)) == some(visit) }
  }

  rows = @visits.all().under((town_id, night)).to_list()
  prove every (key, visit) in rows { @visits.row(key) == some(visit) }
  prove every (key, _) in rows { key.0 == town_id and key.1 == night }
  prove every (key, visit) in rows { @visits.row((town_id, night, key.2)) == some(visit) }
  rows.map(((_, visit)) => visit)
}

// Whether each of these visitors was sent to this town for this night.
pub spec fn State.are_booked(self, town_id: Str, number: Int, guests: Guests) -> Bool {
  every guest in guests {
    guest is none or any bed: Int { @visits.row((town_id, number, bed))?.script == guest }
  }
}

pub fn State.guests_on(self, town_id: Str, number: Int) -> Guests {
  claim @are_booked(town_id, number, result)

  night.in_beds(@visits_to(town_id, number).map(visit => visit.script))
}
