// The stored data, and the rules that every change to it follows.
import server/saved_state { Tx }
import server/store
import ./ledger { Record }
import ./names { is_printable, Name }
import ./night { Guests, Population }
import ./policy { Policy, Rules }
import ./script { Script }
import ./seats { beds }
import ./seeds { NumberSeed, Seed }
import ./summary { Summary, Tally }

pub const max_nights = 100
pub const max_towns = 12
pub const max_visitors_sent = 3  // by one player, for one night of a tournament

pub type NightCount = Int where 1 <= it <= max_nights
pub type NightSeconds = Int where 1 <= it <= 7 * 86_400

// What a host settles when they create a tournament.
pub data Terms {
  host: Text,
  name: Name,
  nights: NightCount,
  night_seconds: NightSeconds,
  seed: Seed,
  is_seed_chosen: Bool,
}

pub Terms is store.Row {
  version = 2
  fn upgrade(take old: TermsV1) -> Terms {
    Terms {
      host: old.host,
      name: old.name,
      nights: old.nights,
      night_seconds: old.night_seconds,
      seed: :number(old.seed),
      is_seed_chosen: old.is_seed_chosen,
    }
  }
}

// Terms as they were saved while every seed was a number.
data TermsV1 {
  host: Text,
  name: Name,
  nights: NightCount,
  night_seconds: NightSeconds,
  seed: NumberSeed,
  is_seed_chosen: Bool,
}

pub TermsV1 is store.Row

// A running tournament has the time at which its next night falls.
pub type Phase = open | running(Moment) | finished

pub data Tournament { terms: Terms, phase: Phase = :open, nights_played: Size = 0 }

// Returns the phase that follows the start, or a night, that was due at one time and came at
// another. One that's over half a night late moves the timetable, so that players can answer it.
pub fn Tournament.phase_after(self, due: Moment, now: Moment) -> Phase {
  if @nights_played == @terms.nights { return :finished }
  interval = Duration.from_seconds(@terms.night_seconds)
  :running(if now - due > interval / 2 { now + interval } else { due + interval })
}

pub fn Tournament.next_night(self) -> Int { @nights_played + 1 }

pub data TournamentIndexes {
  host: store.Index<Text>,
  running_host: store.Index<Text>,
  dusk: store.Due,
}

pub TournamentIndexes is store.Indexes<Text, Tournament> {
  fn add_keys(edit self, _id: Text, tournament: Tournament) {
    @host.add(tournament.terms.host)
    if tournament.phase is :running(dusk) {
      @running_host.add(tournament.terms.host)
      @dusk.add(dusk)
    }
  }
}

pub data Town { tournament: Text, governor: Text, name: Name, tally: Tally = Tally {} }

pub data TownIndexes {
  tournament: store.Index<Text>,
  governor: store.Index<Text>,
  entry: store.Index<(Text, Text)>,
}

pub TownIndexes is store.Indexes<Text, Town> {
  fn add_keys(edit self, _id: Text, town: Town) {
    @tournament.add(town.tournament)
    @governor.add(town.governor)
    @entry.add_unique((town.tournament, town.governor))
  }
}

pub data Lawbook { rules: Rules }
pub data Chronicle { records: List<Record> }

// `sender` is the id of the rival's own town.
pub data Visit { sender: Text, script: Script }

pub data VisitIndexes { sender: store.Index<(Text, Int)>, route: store.Index<(Text, Text, Int)> }

pub VisitIndexes is store.Indexes<(Text, Int, Int), Visit> {
  fn add_keys(edit self, key: (Text, Int, Int), visit: Visit) {
    (town_id, night, _) = key
    @sender.add((visit.sender, night))
    @route.add_unique((visit.sender, town_id, night))
  }
}

pub type State {
  pub tournaments: store.Table<Text, Tournament, store.InMemory, TournamentIndexes> = store.Table(),
  pub towns: store.Table<Text, Town, store.InMemory, TownIndexes> = store.Table(),

  // By town, and the night from which the rules apply.
  pub lawbooks: store.Table<(Text, Int), Lawbook, store.OnDisk> = store.Table(),

  // By town, night and bed. Beds are filled from the first.
  pub visits: store.Table<(Text, Int, Int), Visit, store.OnDisk, VisitIndexes> = store.Table(),

  // By town, as its last night left it.
  pub populations: store.Table<Text, Population, store.OnDisk> = store.Table(),

  // By town and night.
  pub summaries: store.Table<(Text, Int), Summary, store.OnDisk> = store.Table(),
  pub chronicles: store.Table<(Text, Int), Chronicle, store.OnDisk> = store.Table(),
}

pub State is store.Tables

pub const database = saved_state.Database<State>.new()

pub fn State.tournament_of(self, town: Town) -> Tournament {
  @tournaments.get(town.tournament) else panic("tournaments are never removed")
}

pub fn State.towns_in(self, tournament_id: Str) -> List<(Text, Town)> {
  @towns.all_with_key(it => it.tournament, tournament_id).map(row => (row.key(), row.value()))
}

// The town that a player governs in a tournament, with its id.
pub fn State.town_of(self, tournament_id: Str, player: Str) -> (Text, Town)? {
  @towns.find(it => it.entry, (tournament_id, player))
}

// The last night whose rules a player may see. Rivals see a policy only once it has been in force.
pub fn State.last_night_shown(self, town: Town, viewer: Str) -> Int {
  tournament = @tournament_of(town)
  if viewer == town.governor { tournament.next_night() } else { tournament.nights_played }
}

// A town's policies that start on or before a night, oldest first.
pub fn State.policies_through(self, town_id: Str, night: Int) -> List<Policy> {
  claim every policy in result {
    policy.from_night <= night
      and @lawbooks.row((town_id, policy.from_night))?.rules == some(policy.rules)
  }

  claim every from: Int {
    if from <= night and @lawbooks.row((town_id, from)) is not none {
      any policy in result { policy.from_night == from }
    }
  }

  @lawbooks.all()
    .under(town_id)
    .through((town_id, night))
    .to_list()
    .map(((key, lawbook)) => Policy { from_night: key.1, rules: lawbook.rules })
}

// The policy that a town has on one night.
pub fn State.policy_on(self, town_id: Str, night: Int) -> Policy {
  @policies_through(town_id, night).max_by(one => one.from_night)
    else panic("a town is founded with rules")
}

// A town's visitors on one night, in the order of their beds.
pub fn State.visits_to(self, town_id: Str, night: Int) -> List<Visit> {
  claim every visit in result {
    any bed: Int { @visits.row((town_id, night, bed)) == some(visit) }
  }

  rows = @visits.all().under((town_id, night)).to_list()
  prove every (key, visit) in rows { @visits.row(key) == some(visit) }
  prove every (key, _) in rows { key.0 == town_id and key.1 == night }
  prove every (key, visit) in rows { @visits.row((town_id, night, key.2)) == some(visit) }
  rows.map(((_, visit)) => visit)
}

// Whether each of these visitors was sent to this town for this night.
pub spec fn State.are_booked(self, town_id: Str, number: Int, guests: Guests) -> Bool {
  every guest in guests {
    guest is none or any bed: Int { @visits.row((town_id, number, bed))?.script == guest }
  }
}

pub fn State.guests_on(self, town_id: Str, number: Int) -> Guests {
  claim @are_booked(town_id, number, result)

  night.in_beds(@visits_to(town_id, number).map(visit => visit.script))
}

// Whether a change played this night in this town.
fn is_night_played(before: State, after: State, town_id: Str, night: Int) -> Bool {
  town = after.towns.get(town_id) else return false
  before.tournaments.get(town.tournament)?.next_night() == some(night)
    and after.tournaments.get(town.tournament)?.nights_played == Size.of(night)
}

// Whether a change added to a town's tally just what the night that it played there came to, if
// any.
fn is_tally_right(before: State, after: State, town_id: Str) -> Bool {
  town = after.towns.get(town_id) else return true
  earlier = before.towns.get(town_id)?.tally else Tally {}
  night = before.tournaments.get(town.tournament)?.next_night() else 1
  town.tally == earlier.plus(after.summaries.get((town_id, night))?.tally else Tally {})
}

pub State is saved_state.Stored {
  keeps_members = true

  fn rules(before: State, after: State, edit tx: Tx) {
    // A new table won't compile until it's listed here.
    State { tournaments, towns, lawbooks, visits, populations, summaries, chronicles } = after

    terms_are_fixed = tournaments.all_changes(before.tournaments, (_, was, now) => match was {
      some(earlier) => now?.terms == some(earlier.terms)
      none => now?.terms.host == some(tx.user_id)
    })

    kept_terms_are_fixed =
      tx.keeps_rule("a tournament keeps the terms that its host gave it", terms_are_fixed)
    proved require kept_terms_are_fixed

    // Any number can be found by trying them all against a played night. Tournaments that were
    // stored with a drawn number keep it.
    drawn_seeds_are_long = tournaments.all_changes(before.tournaments, (_, was, now) => {
      (none, some(created)) = (was, now) else return true
      created.terms.is_seed_chosen or created.terms.seed is :hex(_)
    })

    kept_drawn_seeds_are_long =
      tx.keeps_rule("a new tournament's secret seed has 128 bits", drawn_seeds_are_long)
    proved require kept_drawn_seeds_are_long

    // A drawn seed is shown once the phase is :finished, and towns can enter while it's :open.
    phases_in_order = tournaments.all_changes(before.tournaments, (_, was, now) => {
      later = now else return true
      is_step = match (was?.phase, later.phase) {
        (none, :open) => later.nights_played == 0
        (some(:open), :running(_)) => later.terms.host == tx.user_id
        (some(:open), :open) | (some(:running(_)), :running(_) | :finished) => true
        (some(:finished), :finished) => true
        else => false
      }

      is_step and (later.phase is :finished) == (later.nights_played == later.terms.nights)
    })

    tx.guard_rule(
      "a tournament is started once, by its host, and ends with its last night",
      phases_in_order,
    )

    tx.guard_rule(
      "a player hosts at most 200 tournaments",
      tournaments.count_by(it => it.host, tx.user_id) <= 200,
      message: "You have hosted too many tournaments.",
    )

    tx.guard_rule(
      "a player runs at most 5 tournaments at once",
      tournaments.count_by(it => it.running_host, tx.user_id) <= 5,
      message: "You have too many tournaments running.",
    )

    towns_are_kept = towns.all_changes(before.towns, (_, was, now) => match (was, now) {
      (none, some(town)) => {
        town.governor == tx.user_id and tournaments.get(town.tournament)?.phase is some(:open)
      }
      (some(earlier), some(town)) => {
        town.governor == earlier.governor and town.tournament == earlier.tournament
      }
      (_, none) => false
    })

    kept_towns_are_kept =
      tx.keeps_rule("a town stays with its founder, in its tournament", towns_are_kept)
    proved require kept_towns_are_kept

    // Rivals print these on their terminals. A name that's already stored may stay as it is.
    names_are_printable = tournaments.all_changes(before.tournaments, (_, was, now) => {
      later = now else return true
      was?.terms.name == some(later.terms.name) or is_printable(later.terms.name)
    })
      and towns.all_changes(before.towns, (_, was, now) => {
        later = now else return true
        was?.name == some(later.name) or is_printable(later.name)
      })

    kept_names_are_printable =
      tx.keeps_rule("a new name can't disturb the line that it's on", names_are_printable)
    proved require kept_names_are_printable

    tx.guard_rule(
      "a tournament has at most 12 towns",
      towns.all_new_values(
        before.towns,
        town => town.tournament,
        id => { towns.count_by(it => it.tournament, id) <= max_towns },
      ),
      message: "This tournament is full.",
    )

    only_own_future = lawbooks.all_changes(before.lawbooks, ((town_id, night), _, _) => {
      towns.get(town_id) is some(town)
        and town.governor == tx.user_id
        and tournaments.get(town.tournament) is some(tournament)
        and night > tournament.nights_played
    })

    kept_only_own_future = tx.keeps_rule(
      "only a governor writes a town's rules, and only for nights to come",
      only_own_future,
    )
    proved require kept_only_own_future

    only_rivals = visits.all_changes(before.visits, ((town_id, night, bed), was, now) => {
      (none, some(visit)) = (was, now) else return false
      (some(town), some(home)) = (towns.get(town_id), towns.get(visit.sender)) else return false
      home.governor == tx.user_id
        and visit.sender != town_id
        and home.tournament == town.tournament
        and tournaments.get(town.tournament)?.next_night() == some(night)
        and 0 <= bed < beds
        and visits.count_by(it => it.sender, (visit.sender, night)) <= max_visitors_sent
    })

    tx.guard_rule("only rivals send visitors, a few each, for the next night", only_rivals)

    in_step = tournaments.all_changes(before.tournaments, (id, was, now) => {
      (some(earlier), some(later)) = (was, now) else return true
      night = earlier.next_night()
      later.nights_played == earlier.nights_played
        or (later.nights_played == night and after.towns_in(id).all(((town_id, _)) => {
          chronicles.has((town_id, night)) and summaries.has((town_id, night))
        }))
    })

    tx.guard_rule("nights are played in order, and in every town at once", in_step)

    // Together, these two keep any two nights at least half of `night_seconds` apart.
    time_to_answer = tournaments.all_changes(before.tournaments, (_, was, now) => {
      (some(earlier), some(later)) = (was, now) else return true
      :running(dusk) = later.phase else return true
      (later.phase == earlier.phase and later.nights_played == earlier.nights_played)
        or dusk - tx.now >= Duration.from_ms(later.terms.night_seconds * 500)
    })

    kept_time_to_answer =
      tx.keeps_rule("the next night is set at least half a night ahead", time_to_answer)
    proved require kept_time_to_answer

    never_early = tournaments.all_changes(before.tournaments, (_, was, now) => {
      (some(earlier), some(later)) = (was, now) else return true
      :running(dusk) = earlier.phase else return true
      later.nights_played == earlier.nights_played or tx.now >= dusk
    })

    tx.guard_rule("no night is played before its time", never_early)

    past_is_fixed = chronicles.all_changes(
      before.chronicles,
      ((id, night), _, _) => is_night_played(before, after, id, night),
    )
      and summaries.all_changes(
        before.summaries,
        ((id, night), _, _) => is_night_played(before, after, id, night),
      )
      and populations.all_changes(before.populations, (id, _, _) => {
        towns.get(id) is some(town)
          and tournaments.get(town.tournament) is some(tournament)
          and is_night_played(before, after, id, tournament.nights_played)
      })

    kept_past_is_fixed = tx.keeps_rule(
      "a town's people and history change only by playing the next night",
      past_is_fixed,
    )
    proved require kept_past_is_fixed

    // The rules above tell the past from the future by `nights_played`, so it mustn't go back.
    played_stays_played = tournaments.all_changes(before.tournaments, (_, was, now) => {
      (now?.nights_played else 0) >= (was?.nights_played else 0)
    })
      and visits.all_changes(before.visits, ((town_id, night, _), _, _) => {
        towns.get(town_id) is some(town)
          and tournaments.get(town.tournament) is some(tournament)
          and night > tournament.nights_played
      })

    kept_played_stays_played = tx.keeps_rule(
      "a night that's been played stays played, with its visitors",
      played_stays_played,
    )
    proved require kept_played_stays_played

    scores_add_up = towns.all_changes(before.towns, (id, _, _) => is_tally_right(before, after, id))
      and summaries.all_changes(
        before.summaries,
        ((id, _), _, _) => is_tally_right(before, after, id),
      )

    tx.guard_rule("a town's score is the sum of its nights", scores_add_up)
  }
}
