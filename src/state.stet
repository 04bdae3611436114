// The stored data, and the rules that every change to it follows.
import server/saved_state { Tx }
import server/store

pub const max_nights = 100

pub type Name = Text where 1 <= it.char_count() <= 60 and not it.is_blank()
pub type NightCount = Int where 1 <= it <= max_nights
pub type NightSeconds = Int where 1 <= it <= 7 * 86_400

// The bound keeps a seed exact in any client's JSON.
pub const seed_count = 1_000_000_000_000_000
pub type Seed = Int where 0 <= it < seed_count

// What a host settles when they create a tournament.
pub data Terms {
  host: Text,
  name: Name,
  nights: NightCount,
  night_seconds: NightSeconds,
  seed: Seed,
  is_seed_chosen: Bool,
}

pub data Tournament { terms: Terms }

pub data TournamentIndexes { host: store.Index<Text> }

pub TournamentIndexes is store.Indexes<Text, Tournament> {
  fn add_keys(edit self, _id: Text, tournament: Tournament) { @host.add(tournament.terms.host) }
}

pub type State {
  pub tournaments: store.Table<Text, Tournament, store.InMemory, TournamentIndexes> = store.Table(),
}

pub State is store.Tables

pub const database = saved_state.Database<State>.new()

pub State is saved_state.Stored {
  keeps_members = true

  fn rules(before: State, after: State, edit tx: Tx) {
    State { tournaments } = after  // A new table won't compile until it's listed here.

    terms_are_fixed = tournaments.all_changes(before.tournaments, (_, was, now) => match was {
      some(earlier) => now?.terms == some(earlier.terms)
      none => now?.terms.host == some(tx.user_id)
    })

    tx.guard_rule("a tournament keeps the terms that its host gave it", terms_are_fixed)

    tx.guard_rule(
      "a player hosts at most 200 tournaments",
      tournaments.count_by(it => it.host, tx.user_id) <= 200,
      message: "You have hosted too many tournaments.",
    )
  }
}
