// The rules that every change to the stored data follows. `rules` lists them, and the function for
// each comes below it, in the same order.
part of state

// The data before and after a change, who made it and when. A night is played by the user "".
data Change { before: read State, after: read State, user: Text, time: Moment }

pub State is saved_state.Stored {
  keeps_members = true

  // All are checked on every save. A rule that has a `proved require` is also proved of every route
  // and job. Breaking one that has a `message` gets 409 with those words, and any other gets 500.
  fn rules(before: State, after: State, edit tx: Tx) {
    // A new table won't compile until it's listed here.
    State {
      tournaments: _,
      towns: _,
      lawbooks: _,
      visits: _,
      populations: _,
      summaries: _,
      chronicles: _,
    } = after

    change = Change { before, after, user: tx.user_id, time: tx.now }

    // Tournaments
    terms =
      tx.keeps_rule("a tournament keeps the terms that its host gave it", change.keeps_terms())
    proved require terms

    seed = tx.keeps_rule("a new tournament's secret seed has 128 bits", change.draws_long_seeds())
    proved require seed

    tx.guard_rule(
      "a tournament is started once, by its host, and ends with its last night",
      change.keeps_phases_in_order(),
    )

    tx.guard_rule(
      "a player hosts at most 200 tournaments",
      change.is_within_max_hosted(),
      message: "You have hosted too many tournaments.",
    )

    tx.guard_rule(
      "a player runs at most 5 tournaments at once",
      change.is_within_max_running(),
      message: "You have too many tournaments running.",
    )

    // Towns, and what players do to them
    founder =
      tx.keeps_rule("a town stays with its founder, in its tournament", change.keeps_towns())
    proved require founder

    name = tx.keeps_rule(
      "a new name can't disturb the line that it's on",
      change.gives_printable_names(),
    )
    proved require name

    tx.guard_rule(
      "a tournament has at most 12 towns",
      change.is_within_max_towns(),
      message: "This tournament is full.",
    )

    governor = tx.keeps_rule(
      "only a governor writes a town's rules, and only for nights to come",
      change.writes_own_coming_rules(),
    )
    proved require governor

    tx.guard_rule(
      "only rivals send visitors, a few each, for the next night",
      change.books_rivals_visitors(),
    )

    // When nights fall
    tx.guard_rule("nights are played in order, and in every town at once", change.plays_in_step())
    tx.guard_rule("no night is played before its time", change.plays_nothing_early())

    gap = tx.keeps_rule(
      "the next night is set at least half a night ahead",
      change.leaves_time_to_answer(),
    )
    proved require gap

    // The past
    history = tx.keeps_rule(
      "a town's people and history change only by playing the next night",
      change.keeps_history(),
    )
    proved require history

    played = tx.keeps_rule(
      "a night that's been played stays played, with its visitors",
      change.keeps_played_nights(),
    )
    proved require played

    tx.guard_rule("a town's score is the sum of its nights", change.adds_up_scores())
  }
}

// ---- Tournaments ----

fn Change.keeps_terms(self) -> Bool {
  @after.tournaments.all_changes(@before.tournaments, (_, was, now) => match was {
    some(earlier) => now?.terms == some(earlier.terms)
    none => now?.terms.host == some(@user)
  })
}

// Any number can be found by trying them all against a played night. Tournaments that were stored
// with a drawn number keep it.
fn Change.draws_long_seeds(self) -> Bool {
  @after.tournaments.all_changes(@before.tournaments, (_, was, now) => {
    (none, some(created)) = (was, now) else return true
    created.terms.is_seed_chosen or created.terms.seed is :hex(_)
  })
}

// A drawn seed is shown once the phase is :finished, and towns can enter while it's :open.
fn Change.keeps_phases_in_order(self) -> Bool {
  @after.tournaments.all_changes(@before.tournaments, (_, was, now) => {
    later = now else return true
    is_step = match (was?.phase, later.phase) {
      (none, :open) => later.nights_played == 0
      (some(:open), :running(_)) => later.terms.host == @user
      (some(:open), :open) | (some(:running(_)), :running(_) | :finished) => true
      (some(:finished), :finished) => true
      else => false
    }

    is_step and (later.phase is :finished) == (later.nights_played == later.terms.nights)
  })
}

fn Change.is_within_max_hosted(self) -> Bool {
  @after.tournaments.count_by(it => it.host, @user) <= max_hosted
}

fn Change.is_within_max_running(self) -> Bool {
  @after.tournaments.count_by(it => it.running_host, @user) <= max_running
}

// ---- Towns, and what players do to them ----

fn Change.keeps_towns(self) -> Bool {
  @after.towns.all_changes(@before.towns, (_, was, now) => match (was, now) {
    (none, some(town)) => {
      town.governor == @user and @after.tournaments.get(town.tournament)?.phase is some(:open)
    }
    (some(earlier), some(town)) => {
      town.governor == earlier.governor and town.tournament == earlier.tournament
    }
    (_, none) => false
  })
}

// Rivals print these on their terminals. A name that's already stored may stay as it is.
fn Change.gives_printable_names(self) -> Bool {
  @after.tournaments.all_changes(@before.tournaments, (_, was, now) => {
    later = now else return true
    was?.terms.name == some(later.terms.name) or is_printable(later.terms.name)
  })
    and @after.towns.all_changes(@before.towns, (_, was, now) => {
      later = now else return true
      was?.name == some(later.name) or is_printable(later.name)
    })
}

fn Change.is_within_max_towns(self) -> Bool {
  @after.towns.all_new_values(
    @before.towns,
    town => town.tournament,
    id => { @after.towns.count_by(it => it.tournament, id) <= max_towns },
  )
}

fn Change.writes_own_coming_rules(self) -> Bool {
  @after.lawbooks.all_changes(@before.lawbooks, ((town_id, night), _, _) => {
    @after.towns.get(town_id) is some(town)
      and town.governor == @user
      and @after.tournaments.get(town.tournament) is some(tournament)
      and night > tournament.nights_played
  })
}

fn Change.books_rivals_visitors(self) -> Bool {
  State { tournaments, towns, visits, .. } = @after
  visits.all_changes(@before.visits, ((town_id, night, bed), was, now) => {
    (none, some(visit)) = (was, now) else return false
    (some(town), some(home)) = (towns.get(town_id), towns.get(visit.sender)) else return false
    home.governor == @user
      and visit.sender != town_id
      and home.tournament == town.tournament
      and tournaments.get(town.tournament)?.next_night() == some(night)
      and 0 <= bed < beds
      and visits.count_by(it => it.sender, (visit.sender, night)) <= max_visitors_sent
  })
}

// ---- When nights fall ----

fn Change.plays_in_step(self) -> Bool {
  @after.tournaments.all_changes(@before.tournaments, (id, was, now) => {
    (some(earlier), some(later)) = (was, now) else return true
    night = earlier.next_night()
    later.nights_played == earlier.nights_played
      or (later.nights_played == night and @after.towns_in(id).all(((town_id, _)) => {
        @after.chronicles.has((town_id, night)) and @after.summaries.has((town_id, night))
      }))
  })
}

// Together, this and the next keep any two nights at least half of `night_seconds` apart.
fn Change.plays_nothing_early(self) -> Bool {
  @after.tournaments.all_changes(@before.tournaments, (_, was, now) => {
    (some(earlier), some(later)) = (was, now) else return true
    :running(dusk) = earlier.phase else return true
    later.nights_played == earlier.nights_played or @time >= dusk
  })
}

// This judges `Tournament.phase_after`, so it works out half a night for itself. If they shared a
// function, one slip would change both.
fn Change.leaves_time_to_answer(self) -> Bool {
  @after.tournaments.all_changes(@before.tournaments, (_, was, now) => {
    (some(earlier), some(later)) = (was, now) else return true
    :running(dusk) = later.phase else return true
    half_a_night = Duration.from_seconds(later.terms.night_seconds) / 2
    (later.phase == earlier.phase and later.nights_played == earlier.nights_played)
      or dusk - @time >= half_a_night
  })
}

// ---- The past ----

fn Change.keeps_history(self) -> Bool {
  @after.chronicles.all_changes(@before.chronicles, ((id, night), _, _) => @plays(id, night))
    and @after.summaries.all_changes(@before.summaries, ((id, night), _, _) => @plays(id, night))
    and @after.populations.all_changes(@before.populations, (id, _, _) => {
      @after.towns.get(id) is some(town)
        and @after.tournaments.get(town.tournament) is some(tournament)
        and @plays(id, tournament.nights_played)
    })
}

// Whether it plays this night in this town.
fn Change.plays(self, town_id: Str, night: Int) -> Bool {
  town = @after.towns.get(town_id) else return false
  @before.tournaments.get(town.tournament)?.next_night() == some(night)
    and @after.tournaments.get(town.tournament)?.nights_played == Size.of(night)
}

// The rules above tell the past from the future by `nights_played`, so it mustn't go back.
fn Change.keeps_played_nights(self) -> Bool {
  @after.tournaments.all_changes(@before.tournaments, (_, was, now) => {
    (now?.nights_played else 0) >= (was?.nights_played else 0)
  })
    and @after.visits.all_changes(@before.visits, ((town_id, night, _), _, _) => {
      @after.towns.get(town_id) is some(town)
        and @after.tournaments.get(town.tournament) is some(tournament)
        and night > tournament.nights_played
    })
}

fn Change.adds_up_scores(self) -> Bool {
  @after.towns.all_changes(@before.towns, (id, _, _) => @is_tally_right(id))
    and @after.summaries.all_changes(@before.summaries, ((id, _), _, _) => @is_tally_right(id))
}

// Whether it adds to a town's tally just what the night that it played there came to, if any.
fn Change.is_tally_right(self, town_id: Str) -> Bool {
  town = @after.towns.get(town_id) else return true
  earlier = @before.towns.get(town_id)?.tally else Tally {}
  night = @before.tournaments.get(town.tournament)?.next_night() else 1
  town.tally == earlier.plus(@after.summaries.get((town_id, night))?.tally else Tally {})
}
