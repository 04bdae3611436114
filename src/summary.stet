// What a night came to, for the players.
import ./events { Meeting }
import ./ledger { Record }
import ./mind { Strategy }
import ./night { Outcome, Population }
import ./seats { is_resident, residents }

// This counts only meetings between residents, which are the same in every town.
pub data Tally { meetings: Int = 0, helps: Int = 0, wrongful_shunnings: Int = 0 }

pub fn Tally.plus(self, other: Tally) -> Tally {
  Tally {
    meetings: @meetings + other.meetings,
    helps: @helps + other.helps,
    wrongful_shunnings: @wrongful_shunnings + other.wrongful_shunnings,
  }
}

pub fn Tally.score(self) -> Int { @helps - @wrongful_shunnings }

// Its rank on a scoreboard or in a trial, from 1. Those with the same score share a rank.
pub fn Tally.rank_among(self, rivals: [Tally]) -> Int {
  1 + rivals.count(rival => rival.score() > @score())
}

// From 0 to 1, to three places. There's none before the first night.
pub fn Tally.cooperation_rate(self) -> F64? {
  if @meetings == 0 { return none }
  (F64(@helps) * 1000.0 / F64(@meetings)).round() / 1000.0
}

// How one resident's night went.
pub data Fortune {
  strategy: Strategy,
  strategy_at_dawn: Strategy,
  earned: Int,
  standing: Int,
  times_wrongly_shunned: Int,
}

// It has a fortune for each resident, in the order of their seats.
pub data Summary { tally: Tally, fortunes: List<Fortune> }

spec fn is_among_residents(record: Record) -> Bool {
  record.who < residents and record.event is :was_asked(meeting) and meeting.asker < residents
}

spec fn is_help(record: Record) -> Bool {
  is_among_residents(record) and record.event is :was_asked(Meeting { choice: :helped, .. })
}

spec fn is_wrong(record: Record) -> Bool {
  is_among_residents(record)
    and record.event is :was_asked(Meeting { is_wrongful_shunning: true, .. })
}

spec fn is_wrong_to(seat: Int, record: Record) -> Bool {
  is_wrong(record) and record.event is :was_asked(meeting) and meeting.asker == seat
}

pub fn summarize(at_dusk: Population, outcome: Outcome) -> Summary {
  // The figures count what really happened between residents, and nothing that a visitor was in.
  claim result.tally.meetings == outcome.records.count(record => is_among_residents(record))
  claim result.tally.helps == outcome.records.count(record => is_help(record))
  claim result.tally.wrongful_shunnings == outcome.records.count(record => is_wrong(record))
  claim result.fortunes.size == residents and every seat, fortune in result.fortunes {
    fortune.times_wrongly_shunned == outcome.records.count(record => is_wrong_to(seat, record))
  }

  var tally = Tally {}, times_wronged = [0; residents]
  for at, record in outcome.records {
    // Each figure counts the records so far.
    invariant tally.helps == outcome.records[..at].count(one => is_help(one))
    invariant tally.meetings == outcome.records[..at].count(one => is_among_residents(one))
    invariant tally.wrongful_shunnings == outcome.records[..at].count(one => is_wrong(one))
    invariant every seat in 0..residents {
      times_wronged[seat] == outcome.records[..at].count(one => is_wrong_to(seat, one))
    }

    :was_asked(meeting) = record.event else continue
    if not is_resident(record.who) or not is_resident(meeting.asker) { continue }

    tally.meetings += 1
    if meeting.choice is :helped { tally.helps += 1 }
    if meeting.is_wrongful_shunning {
      tally.wrongful_shunnings += 1
      times_wronged[meeting.asker] += 1
    }
  }

  fortunes = List.filled_by(residents, seat => Fortune {
    strategy: at_dusk.minds[seat].true_strategy(),
    strategy_at_dawn: outcome.population.minds[seat].true_strategy(),
    earned: outcome.earnings[seat],
    standing: outcome.population.board.standing(seat),
    times_wrongly_shunned: times_wronged[seat],
  })

  Summary { tally, fortunes }
}
