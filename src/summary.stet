// What a night came to, for the players.
import ./mind { Strategy }
import ./night { Outcome, Population }
import ./seats { is_resident, residents }

// This counts only meetings between residents, which are the same in every town.
pub data Tally { meetings: Int = 0, helps: Int = 0, wrongful_shunnings: Int = 0 }

pub fn Tally.plus(self, other: Tally) -> Tally {
  Tally {
    meetings: @meetings + other.meetings,
    helps: @helps + other.helps,
    wrongful_shunnings: @wrongful_shunnings + other.wrongful_shunnings,
  }
}

pub fn Tally.score(self) -> Int { @helps - @wrongful_shunnings }

// From 0 to 1, to three places. There's none before the first night.
pub fn Tally.cooperation_rate(self) -> F64? {
  if @meetings == 0 { return none }
  (F64(@helps) * 1000.0 / F64(@meetings)).round() / 1000.0
}

// How one resident's night went.
pub data Fortune {
  strategy: Strategy,
  strategy_at_dawn: Strategy,
  earned: Int,
  standing: Int,
  times_wrongly_shunned: Int,
}

// It has a fortune for each resident, in the order of their seats.
pub data Summary { tally: Tally, fortunes: List<Fortune> }

pub fn summarize(at_dusk: Population, outcome: Outcome) -> Summary {
  var tally = Tally {}, times_wronged = [0; residents]
  for record in outcome.records {
    :was_asked(meeting) = record.event else continue
    if not is_resident(record.who) or not is_resident(meeting.asker) { continue }

    tally.meetings += 1
    if meeting.choice is :helped { tally.helps += 1 }
    if meeting.is_wrongful_shunning {
      tally.wrongful_shunnings += 1
      times_wronged[meeting.asker] += 1
    }
  }

  fortunes = List.filled_by(residents, seat => Fortune {
    strategy: at_dusk.minds[seat].true_strategy(),
    strategy_at_dawn: outcome.population.minds[seat].true_strategy(),
    earned: outcome.earnings[seat],
    standing: outcome.population.board.standing(seat),
    times_wrongly_shunned: times_wronged[seat],
  })

  Summary { tally, fortunes }
}
