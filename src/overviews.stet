// What a player reads of one night's figures, whether a real town played it or a trial's run.
import json { Json }
import ./mind { Strategy }
import ./seats { name_of }
import ./summary { Summary }

pub data Shunned is Json { name: Text, times: Int }

// How many residents followed a strategy, and what they earned between them.
pub data Following is Json { strategy: Text, residents: Int, earned: Int }

pub data Overview is Json {
  night: Int,
  score: Int,
  cooperation_rate: F64?,
  wrongly_shunned: List<Shunned>,
  strategies: List<Following>,
}

pub fn overview(night: Int, summary: Summary) -> Overview {
  var wrongly_shunned = List<Shunned>()
  for seat, fortune in summary.fortunes {
    times = fortune.times_wrongly_shunned
    if times > 0 { wrongly_shunned.push(Shunned { name: name_of(seat), times }) }
  }

  strategies = Strategy.all.map(strategy => {
    followers = summary.fortunes.filter(fortune => fortune.strategy == strategy)
    Following {
      strategy: strategy.name,
      residents: followers.size,
      earned: followers.sum(fortune => fortune.earned),
    }
  })

  Overview {
    night,
    score: summary.tally.score(),
    cooperation_rate: summary.tally.cooperation_rate(),
    wrongly_shunned,
    strategies,
  }
}
