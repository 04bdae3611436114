// What a rival tells a visitor to do.
import json { Json }
import ./events { Choice }
import ./policy { Repute }
import ./schedule { rounds }

// To judge is to help only someone with a good name.
pub type Move = help | refuse | judge

pub type Reporting = nobody | refusers | everyone

pub type Moves = List<Move> where 1 <= it.size <= rounds

// The visitor makes the next move each time that they're asked, and starts over if they run out.
pub data Script { moves: Moves, reports: Reporting = :nobody }
pub Script is Json

// A script as a request gives it. A field with a default would refuse null, so `reports` is
// optional.
pub data NewScript is Json { moves: Moves, reports: Reporting? }

pub fn with_defaults(sent: NewScript) -> Script {
  usual = Script { moves: sent.moves }
  Script { ..usual, reports: sent.reports else usual.reports }
}

pub fn Script.choose(self, turn: Size, asker_name: Repute) -> Choice {
  match @moves[turn % @moves.size] {
    :help => :helped
    :refuse => :refused
    :judge => if asker_name is :good { :helped } else { :refused }
  }
}

pub fn Script.would_report(self, seen_as: Choice) -> Bool {
  match @reports {
    :nobody => false
    :refusers => seen_as is :refused
    :everyone => true
  }
}
