// What can happen to someone in a night. An event keeps both what the town believed, which the
// rules go by, and the truth, which only players see.
import ./policy { Act, Points, repute }
import ./seats { Seat }

pub type Choice = helped | refused

pub fn Choice.opposite(self) -> Choice {
  if self is :helped { :refused } else { :helped }
}

// They were asked for help. The standings are those on the town's board just before.
pub data Meeting {
  asker: Seat,
  own_standing: Int,
  asker_standing: Int,
  misread_name: Bool,  // They took the asker's good name for a bad one, or the reverse.
  choice: Choice,
  seen_as: Choice,     // What the asker and any onlooker took the choice for.
  is_witnessed: Bool,  // Otherwise only a report can bring it before the rules.
  is_wrongful_shunning: Bool,
}

// A report always says that the reporter was refused. This is what really lay behind it.
pub type Basis = fair | justified_refusal | misunderstanding | lie

// One side of a report.
pub data Report { other: Seat, own_standing: Int, other_standing: Int, basis: Basis }

// Points that count toward a standing from one event until dusk on the night `expires`.
pub data Mark {
  night: Int,
  event: Size,  // A position in that night's records.
  policy: Int,  // The `from_night` of the policy that was in force.
  rule: Size,   // A position in that policy's rules.
  points: Points,
  expires: Int,
  is_for_fault: Bool,
}

pub type Event =
  | was_asked(Meeting)
  | made_report(Report)
  | was_reported(Report)
  | expired(Mark)
  | copied(Seat)
  | had_whim

// Returns what the town makes of an event, or none if it's nothing that a rule could judge.
pub fn Event.act(self) -> Act? {
  match self {
    :was_asked(meeting) if meeting.is_witnessed => Act {
      deed: if meeting.seen_as is :helped { :helped } else { :refused },
      own: repute(meeting.own_standing),
      other: repute(meeting.asker_standing),
    }
    :made_report(report) => report.act(:made_report)
    :was_reported(report) => report.act(:was_reported)
    :was_asked(_) | :expired(_) | :copied(_) | :had_whim => none
  }
}

fn Report.act(self, deed: policy.Deed) -> Act {
  Act { deed, own: repute(@own_standing), other: repute(@other_standing) }
}

// They refused someone who had a good name, and whose name they read rightly.
pub spec fn is_knowing_refusal(meeting: Meeting) -> Bool {
  meeting.choice is :refused and meeting.asker_standing >= 0 and not meeting.misread_name
}

// Whether a report of this meeting is a lie, or is true of a knowing refusal, just when it says so.
pub spec fn is_basis_of(basis: Basis, meeting: Meeting) -> Bool {
  (basis is :fair) == is_knowing_refusal(meeting)
    and (basis is :lie) == (meeting.choice is :helped and meeting.seen_as is :helped)
}

// The rule in README.md, which `Event.is_fault` has to follow.
pub spec fn deserves_penalty(event: Event) -> Bool {
  (event is :was_asked(meeting) and is_knowing_refusal(meeting))
    or event is :was_reported(Report { basis: :fair, .. })
    or event is :made_report(Report { basis: :lie, .. })
}

// Whether they really did wrong, so that a penalty would be deserved.
pub fn Event.is_fault(self) -> Bool {
  match self {
    :was_asked(meeting) => meeting.true_basis() is :fair
    :made_report(report) => report.basis is :lie
    :was_reported(report) => report.basis is :fair
    :expired(_) | :copied(_) | :had_whim => false
  }
}

// Returns what a report of this meeting would rest on.
pub fn Meeting.true_basis(self) -> Basis {
  claim is_basis_of(result, self)

  // Nobody is blamed for helping, whatever it looked like. This follows from the claim above, but
  // doesn't use its spec function, so it would catch a slip that was made both there and here.
  claim if @choice is :helped { result is not :fair }

  if @choice is :helped {
    return if @seen_as is :helped { :lie } else { :misunderstanding }
  }

  if repute(@asker_standing) is :bad { return :justified_refusal }
  if @misread_name { :misunderstanding } else { :fair }
}

pub fn Event.other_party(self) -> Seat? {
  match self {
    :was_asked(meeting) => meeting.asker
    :made_report(report) | :was_reported(report) => report.other
    :copied(neighbor) => neighbor
    :expired(_) | :had_whim => none
  }
}
