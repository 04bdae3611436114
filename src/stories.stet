// Turns a record into what a player reads: what happened, and which rule moved which standing.
import json { Json }
import ./events { Basis, Event, Mark, Meeting }
import ./ledger { Record }
import ./policy { Policy, repute, Rule }
import ./seats { name_of, Seat }

// For an expiry, `points` undoes the mark, and `marked_at` is the earlier event that gave it.
pub data Change is Json {
  points: Int,
  marked_at: Text,
  policy_from_night: Int,
  rule_number: Int,
  rule: Rule,
  expires_on_night: Int,
}

pub data Story is Json {
  id: Text,
  who: Text,
  kind: Text,
  other: Text?,
  text: Text,
  change: Change?,
  standing: Int,
}

// Players count events and rules from 1.
fn event_id(night: Int, position: Int) -> Text { "{night}.{position + 1}" }

// `policies` are the town's, through that night.
pub fn tell(record: Record, night: Int, position: Int, policies: [Policy]) -> Story {
  claim result.standing == record.standing
  claim (result.change?.points else 0) == record.change()

  mark = record.mark else expired_mark(record.event)
  Story {
    id: event_id(night, position),
    who: name_of(record.who),
    kind: kind_of(record.event),
    other: record.event.other_party().map(seat => name_of(seat)),
    text: describe(record.who, record.event),
    change: mark.map(cause => Change {
      points: record.change(),
      marked_at: event_id(cause.night, cause.event),
      policy_from_night: cause.policy,
      rule_number: cause.rule + 1,
      rule: rule_behind(cause, policies),
      expires_on_night: cause.expires,
    }),
    standing: record.standing,
  }
}

fn expired_mark(event: Event) -> Mark? {
  if event is :expired(mark) { mark } else { none }
}

fn rule_behind(mark: Mark, policies: [Policy]) -> Rule {
  in_force = policies.first_where(policy => policy.from_night == mark.policy)
    else panic("a policy that has been in force is kept")

  in_force.rules[mark.rule]
}

// A meeting's kind is the deed that the rules were given, or "unwitnessed".
fn kind_of(event: Event) -> Text {
  match event {
    :was_asked(meeting) => if meeting.is_witnessed { meeting.seen_as.name } else { "unwitnessed" }
    :made_report(_) => "made_report"
    :was_reported(_) => "was_reported"
    :expired(_) => "expired"
    :copied(_) => "copied"
    :had_whim => "had_whim"
  }
}

fn describe(who: Seat, event: Event) -> Text {
  name = name_of(who)
  match event {
    :was_asked(meeting) => describe_meeting(name, meeting)
    :made_report(report) => "{name} reported {name_of(report.other)}. {verdict(report.basis)}"
    :was_reported(report) => {
      "{name} was reported by {name_of(report.other)}. {verdict(report.basis)}"
    }
    :expired(mark) => "{name}'s mark of {mark.points} from night {mark.night} expired."
    :copied(neighbor) => "{name} saw {name_of(neighbor)} do better, and tried to act the same way."
    :had_whim => "{name} changed strategy on a whim."
  }
}

table verdict(basis: Basis) -> Str {
  :fair              => "The report was true."
  :justified_refusal => "The refusal was real, but the reporter had a bad name."
  :misunderstanding  => "It was a misunderstanding."
  :lie               => "The report was a lie."
}

fn describe_meeting(name: Str, meeting: Meeting) -> Text {
  (asker, asker_name) = (name_of(meeting.asker), repute(meeting.asker_standing))
  var text = "{name} {meeting.choice.name} {asker}, who had a {asker_name.name} name."
  if meeting.misread_name {
    text.add(" {name} mistook it for a {asker_name.opposite().name} one.")
  }

  if meeting.seen_as != meeting.choice {
    text.add(" It looked as if {name} {meeting.seen_as.name}.")
  }

  if not meeting.is_witnessed { text.add(" There was no witness.") }
  if meeting.is_wrongful_shunning { text.add(" {asker} was wrongly shunned.") }
  text
}
