// What each person does in a night, worked out from README.md. Only claims use this module, and it
// calls none of the code that it judges. A function that says what a resident does is given their
// own mind and no other, so code that matches it can't have gone by another's true strategy.
import ./events { Meeting }
import ./ledger { Record }
import ./mind { helps, Memory, Mind }
import ./night { Guests }
import ./script { Script }
import ./seats { residents, Seat }

// A meeting, and who was asked in it.
pub data Met { asked: Seat, meeting: Meeting }

pub spec fn meetings_in(records: [Record]) -> [Met] {
  records.flat_map(record => match record.event {
    :was_asked(meeting) => [Met { asked: record.who, meeting }]
    else => []
  })
}

pub spec fn earned_in(meetings: [Met], seat: Int) -> Int {
  meetings.sum(met => {
    if met.meeting.choice is :refused { return 0 }
    (if met.meeting.asker == seat { 5 } else { 0 }) - (if met.asked == seat { 1 } else { 0 })
  })
}

pub spec fn turns_in(meetings: [Met], seat: Int) -> Int { meetings.count(met => met.asked == seat) }

// A resident remembers how each person whom they asked last seemed to treat them.
pub spec fn memories_after(meetings: [Met], own: Mind, seat: Int, night: Int) -> [Memory] {
  last = meetings.last() else return own.memory_list()
  earlier = memories_after(meetings[..meetings.size - 1], own, seat, night)
  if last.meeting.asker != seat { return earlier }

  earlier.filter(memory => memory.who != last.asked)
    + [Memory { who: last.asked, night, seen_as: last.meeting.seen_as }]
}

pub spec fn sees_good_name(meeting: Meeting) -> Bool {
  (meeting.asker_standing >= 0) != meeting.misread_name
}

pub spec fn resident_helps(own: Mind, memories: [Memory], meeting: Meeting) -> Bool {
  is_owed = memories.first_where(memory => memory.who == meeting.asker)?.seen_as is some(:helped)
  helps(own.true_strategy(), meeting.own_standing, sees_good_name(meeting), is_owed)
}

pub spec fn visitor_helps(script: Script, turn: Int, meeting: Meeting) -> Bool {
  move = script.moves.get(turn % script.moves.size)
  move is some(:help) or (move is some(:judge) and sees_good_name(meeting))
}

// `minds` are as they were at dusk.
pub spec fn are_own_choices(
  meetings: [Met],
  minds: [Mind; residents],
  guests: Guests,
  night: Int,
) -> Bool {
  Met { asked, meeting } = meetings.last() else return true
  earlier = meetings[..meetings.size - 1]
  would_help = if asked < residents {
    resident_helps(minds[asked], memories_after(earlier, minds[asked], asked, night), meeting)
  } else {
    guests[asked - residents] is some(script)
      and visitor_helps(script, turns_in(earlier, asked), meeting)
  }

  (meeting.choice is :helped) == would_help and are_own_choices(earlier, minds, guests, night)
}

spec fn resident_reports(own: Mind, meeting: Meeting) -> Bool {
  meeting.seen_as is :refused and match own.true_strategy() {
    :helper => false
    :freeloader => true
    :discerner | :opportunist => meeting.asker_standing >= 0
  }
}

pub spec fn is_reported(meeting: Meeting, minds: [Mind; residents], guests: Guests) -> Bool {
  if meeting.asker < residents { return resident_reports(minds[meeting.asker], meeting) }

  reports = guests[meeting.asker - residents]?.reports
  reports is some(:everyone) or (reports is some(:refusers) and meeting.seen_as is :refused)
}

pub type Entry = was_asked | made_report | was_reported

// The order of meetings and reports.
pub spec fn outline_of(records: [Record]) -> [Entry] {
  records.flat_map(record => match record.event {
    :was_asked(_) => [Entry.was_asked]
    :made_report(_) => [Entry.made_report]
    :was_reported(_) => [Entry.was_reported]
    :expired(_) | :copied(_) | :had_whim => []
  })
}

pub spec fn are_own_reports(records: [Record], minds: [Mind; residents], guests: Guests) -> Bool {
  outline_of(records) == meetings_in(records).flat_map(met => {
    if is_reported(met.meeting, minds, guests) {
      [Entry.was_asked, Entry.made_report, Entry.was_reported]
    } else {
      [Entry.was_asked]
    }
  })
}
