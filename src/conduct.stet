// What each person does in a night, worked out from README.md. Only claims use this module, and it
// calls none of the code that it judges. A function that says what a resident does is given their
// own mind and no other, so code that matches it can't have gone by another's true strategy.
import ./events { Meeting }
import ./ledger { Record }
import ./mind { best_fit, Glimpse, helps, Memory, Mind, Sight, Strategy }
import ./night { Guests }
import ./policy { Repute }
import ./schedule { Schedule, Watch, Whim }
import ./script { Script }
import ./seats { residents, Seat }

// A meeting, and who was asked in it.
pub data Met { asked: Seat, meeting: Meeting }

pub spec fn meetings_in(records: [Record]) -> [Met] {
  records.flat_map(record => match record.event {
    :was_asked(meeting) => [Met { asked: record.who, meeting }]
    else => []
  })
}

pub spec fn earned_in(meetings: [Met], seat: Int) -> Int {
  meetings.sum(met => {
    if met.meeting.choice is :refused { return 0 }
    (if met.meeting.asker == seat { 5 } else { 0 }) - (if met.asked == seat { 1 } else { 0 })
  })
}

pub spec fn turns_in(meetings: [Met], seat: Int) -> Int { meetings.count(met => met.asked == seat) }

// A resident remembers how each person whom they asked last seemed to treat them.
pub spec fn memories_after(meetings: [Met], own: Mind, seat: Int, night: Int) -> [Memory] {
  last = meetings.last() else return own.memory_list()
  earlier = memories_after(meetings[..meetings.size - 1], own, seat, night)
  if last.meeting.asker != seat { return earlier }

  earlier.filter(memory => memory.who != last.asked)
    + [Memory { who: last.asked, night, seen_as: last.meeting.seen_as }]
}

pub spec fn sees_good_name(meeting: Meeting) -> Bool {
  (meeting.asker_standing >= 0) != meeting.misread_name
}

pub spec fn resident_helps(own: Mind, memories: [Memory], meeting: Meeting) -> Bool {
  is_owed = memories.first_where(memory => memory.who == meeting.asker)?.seen_as is some(:helped)
  helps(own.true_strategy(), meeting.own_standing, sees_good_name(meeting), is_owed)
}

pub spec fn visitor_helps(script: Script, turn: Int, meeting: Meeting) -> Bool {
  move = script.moves.get(turn % script.moves.size)
  move is some(:help) or (move is some(:judge) and sees_good_name(meeting))
}

// `minds` are as they were at dusk.
pub spec fn are_own_choices(
  meetings: [Met],
  minds: [Mind; residents],
  guests: Guests,
  night: Int,
) -> Bool {
  Met { asked, meeting } = meetings.last() else return true
  earlier = meetings[..meetings.size - 1]
  would_help = if asked < residents {
    resident_helps(minds[asked], memories_after(earlier, minds[asked], asked, night), meeting)
  } else {
    guests[asked - residents] is some(script)
      and visitor_helps(script, turns_in(earlier, asked), meeting)
  }

  (meeting.choice is :helped) == would_help and are_own_choices(earlier, minds, guests, night)
}

spec fn resident_reports(own: Mind, meeting: Meeting) -> Bool {
  meeting.seen_as is :refused and match own.true_strategy() {
    :helper => false
    :freeloader => true
    :discerner | :opportunist => meeting.asker_standing >= 0
  }
}

pub spec fn is_reported(meeting: Meeting, minds: [Mind; residents], guests: Guests) -> Bool {
  if meeting.asker < residents { return resident_reports(minds[meeting.asker], meeting) }

  reports = guests[meeting.asker - residents]?.reports
  reports is some(:everyone) or (reports is some(:refusers) and meeting.seen_as is :refused)
}

pub type Entry = was_asked | made_report | was_reported

// The order of meetings and reports.
pub spec fn outline_of(records: [Record]) -> [Entry] {
  records.flat_map(record => match record.event {
    :was_asked(_) => [Entry.was_asked]
    :made_report(_) => [Entry.made_report]
    :was_reported(_) => [Entry.was_reported]
    :expired(_) | :copied(_) | :had_whim => []
  })
}

pub spec fn are_own_reports(records: [Record], minds: [Mind; residents], guests: Guests) -> Bool {
  outline_of(records) == meetings_in(records).flat_map(met => {
    if is_reported(met.meeting, minds, guests) {
      [Entry.was_asked, Entry.made_report, Entry.was_reported]
    } else {
      [Entry.was_asked]
    }
  })
}

pub spec fn is_in_town(guests: Guests, seat: Seat) -> Bool {
  seat < residents or guests[seat - residents] is not none
}

// A watcher sees the board, and how each choice looked.
pub spec fn glimpses_in(meetings: [Met], neighbor: Int) -> [Glimpse] {
  meetings.flat_map(met => {
    if met.asked != neighbor { return [] }
    Meeting { own_standing, asker_standing, seen_as, .. } = met.meeting
    asker_name: Repute = if asker_standing >= 0 { :good } else { :bad }
    [Glimpse { sight: Sight { own_standing, asker_name }, seen_as }]
  })
}

// A resident's strategy after these watches, and before the night's whim.
pub spec fn strategy_after(
  watches: [Watch],
  own: Mind,
  seat: Int,
  meetings: [Met],
  guests: Guests,
) -> Strategy {
  Watch { watcher, neighbor } = watches.last() else return own.true_strategy()
  so_far = strategy_after(watches[..watches.size - 1], own, seat, meetings, guests)
  copies = watcher == seat
    and is_in_town(guests, neighbor)
    and earned_in(meetings, neighbor) > earned_in(meetings, seat)

  if copies { best_fit(so_far, glimpses_in(meetings, neighbor)) } else { so_far }
}

// Whether a resident wakes with just the mind that their own, and what they saw, lead to.
pub spec fn wakes_as(
  woken: Mind,
  own: Mind,
  seat: Int,
  meetings: [Met],
  guests: Guests,
  schedule: Schedule,
) -> Bool {
  strategy = if schedule.whim.resident == seat {
    schedule.whim.strategy
  } else {
    strategy_after(schedule.watches, own, seat, meetings, guests)
  }

  woken.true_strategy() == strategy
    and woken.memory_list() == memories_after(meetings, own, seat, schedule.night)
      .filter(memory => memory.who < residents and memory.night == schedule.night)
}

// A change of strategy, which was a whim if it has no model.
pub data Conversion { who: Seat, model: Seat? }

pub spec fn conversions_in(records: [Record]) -> [Conversion] {
  records.flat_map(record => match record.event {
    :copied(neighbor) => [Conversion { who: record.who, model: neighbor }]
    :had_whim => [Conversion { who: record.who, model: none }]
    else => []
  })
}

// The watches that change a watcher's strategy.
pub spec fn copies_due(
  watches: [Watch],
  minds: [Mind; residents],
  meetings: [Met],
  guests: Guests,
) -> [Conversion] {
  Watch { watcher, neighbor } = watches.last() else return []
  earlier = watches[..watches.size - 1]
  is_changed = strategy_after(watches, minds[watcher], watcher, meetings, guests)
    != strategy_after(earlier, minds[watcher], watcher, meetings, guests)

  copies_due(earlier, minds, meetings, guests)
    + if is_changed { [Conversion { who: watcher, model: neighbor }] } else { [] }
}

// Those, and then the whim if it's a change.
pub spec fn conversions_due(
  schedule: Schedule,
  minds: [Mind; residents],
  meetings: [Met],
  guests: Guests,
) -> [Conversion] {
  Whim { resident, strategy } = schedule.whim
  is_changed =
    strategy != strategy_after(schedule.watches, minds[resident], resident, meetings, guests)
  copies_due(schedule.watches, minds, meetings, guests)
    + if is_changed { [Conversion { who: resident, model: none }] } else { [] }
}
