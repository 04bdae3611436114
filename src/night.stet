// One night in one town. It uses no clock and no chance, so the same inputs give the same night.
import ./audit { are_true_to_board, is_true_meeting }
import ./conduct {
  are_own_choices, are_own_reports, conversions_due, conversions_in, copies_due, glimpses_in,
  is_in_town, strategy_after, wakes_as, earned_in, is_reported, outline_of, meetings_in,
  memories_after, Met, resident_helps, turns_in, visitor_helps,
}
import ./events { Choice, Meeting, Report }
import ./ledger {
  begin_with_expiries, Board, is_lawful, Ledger, marks_after, Record, show_running_totals,
  total_change,
}
import ./mind { Glimpse, Mind, Sight, Strategy }
import ./policy { Policy, repute }
import ./schedule { Encounter, Schedule }
import ./script { Script }
import ./seats { beds, is_resident, residents, Seat, seats }

const cost_of_helping = 1
const worth_of_help = 5

pub data Population { board: Board, minds: [Mind; residents] }

// Every town starts with this pattern of houses, repeated around the ring.
const founders: [Strategy; 6] = [
  :discerner,
  :helper,
  :discerner,
  :freeloader,
  :discerner,
  :opportunist,
]

pub fn Population.new() -> Population {
  var minds = [Mind.new(:helper); residents]
  for at, edit mind in minds { mind = Mind.new(founders[at % founders.size]) }
  Population { board: Board.new(), minds }
}

// The visitor in each bed.
pub type Guests = [Script?; beds]

// Visitors take the beds in order, from the first.
pub fn in_beds(scripts: [Script]) -> Guests {
  claim every bed in 0..beds { result[bed] == scripts.get(bed) }

  var guests: Guests = [none; beds]
  for bed, script in scripts { guests[bed] = script }
  guests
}

pub fn is_present(guests: Guests, seat: Seat) -> Bool {
  is_resident(seat) or guests[seat - residents] is not none
}

fn takes_place(guests: Guests, encounter: Encounter) -> Bool {
  claim result == (is_in_town(guests, encounter.asked) and is_in_town(guests, encounter.asker))
  claim if is_resident(encounter.asked) and is_resident(encounter.asker) { result }

  is_present(guests, encounter.asked) and is_present(guests, encounter.asker)
}

spec fn luck_of(asked: Seat, meeting: Meeting) -> Encounter {
  Encounter {
    asked,
    asker: meeting.asker,
    misreads_name: meeting.misread_name,
    misreads_choice: meeting.seen_as != meeting.choice,
    is_witnessed: meeting.is_witnessed,
  }
}

// The meetings and misunderstandings that some records tell of.
spec fn luck_in(records: [Record]) -> [Encounter] {
  meetings_in(records).map(met => luck_of(met.asked, met.meeting))
}

// The people of a town, while a night is under way.
type Crowd {
  minds: [Mind; residents],
  guests: Guests,
  times_asked: [Size; seats] = [0; seats],
  earnings: [Int; seats] = [0; seats],
  minds_at_dusk: ProofOnly<[Mind; residents]>,
}

// Whether these meetings are all that has happened to them since dusk.
spec fn Crowd.has_lived(self, meetings: [Met], night: Int) -> Bool {
  every seat in 0..residents {
    @minds[seat].true_strategy() == @minds_at_dusk[seat].true_strategy()
      and @minds[seat].memory_list() == memories_after(meetings, @minds_at_dusk[seat], seat, night)
  }
    and every seat in 0..seats {
      @times_asked[seat] == turns_in(meetings, seat)
        and @earnings[seat] == earned_in(meetings, seat)
    }
}

pub data Outcome { population: Population, records: List<Record>, earnings: [Int; seats] }

pub fn play(town: Population, policy: Policy, guests: Guests, schedule: Schedule) -> Outcome
    uses nothing {
  claim never uses Mind.true_strategy

  // The records account for every change in a standing, and each has the mark that the rules give.
  claim every seat in 0..seats {
    result.population.board.standing(seat)
      == town.board.standing(seat) + total_change(result.records, seat)
  }

  claim every at, record in result.records { is_lawful(record, at, schedule.night, policy) }

  // The night begins by removing exactly the marks whose time is up. After that, marks are only
  // added, and each is in a record.
  claim begin_with_expiries(result.records, town.board, schedule.night)
  claim every seat in 0..seats {
    result.population.board.marks[seat]
      == marks_after(town.board, schedule.night, result.records, seat)
  }

  // Meetings and reports carry the standings that were really on the board, and a shunning is
  // called wrongful just when it was.
  claim are_true_to_board(result.records, town.board, schedule.night)
  claim show_running_totals(result.records, town.board)

  // Whatever the rules say, nobody is marked for good, or for a meeting that nobody saw or
  // reported.
  claim every record in result.records {
    if record.mark is some(mark) {
      schedule.night < mark.expires <= schedule.night + 14
        and record.event is not :was_asked(Meeting { is_witnessed: false, .. })
    }
  }

  // The town meets just the luck that was drawn, in order, apart from that of its empty beds.
  claim luck_in(result.records) == schedule.encounters.filter(one => takes_place(guests, one))

  // A resident's choice comes from their own strategy and memories, and the standings that they
  // see. A visitor's comes from their script.
  claim are_own_choices(meetings_in(result.records), town.minds, guests, schedule.night)

  // So does whether they report a meeting, and a report is always recorded on both its sides.
  claim are_own_reports(result.records, town.minds, guests)

  // Earnings, which decide who is copied, come from the help that was really given.
  claim every seat in 0..seats {
    result.earnings[seat] == earned_in(meetings_in(result.records), seat)
  }

  // At dawn the town has just the watches and the whim that were drawn. A watcher goes by conduct
  // and earnings alone, and every change of strategy is recorded.
  claim every seat in 0..residents {
    wakes_as(
      result.population.minds[seat],
      town.minds[seat],
      seat,
      meetings_in(result.records),
      guests,
      schedule,
    )
  }

  claim conversions_in(result.records)
    == conversions_due(schedule, town.minds, meetings_in(result.records), guests)

  var ledger = Ledger.open(schedule.night, policy, town.board)
  var crowd = Crowd { minds: town.minds, guests, minds_at_dusk: proof_only(town.minds) }
  for encounter in schedule.encounters {
    // Each mind is still its owner's from dusk, plus what happened to them since.
    invariant crowd.has_lived(meetings_in(ledger.records), schedule.night)
    invariant are_own_reports(ledger.records, town.minds, guests)
    invariant conversions_in(ledger.records).is_empty()
    invariant are_true_to_board(ledger.records, town.board, schedule.night)

    if takes_place(guests, encounter) { crowd.meet(edit ledger, encounter) }
  }

  crowd.reflect(edit ledger, schedule)
  Outcome {
    population: Population { board: ledger.board, minds: crowd.minds },
    records: ledger.records,
    earnings: crowd.earnings,
  }
}

fn Crowd.meet(edit self, edit ledger: Ledger, encounter: Encounter) {
  proved require @has_lived(meetings_in(ledger.records), ledger.night)
  claim luck_in(ledger.records) == luck_in(old ledger.records) + [encounter]
  claim @has_lived(meetings_in(ledger.records), ledger.night)
  claim conversions_in(ledger.records) == conversions_in(old ledger.records)
  claim if are_own_choices(meetings_in(old ledger.records), @minds_at_dusk, @guests, ledger.night) {
    are_own_choices(meetings_in(ledger.records), @minds_at_dusk, @guests, ledger.night)
  }

  claim if are_own_reports(old ledger.records, @minds_at_dusk, @guests) {
    are_own_reports(ledger.records, @minds_at_dusk, @guests)
  }

  claim if are_true_to_board(old ledger.records, ledger.opening, ledger.night) {
    are_true_to_board(ledger.records, ledger.opening, ledger.night)
  }

  (asked, meeting) = (encounter.asked, @answer(ledger, encounter))
  ledger.record(asked, :was_asked(meeting))
  @settle(asked, meeting, ledger.night, proof_only(meetings_in(old ledger.records)))
  if @would_report(meeting) { record_report(edit ledger, asked, meeting) }
}

fn Crowd.answer(self, ledger: Ledger, encounter: Encounter) -> Meeting {
  claim luck_of(encounter.asked, result) == encounter
  claim (result.choice is :helped)
    == if encounter.asked < residents {
      resident_helps(@minds[encounter.asked], @minds[encounter.asked].memory_list(), result)
    } else {
      @guests[encounter.asked - residents] is some(script)
        and visitor_helps(script, @times_asked[encounter.asked], result)
    }

  claim is_true_meeting(
    encounter.asked,
    result,
    ledger.board.marks[encounter.asked],
    ledger.board.marks[encounter.asker],
  )

  (asked, asker) = (encounter.asked, encounter.asker)
  (own_standing, asker_standing) = (ledger.standings[asked], ledger.standings[asker])
  name = repute(asker_standing)
  sight = Sight {
    own_standing,
    asker_name: if encounter.misreads_name { name.opposite() } else { name },
  }

  choice = @choose(asked, asker, sight)
  Meeting {
    asker,
    own_standing,
    asker_standing,
    misread_name: encounter.misreads_name,
    choice,
    seen_as: if encounter.misreads_choice { choice.opposite() } else { choice },
    is_witnessed: encounter.is_witnessed,
    is_wrongful_shunning: choice is :refused
      and is_resident(asked)
      and is_resident(asker)
      and asker_standing < 0
      and ledger.board.is_wronged(asker),
  }
}

fn Crowd.script(self, seat: Seat) -> read Script {
  @guests[seat - residents] else panic("nobody meets an empty bed")
}

fn Crowd.choose(self, asked: Seat, asker: Seat, sight: Sight) -> Choice {
  if is_resident(asked) { return @minds[asked].choose(asker, sight) }
  @script(asked).choose(@times_asked[asked], sight.asker_name)
}

// Earnings follow what really happened, and memories what seemed to.
fn Crowd.settle(edit self, asked: Seat, meeting: Meeting, night: Int, earlier: ProofOnly<[Met]>) {
  proved require @has_lived(earlier, night)
  claim @has_lived(earlier + [Met { asked, meeting }], night)

  @times_asked[asked] += 1
  if meeting.choice is :helped {
    @earnings[asked] -= cost_of_helping
    @earnings[meeting.asker] += worth_of_help
  }

  if is_resident(meeting.asker) {
    @minds[meeting.asker].remember(asked, night, meeting.seen_as)
  }
}

fn Crowd.would_report(self, meeting: Meeting) -> Bool {
  claim result == is_reported(meeting, @minds, @guests)

  if not is_resident(meeting.asker) { return @script(meeting.asker).would_report(meeting.seen_as) }

  meeting.seen_as is :refused
    and @minds[meeting.asker].reports_refusal(repute(meeting.asker_standing))
}

// Both sides are judged by their standings before the meeting, so that a mark for the meeting
// itself doesn't change which rule covers its report.
fn record_report(edit ledger: Ledger, accused: Seat, meeting: Meeting) {
  proved require ledger.records.last() is some(last)
    and last.who == accused
    and last.event == :was_asked(meeting)
  claim outline_of(ledger.records) == outline_of(old ledger.records) + [:made_report, :was_reported]
  claim conversions_in(ledger.records) == conversions_in(old ledger.records)
  claim meetings_in(ledger.records) == meetings_in(old ledger.records)
  claim if are_true_to_board(old ledger.records, ledger.opening, ledger.night) {
    are_true_to_board(ledger.records, ledger.opening, ledger.night)
  }

  basis = meeting.true_basis()
  ledger.record(meeting.asker, :made_report(Report {
    other: accused,
    own_standing: meeting.asker_standing,
    other_standing: meeting.own_standing,
    basis,
  }))

  ledger.record(accused, :was_reported(Report {
    other: meeting.asker,
    own_standing: meeting.own_standing,
    other_standing: meeting.asker_standing,
    basis,
  }))
}

// At dawn, watchers copy the neighbors who did better, and one resident has a whim.
fn Crowd.reflect(edit self, edit ledger: Ledger, schedule: Schedule) {
  proved require @has_lived(meetings_in(ledger.records), schedule.night)
  spec meetings = meetings_in(old ledger.records)
  claim every seat in 0..residents {
    wakes_as(@minds[seat], @minds_at_dusk[seat], seat, meetings, @guests, schedule)
  }

  claim conversions_in(ledger.records)
    == conversions_in(old ledger.records)
      + conversions_due(schedule, @minds_at_dusk, meetings, @guests)
  claim outline_of(ledger.records) == outline_of(old ledger.records)
  claim meetings_in(ledger.records) == meetings_in(old ledger.records)
  claim if are_true_to_board(old ledger.records, ledger.opening, ledger.night) {
    are_true_to_board(ledger.records, ledger.opening, ledger.night)
  }

  for at, watch in schedule.watches {
    invariant meetings_in(ledger.records) == meetings
    invariant every seat in 0..residents {
      @minds[seat].true_strategy()
          == strategy_after(schedule.watches[..at], @minds_at_dusk[seat], seat, meetings, @guests)
        and @minds[seat].memory_list() == (old @minds)[seat].memory_list()
    }

    invariant conversions_in(ledger.records)
      == conversions_in(old ledger.records)
        + copies_due(schedule.watches[..at], @minds_at_dusk, meetings, @guests)

    if is_present(@guests, watch.neighbor)
        and @earnings[watch.neighbor] > @earnings[watch.watcher]
        and @minds[watch.watcher].imitate(glimpses_of(watch.neighbor, ledger.records)) {
      ledger.record(watch.watcher, :copied(watch.neighbor))
    }
  }

  whim = schedule.whim
  if @minds[whim.resident].adopt(whim.strategy) { ledger.record(whim.resident, :had_whim) }
  for edit mind in @minds { mind.sleep(schedule.night) }
}

// What a watcher saw of a neighbor's meetings, which is the board and how each choice looked.
fn glimpses_of(neighbor: Seat, records: [Record]) -> List<Glimpse> {
  claim result == glimpses_in(meetings_in(records), neighbor)

  records.filter_map(record => {
    if record.who != neighbor { return none }
    :was_asked(meeting) = record.event else return none
    Glimpse {
      sight: Sight {
        own_standing: meeting.own_standing,
        asker_name: repute(meeting.asker_standing),
      },
      seen_as: meeting.seen_as,
    }
  })
}
