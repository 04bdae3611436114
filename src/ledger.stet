// Standings, and the record of how they change. Only this module can give or remove a mark.
import server/store
import ./events { deserves_penalty, Event, Mark }
import ./policy { Act, covers, Deed, is_first_to_cover, Policy }
import ./seats { is_resident, Seat, seats }

// The marks that haven't expired, for each seat.
pub type Board { pub readonly marks: [List<Mark>; seats] }
pub Board is store.Row
pub Board is Equal

pub fn Board.new() -> Board {
  claim every seat in 0..seats { result.standing(seat) == 0 }

  Board { marks: [List<Mark>(); seats] }
}

fn total(marks: [Mark]) -> Int { marks.sum(mark => Int(mark.points)) }

pub fn Board.standing(self, seat: Seat) -> Int { total(@marks[seat]) }

pub spec fn points_of(marks: [Mark]) -> Int { marks.sum(mark => Int(mark.points)) }

// Whether these marks give a bad name that they wouldn't without the undeserved penalties.
pub spec fn give_undeserved_name(marks: [Mark]) -> Bool {
  undeserved = marks.sum(mark => {
    if mark.points < 0 and not mark.is_for_fault { Int(mark.points) } else { 0 }
  })

  points_of(marks) < 0 and points_of(marks) - undeserved >= 0
}

pub fn Board.is_wronged(self, seat: Seat) -> Bool {
  claim result == give_undeserved_name(@marks[seat])

  // The next two follow from the claim above. They name the harms without its spec function, so
  // they would catch a slip that was made both there and here.

  // Someone who deserved every mark is never counted as wronged.
  claim if @marks[seat].all(mark => mark.is_for_fault) { not result }

  // The bad name of someone who did no wrong is never overlooked.
  claim if @marks[seat].all(mark => not mark.is_for_fault) { result == (@standing(seat) < 0) }

  deserved = @marks[seat].sum(mark => {
    if mark.points > 0 or mark.is_for_fault { Int(mark.points) } else { 0 }
  })

  @standing(seat) < 0 <= deserved
}

// One event, the mark that it earned if any, and the standing that it left them with.
pub data Record { who: Seat, event: Event, mark: Mark?, standing: Int }

// How far this record moved their standing.
pub fn Record.change(self) -> Int {
  if @mark is some(given) { return given.points }
  if @event is :expired(gone) { -gone.points } else { 0 }
}

pub spec fn total_change(records: [Record], seat: Int) -> Int {
  records.sum(record => if record.who == seat { record.change() } else { 0 })
}

// The deed and the two names that README.md says are put to the rules. It's written apart from
// `Event.act`, so that a slip there can't change the claims too.
pub spec fn judged_as(event: Event) -> Act? {
  match event {
    :was_asked(meeting) if meeting.is_witnessed => match meeting.seen_as {
      :helped => act_between(:helped, meeting.own_standing, meeting.asker_standing)
      :refused => act_between(:refused, meeting.own_standing, meeting.asker_standing)
    }
    :made_report(report) => act_between(:made_report, report.own_standing, report.other_standing)
    :was_reported(report) => act_between(:was_reported, report.own_standing, report.other_standing)
    else => none
  }
}

spec fn act_between(deed: Deed, own_standing: Int, other_standing: Int) -> Act {
  Act {
    deed,
    own: if own_standing >= 0 { :good } else { :bad },
    other: if other_standing >= 0 { :good } else { :bad },
  }
}

// Whether the record at position `at` of a night has just the mark that the policy calls for.
pub spec fn is_lawful(record: Record, at: Int, night: Int, policy: Policy) -> Bool {
  act = judged_as(record.event) else return record.mark is none
  mark = record.mark else return every i, rule in policy.rules {
    if is_first_to_cover(policy.rules, i, act) { rule.points == 0 }
  }

  is_first_to_cover(policy.rules, mark.rule, act)
    and mark.night == night
    and mark.event == at
    and mark.policy == policy.from_night
    and mark.points == policy.rules[mark.rule].points
    and mark.points != 0
    and mark.is_for_fault == deserves_penalty(record.event)
    and mark.expires
      == night + if is_resident(record.who) { policy.rules[mark.rule].lasts } else { 1 }
}

pub spec fn lasting(marks: [Mark], night: Int) -> [Mark] {
  marks.filter(mark => mark.expires > night)
}

// Someone's marks after a night's expiries and these records: the old ones that last, and the new.
pub spec fn marks_after(opening: Board, night: Int, records: [Record], seat: Seat) -> [Mark] {
  lasting(opening.marks[seat], night) + records.flat_map(record => match record.mark {
    some(given) if record.who == seat => [given]
    else => []
  })
}

pub spec fn expiries_in(records: [Record], seat: Int) -> [Mark] {
  records.flat_map(record => match record.event {
    :expired(gone) if record.who == seat => [gone]
    else => []
  })
}

// Whether each record shows the standing that it left them with.
pub spec fn show_running_totals(records: [Record], opening: Board) -> Bool {
  every at, record in records {
    record.standing == opening.standing(record.who) + total_change(records[..at + 1], record.who)
  }
}

// Whether each mark whose time is up has one record of its expiry, before anything else happens.
pub spec fn begin_with_expiries(records: [Record], opening: Board, night: Int) -> Bool {
  every seat in 0..seats {
    expiries_in(records, seat) == opening.marks[seat].filter(mark => mark.expires <= night)
  }
    and every at in 1..records.size {
      if records[at].event is :expired(_) { records[at - 1].event is :expired(_) }
    }
}

// One night's bookkeeping.
pub type Ledger {
  pub readonly night: Int,
  pub readonly policy: Policy,
  pub readonly opening: Board,
  pub readonly board: Board,
  pub readonly records: List<Record>,

  // Every meeting needs these, and adding up the marks each time would slow a trial down.
  pub readonly standings: [Int; seats],
}
  claim every seat in 0..seats { @standings[seat] == @board.standing(seat) }
  claim every seat in 0..seats {
    @board.standing(seat) == @opening.standing(seat) + total_change(@records, seat)
  }

  claim every at, record in @records { is_lawful(record, at, @night, @policy) }
  claim every seat in 0..seats {
    @board.marks[seat] == marks_after(@opening, @night, @records, seat)
  }
  claim show_running_totals(@records, @opening)
  claim begin_with_expiries(@records, @opening, @night)

// Starts a night by removing the marks whose time is up.
pub fn Ledger.open(night: Int, take policy: Policy, opening: Board) -> Ledger {
  claim result.night == night and result.policy == policy and result.opening == opening
  claim every record in result.records { record.event is :expired(_) }
  claim every seat in 0..seats {
    result.board.marks[seat] == lasting(opening.marks[seat], night)
  }

  var board = copy opening, records = List<Record>()
  for seat in 0..seats {
    invariant show_running_totals(records, opening)
    invariant every other in 0..seats {
      expiries_in(records, other)
        == if other < seat {
          opening.marks[other].filter(mark => mark.expires <= night)
        } else {
          []
        }
    }

    records += expire(edit board.marks[seat], seat, night)
  }

  var standings = [0; seats]
  for seat in 0..seats { standings[seat] = board.standing(seat) }
  Ledger { night, policy, opening, board, records, standings }
}

// Removes one seat's expired marks, and returns a record of each.
fn expire(edit marks: List<Mark>, who: Seat, night: Int) -> List<Record> {
  claim marks == lasting(old marks, night)
  claim every record in result { record.event is :expired(_) and record.mark is none }
  claim every at, record in result {
    record.who == who and record.standing == total(old marks) + total_change(result[..at + 1], who)
  }

  claim every seat in 0..seats {
    expiries_in(result, seat)
      == if seat == who { (old marks).filter(mark => mark.expires <= night) } else { [] }
  }

  claim every seat in 0..seats {
    total_change(result, seat) == if seat == who { total(marks) - total(old marks) } else { 0 }
  }

  var kept = List<Mark>(), records = List<Record>(), standing = total(marks)
  for at, mark in marks {
    invariant standing == total(marks) + total_change(records, who)

    invariant every seat in 0..seats {
      total_change(records, seat)
        == if seat == who {
          kept.sum(one => Int(one.points)) - marks[..at].sum(one => Int(one.points))
        } else {
          0
        }
    }

    if mark.expires > night {
      kept.push(mark)
    } else {
      standing -= mark.points
      records.push(Record { who, event: :expired(mark), mark: none, standing })
    }
  }

  marks = kept
  records
}

// Records an event, and gives the mark that the policy calls for.
pub fn Ledger.record(edit self, who: Seat, event: Event) {
  proved require event is not :expired(_)

  claim @records.last() is some(last)
    and @records == old @records + [last]
    and last.who == who
    and last.event == event

  // The board gains the mark that's in the new record, and is otherwise left alone.
  claim every seat in 0..seats {
    if seat == who and @records.last()?.mark is some(given) {
      @board.marks[seat] == (old @board).marks[seat] + [given]
    } else {
      @board.marks[seat] == (old @board).marks[seat]
    }
  }

  mark = @mark_for(who, event)
  if mark is some(given) {
    @board.marks[who].push(given)
    @standings[who] += given.points
  }

  @records.push(Record { who, event, mark, standing: @standings[who] })
}

fn Ledger.mark_for(self, who: Seat, event: Event) -> Mark? {
  at = try @policy.rule_for(try event.act())
  rule = @policy.rules[at]
  if rule.points == 0 { return none }

  Mark {
    night: @night,
    event: @records.size,
    policy: @policy.from_night,
    rule: at,
    points: rule.points,
    // A visitor's marks leave with them, so that the bed's next guest starts clean.
    expires: @night + if is_resident(who) { rule.lasts } else { 1 },
    is_for_fault: event.is_fault(),
  }
}
