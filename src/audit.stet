// What it means for a night's records to be true to the board. Only claims use this module, and it
// calls none of the code that it judges.
import ./events { is_basis_of, Mark, Meeting }
import ./ledger { Board, give_undeserved_name, marks_after, points_of, Record }
import ./seats { residents }

// `opening` is the board as the last night left it.
pub spec fn are_true_to_board(records: [Record], opening: Board, night: Int) -> Bool {
  last = records.last() else return true
  earlier = records[..records.size - 1]
  are_true_to_board(earlier, opening, night) and is_true_after(earlier, last, opening, night)
}

spec fn is_true_after(earlier: [Record], record: Record, opening: Board, night: Int) -> Bool {
  match record.event {
    :was_asked(meeting) => is_true_meeting(
      record.who,
      meeting,
      own_marks: marks_after(opening, night, earlier, record.who),
      asker_marks: marks_after(opening, night, earlier, meeting.asker),
    )

    // A report comes straight after its meeting, and has the standings from before that.
    :made_report(report) => {
      earlier.last() is some(Record { who: asked, event: :was_asked(meeting), .. })
        and (record.who, report.own_standing) == (meeting.asker, meeting.asker_standing)
        and (report.other, report.other_standing) == (asked, meeting.own_standing)
        and is_basis_of(report.basis, meeting)
    }

    // Its other side comes next, and has the same facts.
    :was_reported(report) => {
      earlier.last() is some(Record { who: reporter, event: :made_report(made), .. })
        and (record.who, report.own_standing) == (made.other, made.other_standing)
        and (report.other, report.other_standing) == (reporter, made.own_standing)
        and report.basis == made.basis
    }
    :expired(_) | :copied(_) | :had_whim => true
  }
}

pub spec fn is_true_meeting(
  asked: Int,
  meeting: Meeting,
  own_marks: [Mark],
  asker_marks: [Mark],
) -> Bool {
  opaque

  is_shunning = meeting.choice is :refused and asked < residents and meeting.asker < residents
  meeting.own_standing == points_of(own_marks)
    and meeting.asker_standing == points_of(asker_marks)
    and meeting.is_wrongful_shunning == (is_shunning and give_undeserved_name(asker_marks))
}
