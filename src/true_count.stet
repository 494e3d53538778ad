// What it means for an outcome to be a round's true count, in terms of the saved rows. None of this
// runs. `State.rules` has it proved of every outcome that a call or a job saves.
import server/private_rows { Private }
import ../share/outcome { Outcome }
import ../share/question { Question }
import ./counting
import ./state { Ballot, State }

pub spec fn is_count_of(outcome: Outcome, db: State, round: Int) -> Bool {
  questions = accepted_in(db, round)
  counting.is_oldest_first(questions)
    and identical(outcome, counting.count(questions, ballots_in(db, round)))
}

pub spec fn accepted_in(db: State, round: Int) -> List<Question> {
  db.questions.entries()
    .filter(row => row.0.0 == round)
    .filter(row => row.1.status == :accepted)
    .map(row => Question { id: row.0.1, round, wording: row.1.wording })
}

pub spec fn ballots_in(db: State, round: Int) -> List<Ballot> {
  db.ballots.entries().filter(row => row.0.0 == round).map(row => opened(row.1))
}

spec fn opened(stored: Private<Ballot>) -> Ballot {
  claim identical(stored.read(private_rows.read_as(stored.owner)), some(result))

  stored.read(private_rows.read_as(stored.owner)) else Ballot { group: :patients }
}

// A walk of one round's rows gives just those of the table's `entries`, in the same order.
pub proof fn are_rows_of<Row: Exact>(
  round: Int,
  walked: [((Int, Text), Row)],
  entries: [((Int, Text), Row)],
) {
  require walked.strictly_sorted((a, b) => a.0 < b.0)
    and entries.strictly_sorted((a, b) => a.0 < b.0)
  require every row in walked {
    row.0.0 == round and any other in entries { identical(row, other) }
  }

  require every row in entries {
    row.0.0 != round or any other in walked { identical(row, other) }
  }

  claim identical(walked, entries.filter(row => row.0.0 == round))

  proof same_members_sorted(walked, entries.filter(row => row.0.0 == round), (a, b) => a.0 < b.0)
}
