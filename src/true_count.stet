// What a round's saved rows say, and what it means for an outcome to be their true count. None of
// this runs. `State.rules` has that proved of every outcome that a call or a job saves.
import server/private_rows { Private }
import ../share/group { Group }
import ../share/outcome { Outcome }
import ../share/question { Question }
import ./counting
import ./state { Ballot, State }

pub spec fn is_count_of(outcome: Outcome, db: State, round: Int) -> Bool {
  any questions: List<Question> {
    are_on_the_ballot(questions, db, round)
      and is_count_of_rows(outcome, questions, ballots_in(db, round))
  }
}

// This is opaque, and doesn't ask that the count return, so that the proofs of the rules needn't
// look inside the count.
pub spec fn is_count_of_rows(outcome: Outcome, questions: [Question], ballots: [Ballot]) -> Bool {
  opaque
  questions.all_distinct(question => question.id)
    and max(questions.size, ballots.size) <= Size.max_items()
    and if counting.count(questions, ballots) returns counted { identical(outcome, counted) }
}

pub spec fn accepted_in(db: State, round: Int) -> List<Question> {
  db.questions.entries()
    .filter(row => row.0.0 == round)
    .filter(row => row.1.status == :accepted)
    .map(row => Question { id: row.0.1, round, wording: row.1.wording })
}

// They're the round's accepted questions, each once, and oldest first.
pub spec fn are_on_the_ballot(questions: [Question], db: State, round: Int) -> Bool {
  is_permutation(questions, accepted_in(db, round)) and every i in 1..questions.size {
    age_of(db, round, questions[i - 1].id) <= age_of(db, round, questions[i].id)
  }
}

// The earliest id among a question's own and those of the suggestions that are merged into it.
pub spec fn age_of(db: State, round: Int, id: Text) -> Text {
  family = db.questions.entries().filter(row => {
    row.0.0 == round and (row.0.1 == id or row.1.status == :merged(id))
  })

  family.first()?.0.1 else id
}

pub spec fn all_have_homes(db: State) -> Bool {
  every key: (Int, Text) {
    if db.questions.row(key)?.status is some(:merged(home_id)) {
      db.questions.row((key.0, home_id))?.status == :accepted
    }
  }
}

pub spec fn merged_count(db: State, round: Int, id: Text) -> Int {
  db.questions.entries().filter(row => row.0.0 == round).count(row => row.1.status == :merged(id))
}

pub spec fn ballots_in(db: State, round: Int) -> List<Ballot> {
  db.ballots.entries().filter(row => row.0.0 == round).map(row => opened(row.1))
}

pub spec fn ballot_of(db: State, round: Int, user_id: Str) -> Ballot? {
  opened(try db.ballots.row((round, user_id)))
}

spec fn opened(stored: Private<Ballot>) -> Ballot {
  claim identical(stored.read(private_rows.read_as(stored.owner)), some(result))

  stored.read(private_rows.read_as(stored.owner)) else Ballot { group: :patients }
}

// A walk of one round's rows gives just those of the table's `entries`, in the same order.
pub proof fn are_rows_of<Row: Exact>(
  round: Int,
  walked: [((Int, Text), Row)],
  entries: [((Int, Text), Row)],
) {
  require walked.strictly_sorted((a, b) => a.0 < b.0)
    and entries.strictly_sorted((a, b) => a.0 < b.0)
  require every row in walked {
    row.0.0 == round and any other in entries { identical(row, other) }
  }

  require every row in entries {
    row.0.0 != round or any other in walked { identical(row, other) }
  }

  claim identical(walked, entries.filter(row => row.0.0 == round))

  proof same_members_sorted(walked, entries.filter(row => row.0.0 == round), (a, b) => a.0 < b.0)
}

// The index that the turnout reads has one entry for each of the round's voters in a group.
pub proof fn index_has_the_voters(db: State, round: Int, group: Group) {
  spec indexed = db.ballots.rows_with(it => it.voters, (round, Int(group)))
  claim indexed.size() == counting.voters_in(group, ballots_in(db, round))

  prove every key: (Int, Text) {
    indexed.has(key)
      == (key.0 == round
        and db.ballots.row(key) is some(stored)
        and opened(stored).group == group
        and opened(stored).picks.size > 0)
  }

  rows = db.ballots.entries().filter(row => row.0.0 == round)
  voting = rows.filter(row => opened(row.1).group == group and opened(row.1).picks.size > 0)
  prove voting.size == counting.voters_in(group, ballots_in(db, round))
  prove db.ballots.entries().all_distinct(row => row.0)
  prove voting.all_distinct(row => row.0)
  prove every row in voting { indexed.has(row.0) }
  prove every key in indexed.keys() {
    any row in voting { row.0 == key }
  }

  proof pigeonhole(voting, row => row.0, indexed.keys())
  proof pigeonhole(indexed.keys(), key => key, voting.map(row => row.0))
}
