// A candidate is a question that's waiting or on the ballot. A merge or a Decline sends each as the
// coordinator saw it, and is refused if it's no longer so.
import ../share/question { Question }
import ./state { State }

// All that a coordinator goes by in ticking a question, choosing it as the home or declining it.
pub data Candidate { question: Question, is_on_ballot: Bool, merged_ids: List<Text> = [] }

// Returns none unless that question is a candidate.
pub fn find(db: State, round: Int, id: Str) -> Candidate? {
  saved = try db.questions.get((round, id))
  if not saved.status.is_candidate() { return none }
  Candidate {
    question: saved.shown(round, id),
    is_on_ballot: saved.status is :accepted,
    merged_ids: db.merged_into(round, id),
  }
}

// It has the words and the status that were seen, and just those suggestions are merged into it.
pub spec fn is_as_seen(db: State, round: Int, seen: Candidate) -> Bool {
  db.questions.row((round, seen.question.id)) is some(saved)
    and saved.wording == seen.question.wording
    and (if seen.is_on_ballot { saved.status is :accepted } else { saved.status is :waiting })
    and every id: Text {
      seen.merged_ids.has(id)
        == (db.questions.row((round, id))?.status == :merged(seen.question.id))
    }
}
