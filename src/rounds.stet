// Starting a round, describing it and canceling it.
import calls { Edit, Seen }
import server/backend { Staff, Tx, User }
import ../share/round { Details, Round }
import ./state { SavedQuestion, SavedRound, State }

export query latest(_: User, db: State) -> Round? { shown_latest(db) }

// The same, for a screen that should refuse anyone but a coordinator.
export query to_coordinate(_: Staff, db: State) -> Round? { shown_latest(db) }

// With `keeps_questions`, the round begins with the last one's ballot, in the same order, apart
// from any question that was erased. Nothing is merged into them.
export mutation start(
  _: Staff,
  edit db: State,
  edit tx: Tx,
  details: Details,
  keeps_questions: Bool = false,
) {
  if db.latest_round() is some(last) and not last.stage.is_finished() {
    fail calls.invalid("“{last.details.title}” is still under way, so a new round can't start.")
  }

  number = db.rounds.size() + 1
  db.rounds.insert(number, SavedRound { details })
  if not keeps_questions { return }
  for question in db.on_the_ballot(number - 1) {
    // Questions are only added, and only to the new round's ballot.
    invariant every key: (Int, Text) {
      (key.0 == number
          and (old db).questions.row(key) is none
          and db.questions.row(key)?.status == :accepted)
        or identical(db.questions.row(key), (old db).questions.row(key))
    }

    if question.wording.is_erased_in_place() { continue }
    db.questions.insert((number, tx.new_id()), SavedQuestion.listed(question.wording))
  }
}

// This is the way out of a vote that was opened by mistake, or in which nobody took part.
export mutation cancel(_: Staff, edit db: State, seen: Seen<Round>) {
  number = seen.value.number
  saved = find(db, number)
  if saved.stage is :collecting {
    fail calls.invalid("Voting hasn't opened, so you can still change anything about this round.")
  }

  if saved.stage.is_finished() { fail calls.invalid("This round is already over.") }
  seen.check_unchanged(shown(number, saved))
  db.rounds.put(number, SavedRound { ..saved, stage: :canceled })
}

export mutation describe(_: Staff, edit db: State, number: Int, change: Edit<Details>) -> Details {
  var round = find(db, number)
  round.details = change.over(round.details)
  db.rounds.put(number, round)
  round.details
}

pub fn find(db: State, number: Int) -> SavedRound {
  db.rounds.get(number) else fail calls.not_found("There's no such round.")
}

pub fn check_collecting(db: State, round: Int) {
  if find(db, round).stage is not :collecting {
    fail calls.invalid("This round has stopped collecting questions, so they can't change now.")
  }
}

pub fn shown(number: Int, saved: SavedRound) -> Round {
  SavedRound { details, stage, are_suggestions_stopped } = saved
  Round { number, details, stage, are_suggestions_stopped }
}

fn shown_latest(db: State) -> Round? { shown(db.rounds.size(), try db.latest_round()) }
