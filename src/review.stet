// What coordinators do with questions. They aren't told who suggested one.
import calls { Edit, Seen }
import server/backend { Staff, Tx }
import ../share/question { Question, Reason, Wording }
import ./questions
import ./state { erased_text, SavedQuestion, State }

export query waiting(_: Staff, db: State, round: Int) -> List<Question> {
  db.questions_with(round, :waiting)
}

// For a question that came by post or at a meeting. It goes straight on the ballot.
export mutation add(_: Staff, edit db: State, edit tx: Tx, round: Int, wording: Wording) {
  questions.check_collecting(db, round)
  questions.check_not_listed(db, round, wording)
  db.questions.insert((round, tx.new_id()), SavedQuestion.listed(wording))
}

export mutation reword(
  _: Staff,
  edit db: State,
  round: Int,
  id: Text,
  change: Edit<Wording>,
) -> Wording {
  saved = still_open(db, round, id)
  wording = change.over(saved.wording)
  if saved.status is :accepted { questions.check_not_listed(db, round, wording, except: id) }
  db.questions.put((round, id), SavedQuestion { ..saved, wording })
  wording
}

// `seen` makes sure that the wording that goes on the ballot is the one that was read.
export mutation accept(_: Staff, edit db: State, seen: Seen<Question>) {
  Question { round, id, .. } = seen.value
  saved = still_open(db, round, id)
  seen.check_unchanged(saved.shown(round, id))
  questions.check_not_listed(db, round, saved.wording, except: id)
  db.questions.put((round, id), SavedQuestion { ..saved, status: :accepted })
}

// This also takes an accepted question off the ballot.
export mutation decline(_: Staff, edit db: State, seen: Seen<Question>, reason: Reason) {
  Question { round, id, .. } = seen.value
  saved = still_open(db, round, id)
  seen.check_unchanged(saved.shown(round, id))
  wording = if reason is :personal {
    Wording { ..saved.wording, text: erased_text }
  } else {
    saved.wording
  }

  db.questions.put((round, id), SavedQuestion { ..saved, wording, status: :declined(reason) })
}

// Returns a question that a coordinator can still do something about.
fn still_open(db: State, round: Int, id: Str) -> SavedQuestion {
  questions.check_collecting(db, round)
  saved = db.questions.get((round, id)) else fail calls.not_found("That question was withdrawn.")
  if saved.status is :declined(_) {
    fail calls.invalid("That question has already been declined.")
  }

  saved
}
