// Suggesting questions, and reading the ones that have been accepted.
import calls { Edit, Seen }
import server/backend { Tx, User }
import ../share/question { Question, Status, Wording }
import ../share/round { suggestions_closed }
import ./access
import ./repeats
import ./rounds
import ./state { SavedQuestion, State }
import ./true_count

// This keeps one member from burying the coordinators, who have to answer every suggestion.
// They can have more, if some come back from a merge.
const max_waiting = 10

// `home` is the question that it's merged into, if it is.
pub data Suggestion { question: Question, status: Status, home: Question? }

export query accepted(_: User, db: State, round: Int) -> List<Question> {
  claim succeeds
    and if db.rounds.row(round)?.stage == :canceled {
      result.is_empty()
    } else {
      true_count.are_on_the_ballot(result, db, round)
    }

  if not access.shows_questions(db, round) { return [] }
  db.on_the_ballot(round)
}

export query mine(user: User, db: State, round: Int) -> List<Suggestion> {
  claim succeeds and every suggestion in result {
    db.questions.row((round, suggestion.question.id)) is some(saved)
      and saved.author_id == user.id
      and saved.wording == suggestion.question.wording
      and saved.status == suggestion.status
  }

  // The only other words that it gives are the current ones of each merged suggestion's home.
  claim succeeds and every suggestion in result {
    match suggestion.status {
      :merged(home_id) =>
        suggestion.home == db.questions.row((round, home_id))?.shown(round, home_id)
      else => suggestion.home is none
    }
  }

  if not access.shows_questions(db, round) { return [] }
  access.own_questions(db, user, round).map(((id, saved)) => Suggestion {
    question: saved.shown(round, id),
    status: saved.status,
    home: match saved.status {
      :merged(home_id) => db.questions.get((round, home_id))?.shown(round, home_id)
      else => none
    },
  })
}

export mutation suggest(user: User, edit db: State, edit tx: Tx, round: Int, wording: Wording) {
  check_taking_suggestions(db, round)
  repeats.check_not_listed(db, round, wording)
  waiting = access.own_questions(db, user, round).count(((_, saved)) => saved.status is :waiting)
  if waiting >= max_waiting {
    fail calls.invalid(
      "You have {waiting} suggestions waiting. You can add more once they've been read."
    )
  }

  db.questions.insert((round, tx.new_id()), SavedQuestion { author_id: user.id, wording })
}

export mutation reword(
  user: User,
  edit db: State,
  round: Int,
  id: Text,
  change: Edit<Wording>,
) -> Wording {
  var saved = access.own_question(db, user, round, id)
  check_taking_suggestions(db, round)
  if saved.status is not :waiting {
    fail calls.invalid("A coordinator has already answered that suggestion, so it can't change.")
  }

  saved.wording = change.over(saved.wording)
  db.questions.put((round, id), saved)
  saved.wording
}

export mutation withdraw(user: User, edit db: State, seen: Seen<Question>) {
  Question { round, id, .. } = seen.value
  saved = access.own_question(db, user, round, id)
  rounds.check_collecting(db, round)
  if saved.status is :accepted {
    fail calls.invalid("That question has been accepted, so only a coordinator can remove it.")
  }

  seen.check_unchanged(saved.shown(round, id))
  db.questions.remove((round, id))
}

fn check_taking_suggestions(db: State, round: Int) {
  rounds.check_collecting(db, round)
  if rounds.find(db, round).are_suggestions_stopped { fail calls.invalid(suggestions_closed) }
}
