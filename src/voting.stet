// How a coordinator opens the vote, and how it closes.
import calls { Seen }
import server/backend { Now, Staff, Tx }
import server/jobs
import ../share/question { Question }
import ../share/round { Round }
import ./access
import ./repeats
import ./rounds
import ./rules
import ./saved_outcome { SavedOutcome }
import ./state { database, SavedRound, State }
import ./true_count

const longest_vote = 366 * 24h

// `ballot` is the list of questions that the coordinator saw, which can't be changed afterward.
export mutation open(
  _: Staff,
  now: Now,
  edit db: State,
  round: Int,
  ballot: Seen<List<Question>>,
  closes_at: Moment,
) {
  claim if succeeds { rules.votes_open_without_repeats(old db, db) }

  saved = rounds.find(db, round)
  if saved.stage is not :collecting { fail calls.invalid("Voting has already been opened.") }
  if not db.questions_with(round, :waiting).is_empty() {
    fail calls.invalid("Some suggestions are still waiting. Accept or decline them first.")
  }

  listed = db.on_the_ballot(round)
  ballot.check_unchanged(listed, message: "The ballot has changed. Look it over, and try again.")
  if listed.size < 2 { fail calls.invalid("A ballot needs at least two questions.") }

  // Every accepted question is in that list, so none is left out of the check.
  prove every id: Text {
    if db.questions.row((round, id)) is some(row) and row.status is :accepted {
      true_count.accepted_in(db, round).any(it => it.id == id and it.wording == row.wording)
    }
  }

  repeats.check_no_repeats(listed)
  check_deadline(closes_at, now)

  // A stop ends with the collecting, so it isn't published with the round.
  db.rounds.put(round, SavedRound {
    ..saved,
    stage: :voting(closes_at),
    are_suggestions_stopped: false,
  })
}

export mutation move_deadline(
  _: Staff,
  now: Now,
  edit db: State,
  seen: Seen<Round>,
  closes_at: Moment,
) {
  number = seen.value.number
  saved = rounds.find(db, number)
  check_open(saved, now)
  seen.check_unchanged(rounds.shown(number, saved))
  check_deadline(closes_at, now)
  db.rounds.put(number, SavedRound { ..saved, stage: :voting(closes_at) })
}

export mutation close_early(_: Staff, now: Now, edit db: State, seen: Seen<Round>) {
  number = seen.value.number
  saved = rounds.find(db, number)
  check_open(saved, now)
  seen.check_unchanged(rounds.shown(number, saved))
  if db.turnout(number).total() == 0 { fail calls.invalid("Nobody has voted yet.") }
  close(edit db, number, saved)
}

// This runs until the server stops. A vote that was due while it was down is closed as it starts.
pub fn close_at_deadlines() {
  jobs.when_due(database, db => db.rounds.times(it => it.deadline), close_if_due)
}

fn close_if_due(edit db: State, edit tx: Tx, number: Int) {
  saved = db.rounds.get(number) else return
  if saved.stage is :voting(closes_at) and closes_at <= tx.now { close(edit db, number, saved) }
}

fn close(edit db: State, number: Int, saved: SavedRound) {
  db.rounds.put(number, SavedRound { ..saved, stage: :closed })
  db.outcomes.insert(number, SavedOutcome { outcome: access.count_ballots(db, number) })
}

pub fn check_open(round: SavedRound, now: Moment) {
  if round.stage is :collecting { fail calls.invalid("Voting hasn't opened yet.") }
  if round.stage is :canceled { fail calls.invalid("This round was canceled.") }
  if not round.stage.is_open_at(now) { fail calls.invalid("Voting has closed.") }
}

fn check_deadline(closes_at: Moment, now: Moment) {
  if closes_at <= now {
    fail calls.invalid("That day has passed. Choose a later one.")
  }

  if closes_at > now + longest_vote { fail calls.invalid("Choose a day within the next year.") }
}
