// Who may see and do what. Queries and mutations get their rows from these functions, and don't
// test the user themselves. What only a coordinator may do is in an export that takes `Staff`.
import calls
import server/backend { User }
import server/private_rows
import ../share/outcome { Outcome }
import ./counting
import ./roles { Role }
import ./state { Ballot, SavedQuestion, State }
import ./true_count

pub fn is_coordinator(user: User) -> Bool { user.role >= Role.coordinator.rank() }
pub fn is_admin(user: User) -> Bool { user.role >= Role.admin.rank() }

// Nobody is shown a canceled round's questions. They can't be reworded, so details that are worded
// out of the next round's copy would still be here.
pub fn shows_questions(db: State, round: Int) -> Bool { db.stage_of(round) != :canceled }

// Gives each with its id, oldest first.
pub fn own_questions(db: State, user: User, round: Int) -> List<(Text, SavedQuestion)> {
  claim every (id, saved) in result {
    identical(db.questions.row((round, id)), some(saved)) and saved.author_id == user.id
  }

  rows = db.questions.all().under(round).to_list()
  prove every row in rows {
    row.0.0 == round and identical(db.questions.row(row.0), some(row.1))
  }

  rows.filter(((_, saved)) => saved.author_id == user.id).map(((key, saved)) => (key.1, saved))
}

// Someone else's gets the same answer as one that doesn't exist.
pub fn own_question(db: State, user: User, round: Int, id: Str) -> SavedQuestion {
  if db.questions.get((round, id)) is some(saved) and saved.author_id == user.id { return saved }
  fail calls.not_found("That isn't one of your suggestions. You may have withdrawn it.")
}

// No role lets anyone read another's ballot.
pub fn own_ballot(db: State, user: User, round: Int) -> Ballot? {
  claim if result is not none { db.ballots.row((round, user.id))?.owner == user.id }
  claim (result is none) == (db.ballots.row((round, user.id)) is none)

  stored = try db.ballots.get((round, user.id))
  stored.read(private_rows.read_as(user.id)) else panic("a ballot is saved under its owner's id")
}

// Anyone may see an outcome once it's published. Until then, only coordinators may, and nobody
// may if its round was canceled.
pub fn outcome(db: State, user: User?, round: Int) -> Outcome? {
  claim if result is not none {
    db.rounds.row(round)?.stage is some(:published(_)) or (user is some(asker) and asker.role >= 1)
  }

  may_preview = user is some(member) and is_coordinator(member) and shows_questions(db, round)
  if may_preview or db.stage_of(round) is some(:published(_)) {
    db.outcomes.get(round)?.outcome
  } else {
    none
  }
}

// This reads everyone's ballots, so it gives only what may be published, and only once they can't
// change. Comparing two counts of an open vote would show what was picked in between.
pub fn count_ballots(db: State, round: Int) -> Outcome {
  proved require db.stage_of(round) == :closed
  claim true_count.is_count_of(result, db, round)

  rows = db.ballots.all().under(round).to_list()
  proof true_count.are_rows_of(round, rows, db.ballots.entries())
  ballots: List<Ballot> = rows.map(((_, stored)) => {
    copy (stored.read(private_rows.read_as(stored.owner)) else panic("that's its owner"))
  })

  prove identical(ballots, true_count.ballots_in(db, round))
  questions = db.on_the_ballot(round)
  counted = counting.count(questions, ballots)
  prove true_count.is_count_of_rows(counted, questions, true_count.ballots_in(db, round))
  counted
}
