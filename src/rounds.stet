// Starting a round, and moving it from stage to stage.
import calls { Edit }
import server/backend { Staff, User }
import ../share/round { Details, Round }
import ./state { SavedRound, State }

export query latest(_: User, db: State) -> Round? { shown_latest(db) }

// The same, for a screen that should refuse anyone but a coordinator.
export query to_coordinate(_: Staff, db: State) -> Round? { shown_latest(db) }

export mutation start(_: Staff, edit db: State, details: Details) {
  if db.latest_round() is some(last) and not last.stage.is_finished() {
    fail calls.invalid("“{last.details.title}” is still under way, so a new round can't start.")
  }

  db.rounds.insert(db.rounds.size() + 1, SavedRound { details })
}

export mutation describe(_: Staff, edit db: State, number: Int, change: Edit<Details>) -> Details {
  var round = find(db, number)
  round.details = change.over(round.details)
  db.rounds.put(number, round)
  round.details
}

pub fn find(db: State, number: Int) -> SavedRound {
  db.rounds.get(number) else fail calls.not_found("There's no such round.")
}

pub fn shown(number: Int, saved: SavedRound) -> Round {
  Round { number, details: saved.details, stage: saved.stage }
}

fn shown_latest(db: State) -> Round? { shown(db.rounds.size(), try db.latest_round()) }
