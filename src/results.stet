// Publishing a round's top ten, and reading it. Anyone may read one that's published, since it's
// meant for researchers and funders.
import calls { Seen }
import server/backend { Now, Staff, User }
import ../share/report { Report }
import ../share/round { Round }
import ./access
import ./comparing
import ./rounds
import ./state { SavedRound, State }
import ./true_count

// Gives the newest first.
export query published(db: State) -> List<Round> by anyone {
  claim succeeds and every round in result {
    round.stage is :published(_) and db.rounds.row(round.number)?.details == round.details
  }

  everything = db.rounds.all().reversed().map(row => rounds.shown(row.key(), row.value()))
  everything.filter(round => round.stage is :published(_))
}

export query report(user: User?, db: State, number: Int) -> Report by anyone {
  // It's refused to exactly those who may not see it, and the others get what was saved.
  spec may_see = db.rounds.row(number) is some(round)
    and round.stage is not :canceled
    and (round.stage is :published(_) or (user is some(asker) and asker.role >= 1))
  claim succeeds == (may_see and db.outcomes.row(number) is not none)
  claim if succeeds { db.outcomes.row(number)?.outcome == result.outcome }
  claim if succeeds {
    every id: Text {
      (result.merged.get(id) else 0) == true_count.merged_count(db, number, id)
    }
  }

  claim if succeeds {
    comparing.is_right_for(result.comparison, db, number, result.outcome)
  }

  outcome =
    access.outcome(db, user, number) else fail calls.not_found("That list hasn't been published.")
  Report {
    round: rounds.shown(number, rounds.find(db, number)),
    outcome,
    merged: merged_counts(db, number),
    comparison: comparing.with_round_before(db, number, outcome),
  }
}

// These needn't be saved with the outcome, since they can't change once voting has opened.
fn merged_counts(db: State, round: Int) -> Map<Text, Int> {
  claim every id: Text {
    (result.get(id) else 0) == true_count.merged_count(db, round, id)
  }

  rows = db.questions.all().under(round).to_list()
  proof true_count.are_rows_of(round, rows, db.questions.entries())
  var counts = Map<Text, Int>()
  for done, (_, saved) in rows {
    invariant every id: Text {
      (counts.get(id) else 0) == rows[..done].count(row => row.1.status == :merged(id))
    }

    if saved.status is :merged(home_id) { counts.get_or_insert(home_id, 0) += 1 }
  }

  counts
}

// `seen` has the round's words, which are published with it.
export mutation publish(_: Staff, now: Now, edit db: State, seen: Seen<Round>) {
  number = seen.value.number
  saved = rounds.find(db, number)
  if saved.stage is :published(_) { return }
  if saved.stage is :canceled { fail calls.invalid("This round was canceled.") }
  if saved.stage is not :closed {
    fail calls.invalid("A list can only be published once its voting has closed.")
  }

  if db.turnout(number).total() == 0 { fail calls.invalid("Nobody voted, so there's no list.") }
  seen.check_unchanged(rounds.shown(number, saved))
  db.rounds.put(number, SavedRound { ..saved, stage: :published(now) })
}
