// What coordinators do with questions. They aren't told who suggested one.
import calls { Edit, Seen }
import server/backend { Staff, Tx }
import ../share/question { erased_in_place_text, Question, Reason, Wording }
import ./candidates { Candidate }
import ./erasing
import ./merging
import ./repeats
import ./rounds
import ./state { SavedQuestion, SavedRound, State }

export query waiting(_: Staff, db: State, round: Int) -> List<Question> {
  db.questions_with(round, :waiting)
}

// Voting can't open while a suggestion is waiting, so a member who kept sending them could hold it
// up.
export mutation set_stopped(_: Staff, edit db: State, round: Int, is_stopped: Bool) {
  claim succeeds == ((old db).rounds.row(round)?.stage == :collecting)
  claim if succeeds { db.rounds.row(round)?.are_suggestions_stopped == is_stopped }

  rounds.check_collecting(db, round)
  db.rounds.put(round, SavedRound { ..rounds.find(db, round), are_suggestions_stopped: is_stopped })
}

// For a question that came by post or at a meeting. It goes straight on the ballot.
export mutation add(_: Staff, edit db: State, edit tx: Tx, round: Int, wording: Wording) {
  rounds.check_collecting(db, round)
  repeats.check_not_listed(db, round, wording)
  db.questions.insert((round, tx.new_id()), SavedQuestion.listed(wording))
}

export mutation reword(
  _: Staff,
  edit db: State,
  round: Int,
  id: Text,
  change: Edit<Wording>,
) -> Wording {
  saved = still_open(db, round, id)
  wording = change.over(saved.wording)
  if saved.status is :accepted { repeats.check_not_listed(db, round, wording, except: id) }
  db.questions.put((round, id), SavedQuestion { ..saved, wording })
  wording
}

// `seen` makes sure that the wording that goes on the ballot is the one that was read.
export mutation accept(_: Staff, edit db: State, seen: Seen<Question>) {
  Question { round, id, .. } = seen.value
  saved = still_open(db, round, id)
  seen.check_unchanged(saved.shown(round, id))
  repeats.check_not_listed(db, round, saved.wording, except: id)
  db.questions.put((round, id), SavedQuestion { ..saved, status: :accepted })
}

// This also takes an accepted question off the ballot, and what was merged into it waits again.
// Declining it for personal details erases its copies first, so those don't come back. `id` is
// for the log, which doesn't look as deep as the one in `seen`.
export mutation decline(
  _: Staff,
  edit db: State,
  edit tx: Tx,
  id: Text,
  seen: Seen<Candidate>,
  reason: Reason,
) {
  spec chosen = seen.value.question
  claim if succeeds {
    (old db).rounds.row(chosen.round)?.stage == :collecting
      and id == chosen.id
      and candidates.is_as_seen(old db, chosen.round, seen.value)
  }

  claim if fails { identical(db.questions, (old db).questions) }
  claim if succeeds {
    every key: (Int, Text) {
      if key.0 == chosen.round
          and (old db).questions.row(key) is some(was)
          and was.status == :merged(chosen.id) {
        is_erased = reason is :personal and erasing.is_copy(was, chosen.wording)
        db.questions.row(key) is some(now)
          and if is_erased {
            now.status == :declined(:personal) and now.author_id == was.author_id
          } else {
            merging.is_sent_back(was, now)
          }
      } else if key == (chosen.round, chosen.id) {
        db.questions.row(key) == (old db).questions.row(key)?.declined(reason)
      } else if reason is :personal {
        erasing.is_erased_if_reached(old db, db, key, chosen.wording, (old tx).now)
      } else {
        identical(db.questions.row(key), (old db).questions.row(key))
      }
    }
  }

  claim if succeeds and reason is :personal {
    every number: Int {
      erasing.is_outcome_erased_where_reached(old db, db, number, chosen.wording, (old tx).now)
    }
  } else {
    identical(db.outcomes, (old db).outcomes)
  }

  round = seen.value.question.round
  saved = still_open(db, round, id)
  seen.check_unchanged(
    candidates.find(db, round, id) else panic("it's still open"),
    message: "That question has changed since you pressed Decline, so it wasn't declined. Cancel, look it over, and press Decline again if it should still go.",
  )
  if reason is :personal { erasing.erase_everywhere(edit db, edit tx, saved) }
  merging.send_all_back(edit db, round, id)
  db.questions.put((round, id), saved.declined(reason))
}

// Erases a merged suggestion's words, while its round is collecting. It stays merged.
export mutation erase_merged(_: Staff, edit db: State, edit tx: Tx, seen: Seen<Question>) {
  spec chosen = (seen.value.round, seen.value.id)
  claim if succeeds {
    db.questions.row(chosen)?.wording.text == erased_in_place_text
  }

  claim every key: (Int, Text) {
    if succeeds {
      erasing.is_erased_if_reached(old db, db, key, seen.value.wording, (old tx).now)
    } else {
      identical(db.questions.row(key), (old db).questions.row(key))
    }
  }

  Question { round, id, .. } = seen.value
  saved = merging.still_merged(db, round, id)
  seen.check_unchanged(saved.shown(round, id))
  erasing.erase_everywhere(edit db, edit tx, saved)
}

// Erases the words of a question whose voting has closed, with those of all that was merged into
// it. The id is enough to go by, since nothing but an erasure can have changed them since they were
// seen.
export mutation erase(_: Staff, edit db: State, edit tx: Tx, round: Int, id: Text) {
  // It's refused only for these reasons, so any question of any result can be erased.
  claim succeeds
    == ((old db).rounds.row(round)?.stage is some(:closed | :published(_))
      and (old db).questions.row((round, id))?.status == :accepted)

  // That question loses its words, in its own row and in the outcome.
  claim if succeeds {
    db.questions.row((round, id))?.wording.text == erased_in_place_text
      and db.outcomes.row(round) is some(saved)
      and every standing in saved.outcome.standings {
        standing.question.id != id or standing.question.wording.text == erased_in_place_text
      }
  }

  // So does all that was merged into it.
  claim if succeeds {
    every other: Text {
      if (old db).questions.row((round, other))?.status == :merged(id) {
        db.questions.row((round, other))?.wording.text == erased_in_place_text
      }
    }
  }

  claim every key: (Int, Text) {
    if succeeds and (old db).questions.row((round, id)) is some(was) {
      erasing.is_erased_if_reached(old db, db, key, was.wording, (old tx).now)
    } else {
      identical(db.questions.row(key), (old db).questions.row(key))
    }
  }

  stage = rounds.find(db, round).stage
  if stage is :canceled { fail calls.invalid("This round was canceled.") }
  if stage is :collecting | :voting(_) {
    fail calls.invalid("A question can only be erased from a list once voting has closed.")
  }

  chosen = db.questions.get((round, id)) else fail not_on_the_ballot()
  if chosen.status is not :accepted { fail not_on_the_ballot() }
  if not db.outcomes.has(round) { panic("voting never closes without an outcome") }
  erasing.erase_everywhere(edit db, edit tx, chosen)
}

fn not_on_the_ballot() -> calls.CallError { calls.not_found("That question isn't on the ballot.") }

// Returns a question that a coordinator can still do something about.
fn still_open(db: State, round: Int, id: Str) -> SavedQuestion {
  rounds.check_collecting(db, round)
  saved = db.questions.get((round, id)) else fail calls.not_found("That question was withdrawn.")
  if saved.status is :declined(_) {
    fail calls.invalid("That question has already been declined.")
  }

  if saved.status is :merged(_) {
    fail calls.invalid("That question has been merged into another.")
  }

  saved
}
