// What coordinators do with questions. They aren't told who suggested one.
import calls { Edit, Seen }
import server/backend { Staff, Tx }
import ../share/question { Question, Reason, removed_text, Wording }
import ./erasing {
  answered_copies, have_same_words, ids_with_words, merged_into_any, remove_words, without_words,
}
import ./merging
import ./questions
import ./rounds
import ./saved_outcome { SavedOutcome }
import ./state { SavedQuestion, SavedRound, State }

export query waiting(_: Staff, db: State, round: Int) -> List<Question> {
  db.questions_with(round, :waiting)
}

// Voting can't open while a suggestion is waiting, so a member who kept sending them could hold it
// up.
export mutation set_stopped(_: Staff, edit db: State, round: Int, is_stopped: Bool) {
  claim succeeds == ((old db).rounds.row(round)?.stage == :collecting)
  claim if succeeds { db.rounds.row(round)?.are_suggestions_stopped == is_stopped }

  questions.check_collecting(db, round)
  db.rounds.put(round, SavedRound { ..rounds.find(db, round), are_suggestions_stopped: is_stopped })
}

// For a question that came by post or at a meeting. It goes straight on the ballot.
export mutation add(_: Staff, edit db: State, edit tx: Tx, round: Int, wording: Wording) {
  questions.check_collecting(db, round)
  questions.check_not_listed(db, round, wording)
  db.questions.insert((round, tx.new_id()), SavedQuestion.listed(wording))
}

export mutation reword(
  _: Staff,
  edit db: State,
  round: Int,
  id: Text,
  change: Edit<Wording>,
) -> Wording {
  saved = still_open(db, round, id)
  wording = change.over(saved.wording)
  if saved.status is :accepted { questions.check_not_listed(db, round, wording, except: id) }
  db.questions.put((round, id), SavedQuestion { ..saved, wording })
  wording
}

// `seen` makes sure that the wording that goes on the ballot is the one that was read.
export mutation accept(_: Staff, edit db: State, seen: Seen<Question>) {
  Question { round, id, .. } = seen.value
  saved = still_open(db, round, id)
  seen.check_unchanged(saved.shown(round, id))
  questions.check_not_listed(db, round, saved.wording, except: id)
  db.questions.put((round, id), SavedQuestion { ..saved, status: :accepted })
}

// This also takes an accepted question off the ballot, and what was merged into it waits again.
// Declining it for personal details erases its copies first, so those don't come back.
export mutation decline(
  _: Staff,
  edit db: State,
  edit tx: Tx,
  seen: Seen<Question>,
  reason: Reason,
) {
  claim if succeeds {
    every other: Text {
      if (old db).questions.row((seen.value.round, other)) is some(was)
          and was.status == :merged(seen.value.id) {
        db.questions.row((seen.value.round, other)) is some(now)
          and if reason is :personal
              and have_same_words(old db, seen.value.round, other, seen.value.id) {
                now.status == :declined(:personal)
              } else {
                merging.is_sent_back(was, now)
              }
      }
    }
  }

  Question { round, id, .. } = seen.value
  saved = still_open(db, round, id)
  seen.check_unchanged(saved.shown(round, id))
  if reason is :personal {
    remove_words(edit db, edit tx, round, answered_copies(db, round, [Text(id)]) + [Text(id)])
  }

  merging.send_all_back(edit db, round, id)
  db.questions.put((round, id), saved.declined(reason))
}

// Takes a merged suggestion's words out of a round that's collecting. It stays merged.
export mutation erase_merged(_: Staff, edit db: State, edit tx: Tx, seen: Seen<Question>) {
  spec chosen = (seen.value.round, seen.value.id)
  claim if succeeds { db.questions.row(chosen)?.wording.text == removed_text }

  // Nothing is answered or moved by it, and only a merged or declined copy loses its words too.
  claim every key: (Int, Text) {
    db.questions.row(key)?.status == (old db).questions.row(key)?.status
      and (identical(db.questions.row(key), (old db).questions.row(key))
        or (key.0 == chosen.0
          and (old db).questions.row(key)?.status is some(:merged(_) | :declined(_))
          and have_same_words(old db, key.0, key.1, chosen.1)))
  }

  Question { round, id, .. } = seen.value
  saved = merging.still_merged(db, round, id)
  seen.check_unchanged(saved.shown(round, id))
  remove_words(edit db, edit tx, round, answered_copies(db, round, [Text(id)]))
}

// Takes a question's words out of a round whose voting has closed, with those of all that was
// merged into it. The id is enough to go by, since nothing else can have changed them since they
// were seen.
export mutation erase(_: Staff, edit db: State, edit tx: Tx, round: Int, id: Text) {
  // It's refused only for these reasons, so any question of any result can be erased.
  claim succeeds
    == ((old db).rounds.row(round)?.stage is some(:closed | :published(_))
      and (old db).questions.row((round, id))?.status == :accepted)

  // That question loses its words, in its own row and in the outcome.
  claim if succeeds {
    db.questions.row((round, id))?.wording.text == removed_text
      and db.outcomes.row(round) is some(saved)
      and every standing in saved.outcome.standings {
        standing.question.id != id or standing.question.wording.text == removed_text
      }
  }

  // So does all that was merged into it.
  claim if succeeds {
    every other: Text {
      if (old db).questions.row((round, other))?.status == :merged(id) {
        db.questions.row((round, other))?.wording.text == removed_text
      }
    }
  }

  // Nothing changes in another round. A question with other words only changes if it's off the
  // ballot, and has the words of a suggestion that was merged into the erased question or its copy.
  claim every key: (Int, Text) {
    identical(db.questions.row(key), (old db).questions.row(key))
      or (key.0 == round and have_same_words(old db, round, key.1, id))
      or (key.0 == round and (old db).questions.row(key)?.status != :accepted and any merged: Text {
        (old db).questions.row((round, merged))?.status is some(:merged(home_id))
          and have_same_words(old db, round, home_id, id)
          and have_same_words(old db, round, key.1, merged)
      })
  }

  claim db.outcomes.differs_only_at((old db).outcomes, round)

  stage = rounds.find(db, round).stage
  if stage is :canceled { fail calls.invalid("This round was canceled.") }
  if stage is :collecting | :voting(_) {
    fail calls.invalid("A question can only be erased from a list once voting has closed.")
  }

  chosen = db.questions.get((round, id)) else fail not_on_the_ballot()
  if chosen.status is not :accepted { fail not_on_the_ballot() }

  copies = ids_with_words(db, round, chosen.wording)
  ids = copies + answered_copies(db, round, merged_into_any(db, round, copies))
  remove_words(edit db, edit tx, round, ids)
  counted = db.outcomes.get(round) else panic("voting never closes without an outcome")
  db.outcomes.put(round, SavedOutcome { outcome: without_words(counted.outcome, ids) })
}

fn not_on_the_ballot() -> calls.CallError { calls.not_found("That question isn't on the ballot.") }

// Returns a question that a coordinator can still do something about.
fn still_open(db: State, round: Int, id: Str) -> SavedQuestion {
  questions.check_collecting(db, round)
  saved = db.questions.get((round, id)) else fail calls.not_found("That question was withdrawn.")
  if saved.status is :declined(_) {
    fail calls.invalid("That question has already been declined.")
  }

  if saved.status is :merged(_) {
    fail calls.invalid("That question has been merged into another.")
  }

  saved
}
