// Erasing words that have personal details, from every round that has them. `is_reached` says which
// questions lose them. The code finds those, and then erases each in its own row and in its round's
// outcome.
import server/backend { Tx }
import ../share/outcome { Outcome, Standing }
import ../share/question { erased_in_place_text, Question, Wording }
import ./roles { Role }
import ./same_words { words_of }
import ./saved_outcome { SavedOutcome }
import ./state { SavedQuestion, State }

// ## The rules' terms, which the claims use and the code doesn't

pub spec fn is_copy(saved: SavedQuestion, wording: Wording) -> Bool {
  saved.status != :declined(:personal) and words_of(saved.wording.text) == words_of(wording.text)
}

spec fn have_same_words(db: State, round: Int, id: Text, other_id: Text) -> Bool {
  db.questions.row((round, id)) is some(one)
    and db.questions.row((round, other_id)) is some(other)
    and words_of(one.wording.text) == words_of(other.wording.text)
}

// A merged or declined copy is reached in any round. Once a round's vote is over, so is one on its
// ballot, with the words that were merged into it there, unless those are on the ballot themselves.
spec fn is_reached(db: State, round: Int, id: Text, wording: Wording, now: Moment) -> Bool {
  (some(saved_round), some(saved)) =
    (db.rounds.row(round), db.questions.row((round, id))) else return false
  is_answered = not saved.status.is_candidate() and saved.status != :declined(:personal)
  if not saved_round.stage.is_over_at(now) { return is_answered and is_copy(saved, wording) }
  is_copy(saved, wording)
    or (is_answered and any merged: Text {
      db.questions.row((round, merged))?.status is some(:merged(home_id))
        and db.questions.row((round, home_id)) is some(home)
        and is_copy(home, wording)
        and have_same_words(db, round, id, merged)
    })
}

// A question that's reached has lost its words and nothing else, and any other is as it was.
pub spec fn is_erased_if_reached(
  before: State,
  after: State,
  key: (Int, Text),
  wording: Wording,
  now: Moment,
) -> Bool {
  loses_words_if(is_reached(before, key.0, key.1, wording, now), before, after, key)
}

spec fn loses_words_if(is_erased: Bool, before: State, after: State, key: (Int, Text)) -> Bool {
  if is_erased {
    before.questions.row(key) is some(was)
      and after.questions.row(key)
        == SavedQuestion { ..was, wording: Wording { ..was.wording, text: erased_in_place_text } }
  } else {
    identical(after.questions.row(key), before.questions.row(key))
  }
}

// The same for the rows of a round's outcome.
pub spec fn is_outcome_erased_where_reached(
  before: State,
  after: State,
  round: Int,
  wording: Wording,
  now: Moment,
) -> Bool {
  outcome_loses_words_if(id => is_reached(before, round, id, wording, now), before, after, round)
}

// The outcome keeps its order and its figures. `is_erased` is given a question's id.
spec fn outcome_loses_words_if(
  is_erased: fn(Text) -> Bool,
  before: State,
  after: State,
  round: Int,
) -> Bool {
  was = before.outcomes.row(round) else return after.outcomes.row(round) is none
  after.outcomes.row(round) is some(saved)
    and saved.outcome.voters == was.outcome.voters
    and saved.outcome.standings.size == was.outcome.standings.size
    and every i, standing in was.outcome.standings {
      standing_loses_words_if(is_erased(standing.question.id), standing, saved.outcome.standings[i])
    }
}

spec fn standing_loses_words_if(is_erased: Bool, was: Standing, now: Standing) -> Bool {
  wording = Wording { ..was.question.wording, text: erased_in_place_text }
  if is_erased {
    now == Standing { ..copy was, question: Question { ..was.question, wording } }
  } else {
    now == was
  }
}

// Its vote has closed, and its outcome has the words of its ballot, as the count saves them.
spec fn has_true_list(db: State, round: Int) -> Bool {
  db.rounds.row(round)?.stage is some(:closed | :published(_) | :canceled)
    and db.outcomes.row(round) is some(saved)
    and every standing in saved.outcome.standings {
      db.questions.row((round, standing.question.id)) is some(row)
        and row.status is :accepted
        and row.wording == standing.question.wording
    }
}

// ## Erasing

// `chosen` is the question that a coordinator is erasing or declining. Like any copy, it's left as
// it is if it's a candidate in a round that's under way.
pub fn erase_everywhere(edit db: State, edit tx: Tx, chosen: SavedQuestion) {
  claim every key: (Int, Text) {
    is_erased_if_reached(old db, db, key, chosen.wording, (old tx).now)
  }

  claim every round: Int {
    is_outcome_erased_where_reached(old db, db, round, chosen.wording, (old tx).now)
  }

  // No list whose vote had closed still shows the words.
  claim every round: Int {
    if has_true_list(old db, round) and db.outcomes.row(round) is some(saved) {
      every standing in saved.outcome.standings {
        text = standing.question.wording.text
        text == erased_in_place_text or words_of(text) != words_of(chosen.wording.text)
      }
    }
  }

  keys = reached_by(db, chosen.wording, tx.now)
  authors = Set.of(keys.filter_map(key => db.questions.get(key)?.author_id) + [chosen.author_id])
  erase_in_questions(edit db, keys)
  erase_in_outcomes(edit db, Set.of(keys))
  withhold_rewordings(edit tx, authors)
}

fn reached_by(db: State, wording: Wording, now: Moment) -> List<(Int, Text)> {
  claim every key: (Int, Text) {
    result.has(key) == is_reached(db, key.0, key.1, wording, now)
  }

  rounds = db.rounds.all().keys()
  var keys = List<(Int, Text)>()
  for done, round in rounds {
    invariant every key: (Int, Text) {
      keys.has(key) == (rounds[..done].has(key.0) and is_reached(db, key.0, key.1, wording, now))
    }

    keys.append(reached_in(db, round, wording, now).map(id => (round, copy id)))
  }

  keys
}

fn reached_in(db: State, round: Int, wording: Wording, now: Moment) -> List<Text> {
  claim every id: Text { result.has(id) == is_reached(db, round, id, wording, now) }

  stage = db.stage_of(round) else return []
  words = words_of(wording.text)

  // Until the vote is over, a candidate is left for a coordinator to answer or members to vote on.
  if not stage.is_over_at(now) {
    return ids_where(db, round, it => not it.status.is_candidate() and words_in(it) == words)
  }

  copies = ids_where(db, round, it => words_in(it) == words)
  merged = words_merged_into(db, round, copies)
  copies + ids_where(db, round, it => not it.status.is_candidate() and merged.has(words_in(it)))
}

fn words_in(saved: SavedQuestion) -> Text { words_of(saved.wording.text) }

// This passes over any that's declined for personal details, which has no words left to erase.
fn ids_where(db: State, round: Int, is_wanted: fn(SavedQuestion) -> Bool) -> List<Text> {
  claim every id: Text {
    result.has(id)
      == (db.questions.row((round, id)) is some(saved)
        and saved.status != :declined(:personal)
        and is_wanted(saved))
  }

  rows = db.questions.all().under(round).to_list()
  wanted = rows.filter(((_, saved)) => saved.status != :declined(:personal) and is_wanted(saved))
  prove every row in wanted {
    row.0.0 == round and identical(db.questions.row(row.0), some(row.1))
  }

  prove every id: Text {
    if db.questions.row((round, id)) is some(saved) {
      any row in rows { row.0.1 == id and identical(row.1, saved) }
    }
  }

  wanted.map(((key, _)) => copy key.1)
}

fn words_merged_into(db: State, round: Int, home_ids: [Text]) -> Set<Text> {
  claim every words: Text {
    result.has(words) == any id: Text {
      db.questions.row((round, id)) is some(saved)
        and saved.status is :merged(home_id)
        and home_ids.has(home_id)
        and words_of(saved.wording.text) == words
    }
  }

  var ids = List<Text>()
  for done, home_id in home_ids {
    invariant every id: Text {
      ids.has(id)
        == (db.questions.row((round, id))?.status is some(:merged(home))
          and home_ids[..done].has(home))
    }

    ids.append(db.merged_into(round, home_id))
  }

  Set.of(ids.filter_map(id => words_in(try db.questions.get((round, id)))))
}

fn erase_in_questions(edit db: State, keys: [(Int, Text)]) {
  claim every key: (Int, Text) { loses_words_if(keys.has(key), old db, db, key) }

  for done, erased in keys {
    invariant every key: (Int, Text) { loses_words_if(keys[..done].has(key), old db, db, key) }

    saved = db.questions.get(erased) else panic("it was just found")
    db.questions.put(erased, SavedQuestion { ..saved, wording: saved.wording.erased_in_place() })
  }
}

// A round that was canceled after its count has an outcome too.
fn erase_in_outcomes(edit db: State, keys: Set<(Int, Text)>) {
  claim every round: Int {
    outcome_loses_words_if(id => keys.has((round, id)), old db, db, round)
  }

  rounds = db.outcomes.all().keys()
  for done, round in rounds {
    invariant every other: Int {
      if rounds[..done].has(other) {
        outcome_loses_words_if(id => keys.has((other, id)), old db, db, other)
      } else {
        identical(db.outcomes.row(other), (old db).outcomes.row(other))
      }
    }

    counted = db.outcomes.get(round) else panic("it was just found")
    outcome = without_words(counted.outcome, round, keys)
    if outcome != counted.outcome { db.outcomes.put(round, SavedOutcome { outcome }) }
  }
}

fn without_words(outcome: Outcome, round: Int, keys: Set<(Int, Text)>) -> Outcome {
  standings = outcome.standings.map(standing => {
    question = standing.question
    if not keys.has((round, question.id)) { return copy standing }
    Standing {
      ..standing,
      question: Question { ..question, wording: question.wording.erased_in_place() },
    }
  })

  Outcome { ..outcome, standings }
}

// The reply to a rewording has the words too, and is kept in case that call is repeated. Only a
// question's author or a coordinator can have made one.
fn withhold_rewordings(edit tx: Tx, authors: Set<Text>) {
  for member in tx.members.list().items {
    invariant tx.role == (old tx).role

    if authors.has(member.id) or member.role >= Role.coordinator.rank() {
      tx.withhold_stored_responses(member.id)
    }
  }
}
