// Erasing words that have personal details.
import server/backend { Tx }
import ../share/outcome { Outcome, Standing }
import ../share/question { Question, removed_text, Wording }
import ./questions
import ./roles { Role }
import ./state { SavedQuestion, State }

pub spec fn have_same_words(db: State, round: Int, id: Text, other_id: Text) -> Bool {
  db.questions.row((round, id)) is some(one)
    and db.questions.row((round, other_id)) is some(other)
    and questions.words_of(one.wording.text) == questions.words_of(other.wording.text)
}

// The same words may have been suggested twice, and an author can still read a copy that was
// declined.
pub fn ids_with_words(db: State, round: Int, wording: Wording) -> List<Text> {
  claim every id: Text {
    result.has(id)
      == (db.questions.row((round, id)) is some(saved)
        and saved.status != :declined(:personal)
        and questions.words_of(saved.wording.text) == questions.words_of(wording.text))
  }

  words = questions.words_of(wording.text)
  rows = db.questions.all().under(round).to_list()
  copies = rows.filter(((_, saved)) => {
    saved.status != :declined(:personal) and questions.words_of(saved.wording.text) == words
  })

  prove every row in copies {
    row.0.0 == round and identical(db.questions.row(row.0), some(row.1))
  }

  prove every id: Text {
    if db.questions.row((round, id)) is some(saved) {
      any row in rows { row.0.1 == id and identical(row.1, saved) }
    }
  }

  copies.map(((key, _)) => copy key.1)
}

pub fn merged_into_any(db: State, round: Int, home_ids: [Text]) -> List<Text> {
  claim every id: Text {
    result.has(id)
      == (db.questions.row((round, id))?.status is some(:merged(home_id)) and home_ids.has(home_id))
  }

  var found = List<Text>()
  for home_id in home_ids { found.append(db.merged_into(round, home_id)) }
  found
}

// Gives the merged and declined suggestions that have the words of one of `originals`. A copy
// that's waiting or on the ballot is a question of its own, which a coordinator can see and answer.
pub fn answered_copies(db: State, round: Int, originals: [Text]) -> List<Text> {
  claim every id: Text {
    result.has(id)
      == (db.questions.row((round, id))?.status is some(:merged(_) | :declined(_))
        and db.questions.row((round, id))?.status != :declined(:personal)
        and any original in originals { have_same_words(db, round, id, original) })
  }

  erased = Set.of(originals.filter_map(id => {
    questions.words_of((try db.questions.get((round, id))).wording.text)
  }))

  rows = db.questions.all().under(round).to_list()
  copies = rows.filter(((_, saved)) => {
    saved.status is not :waiting | :accepted | :declined(:personal)
      and erased.has(questions.words_of(saved.wording.text))
  })

  prove every row in copies {
    row.0.0 == round and identical(db.questions.row(row.0), some(row.1))
  }

  prove every id: Text {
    if db.questions.row((round, id)) is some(saved) {
      any row in rows { row.0.1 == id and identical(row.1, saved) }
    }
  }

  copies.map(((key, _)) => copy key.1)
}

pub fn remove_words(edit db: State, edit tx: Tx, round: Int, ids: [Text]) {
  claim every key: (Int, Text) { loses_words_if_listed(old db, db, key, round, ids) }

  var authors = Set<Text>()
  for done, id in ids {
    invariant every key: (Int, Text) { loses_words_if_listed(old db, db, key, round, ids[..done]) }

    saved = db.questions.get((round, id)) else panic("it was just found")
    db.questions.put((round, id), SavedQuestion { ..saved, wording: saved.wording.removed() })
    authors.add(saved.author_id)
  }

  withhold_rewordings(edit tx, authors)
}

spec fn loses_words_if_listed(
  before: State,
  after: State,
  key: (Int, Text),
  round: Int,
  ids: [Text],
) -> Bool {
  if key.0 == round and ids.has(key.1) {
    before.questions.row(key) is some(was)
      and after.questions.row(key)
        == SavedQuestion { ..was, wording: Wording { ..was.wording, text: removed_text } }
  } else {
    identical(after.questions.row(key), before.questions.row(key))
  }
}

// The reply to a rewording has the words too, and is kept in case that call is repeated. Only a
// question's author or a coordinator can have made one.
fn withhold_rewordings(edit tx: Tx, authors: Set<Text>) {
  for member in tx.members.list().items {
    invariant tx.role == (old tx).role

    if authors.has(member.id) or member.role >= Role.coordinator.rank() {
      tx.withhold_stored_responses(member.id)
    }
  }
}

pub fn without_words(outcome: Outcome, ids: [Text]) -> Outcome {
  standings = outcome.standings.map(standing => {
    question = standing.question
    if not ids.has(question.id) { return copy standing }
    Standing { ..standing, question: Question { ..question, wording: question.wording.removed() } }
  })

  Outcome { ..outcome, standings }
}
