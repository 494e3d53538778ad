// Merging suggestions that ask the same thing into one question on the ballot, which is then their
// home.
import calls { Seen }
import server/backend { Staff, Tx }
import ../share/question { erased_in_place_text, Question, Wording }
import ./candidates { Candidate, is_as_seen }
import ./repeats
import ./rounds
import ./state { SavedQuestion, State }

// Gives what's merged into each question that has any, by that question's id, and oldest first.
// Once voting has opened there's nothing to be done about them, so nothing is given.
export query by_home(_: Staff, db: State, round: Int) -> Map<Text, List<Question>> {
  var found = Map<Text, List<Question>>()
  if db.stage_of(round) != :collecting { return found }
  for row in db.questions.all().under(round) {
    saved = row.value()
    if saved.status is :merged(home_id) {
      found.get_or_insert(home_id, []).push(saved.shown(round, row.key().1))
    }
  }

  found
}

export mutation into_listed(
  _: Staff,
  edit db: State,
  round: Int,
  ticked: Seen<List<Candidate>>,
  home: Seen<Candidate>,
) {
  spec target = home.value.question.id
  claim if succeeds {
    is_as_seen(old db, round, home.value)
      and home.value.is_on_ballot
      and ticked.value.all(it => is_as_seen(old db, round, it))
  }

  claim if succeeds {
    every key: (Int, Text) {
      is_merged_or_left(old db, db, key, round, ticked.value, target)
    }
  }

  home_id = home.value.question.id
  check_ticked(db, round, ticked)
  current = candidates.find(db, round, home_id) else fail not_a_home()
  if not current.is_on_ballot { fail not_a_home() }
  home.check_unchanged(
    current,
    message: "The question that they're going into has changed, so nothing was merged.",
  )
  if ticked.value.any(it => it.question.id == home_id) {
    fail calls.invalid("A question can't be merged into itself.")
  }

  move(edit db, round, ticked.value, home_id)
}

export mutation into_new(
  _: Staff,
  edit db: State,
  edit tx: Tx,
  round: Int,
  ticked: Seen<List<Candidate>>,
  wording: Wording,
) {
  claim if succeeds { ticked.value.all(it => is_as_seen(old db, round, it)) }
  claim if succeeds {
    any target: Text {
      (old db).questions.row((round, target)) is none
        and db.questions.row((round, target)) == SavedQuestion.listed(wording)
        and every key: (Int, Text) {
          key == (round, target) or is_merged_or_left(old db, db, key, round, ticked.value, target)
        }
    }
  }

  check_ticked(db, round, ticked)
  home_id = tx.new_id()
  db.questions.insert((round, home_id), SavedQuestion.listed(wording))
  move(edit db, round, ticked.value, home_id)

  // This comes last, since the new question may have the words of one that has just left.
  repeats.check_not_listed(db, round, wording, except: home_id)
}

// A question that was ticked, or was merged into one that was, is now merged into the home. Nothing
// else about it has changed, and nor has any other.
spec fn is_merged_or_left(
  before: State,
  after: State,
  key: (Int, Text),
  round: Int,
  ticked: [Candidate],
  home_id: Text,
) -> Bool {
  was = before.questions.row(key)
  moves = key.0 == round
    and ticked.any(it => it.question.id == key.1 or was?.status == :merged(it.question.id))
  if moves {
    was is some(saved)
      and after.questions.row(key) == SavedQuestion { ..saved, status: :merged(home_id) }
  } else {
    identical(after.questions.row(key), was)
  }
}

fn not_a_home() -> calls.CallError {
  calls.invalid("The question that they're going into isn't on the ballot, so nothing was merged.")
}

fn check_ticked(db: State, round: Int, ticked: Seen<List<Candidate>>) {
  claim if succeeds {
    db.rounds.row(round)?.stage == :collecting and ticked.value.all(it => is_as_seen(db, round, it))
  }

  rounds.check_collecting(db, round)
  if ticked.value.is_empty() { fail calls.invalid("Tick the questions to merge.") }
  ticked.check_unchanged(
    ticked.value.filter_map(it => candidates.find(db, round, it.question.id)),
    message: "A ticked question has changed or gone, so nothing was merged.",
  )
}

// What was merged into a ticked question goes with it.
fn move(edit db: State, round: Int, ticked: [Candidate], home_id: Text) {
  proved require ticked.all(it => is_as_seen(db, round, it))
  claim every key: (Int, Text) { is_merged_or_left(old db, db, key, round, ticked, home_id) }

  ids = ticked.flat_map(it => [it.question.id] + it.merged_ids)
  prove every id: Text {
    ids.has(id) == ticked.any(it => it.question.id == id or it.merged_ids.has(id))
  }

  for done, id in ids {
    invariant every key: (Int, Text) {
      if key.0 == round and ids[..done].has(key.1) {
        (old db).questions.row(key) is some(was)
          and db.questions.row(key) == SavedQuestion { ..was, status: :merged(home_id) }
      } else {
        identical(db.questions.row(key), (old db).questions.row(key))
      }
    }

    saved = db.questions.get((round, id)) else panic("it was just checked")
    db.questions.put((round, id), SavedQuestion { ..saved, status: :merged(home_id) })
  }
}

// `seen` has its words, so one that has been erased since isn't declined by surprise.
export mutation take_out(_: Staff, edit db: State, seen: Seen<Question>, home_id: Text) {
  spec key = (seen.value.round, seen.value.id)
  claim if succeeds {
    (old db).questions.row(key) is some(was)
      and was.status == :merged(home_id)
      and db.questions.row(key) is some(now)
      and is_sent_back(was, now)
  }

  claim db.questions.differs_only_at((old db).questions, key)

  Question { round, id, .. } = seen.value
  saved = still_merged(db, round, id)
  seen.check_unchanged(saved.shown(round, id))
  if saved.status != :merged(home_id) {
    fail calls.invalid("That suggestion has been moved to another question.")
  }

  db.questions.put((round, id), sent_back(saved))
}

// For a question that's leaving the ballot.
pub fn send_all_back(edit db: State, round: Int, home_id: Str) {
  claim every key: (Int, Text) {
    if key.0 == round
        and (old db).questions.row(key) is some(was)
        and was.status == :merged(home_id) {
      db.questions.row(key) is some(now) and is_sent_back(was, now)
    } else {
      identical(db.questions.row(key), (old db).questions.row(key))
    }
  }

  ids = db.merged_into(round, home_id)
  for done, id in ids {
    invariant every key: (Int, Text) {
      if key.0 == round and ids[..done].has(key.1) {
        (old db).questions.row(key) is some(was)
          and db.questions.row(key) is some(now)
          and is_sent_back(was, now)
      } else {
        identical(db.questions.row(key), (old db).questions.row(key))
      }
    }

    saved = db.questions.get((round, id)) else panic("it was just found")
    db.questions.put((round, id), sent_back(saved))
  }
}

pub spec fn is_sent_back(was: SavedQuestion, now: SavedQuestion) -> Bool {
  now.author_id == was.author_id
    and if was.wording.text == erased_in_place_text {
      now.status == :declined(:personal)
    } else {
      now.status is :waiting and now.wording == was.wording
    }
}

// An erased one has no words left for a coordinator to answer.
fn sent_back(saved: SavedQuestion) -> SavedQuestion {
  if saved.wording.is_erased_in_place() {
    saved.declined(:personal)
  } else {
    SavedQuestion { ..saved, status: :waiting }
  }
}

pub fn still_merged(db: State, round: Int, id: Str) -> SavedQuestion {
  rounds.check_collecting(db, round)
  if db.questions.get((round, id)) is some(saved) and saved.status is :merged(_) { return saved }
  fail calls.not_found("That suggestion is no longer merged.")
}
