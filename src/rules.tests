// These tests break each rule on purpose. The mutations never do, so nothing else would notice if
// a rule were weakened or removed.
import server/saved_state
import ../share/group { Group, Headcount }
import ../share/outcome { Outcome, Standing }
import ../share/question { Question, QuestionText, Reason, Status, Wording }
import ../share/round { Details, Stage }
import ./saved_outcome { SavedOutcome }
import ./state { SavedQuestion, SavedRound }

const noon = Moment.epoch() + 12h
const voting = Stage.voting(noon + 1h)
const published = Stage.published(noon)

fn round_at(stage: Stage) -> SavedRound {
  SavedRound { details: Details { title: "Priorities" }, stage }
}

fn outcome_with(voters: Headcount) -> SavedOutcome {
  SavedOutcome { outcome: Outcome { voters, standings: [] } }
}

fn close(edit db: State) {
  db.rounds.put(1, round_at(:closed))
  db.outcomes.put(1, outcome_with(Headcount {}))
}

fn set_ballot(edit db: State, user_id: Str, group: Group) {
  db.ballots.put((1, user_id), Private(user_id, Ballot { group }))
}

fn pick(edit db: State, id: Text) {
  db.ballots.put((1, "ann"), Private("ann", Ballot { group: :patients, picks: Set.of([id]) }))
}

fn set_question(edit db: State, id: Str, author_id: Str, status: Status) {
  wording = Wording { text: "Why?", topic: :causes }
  db.questions.put((1, id), SavedQuestion { author_id, wording, status })
}

// Ann is a patient. One of her questions has been accepted, one is waiting and one was declined.
fn state_at(stage: Stage) -> State {
  var sample = State {}
  sample.rounds.insert(1, round_at(stage))
  set_ballot(edit sample, "ann", :patients)
  set_question(edit sample, "listed", "ann", :accepted)
  set_question(edit sample, "unread", "ann", :waiting)
  set_question(edit sample, "refused", "ann", :declined(:answered))
  if stage is :closed | :published(_) | :canceled { sample.outcomes.insert(1, listing("Why?")) }

  sample
}

// An outcome whose one row is Ann's accepted question, with these words.
fn listing(text: QuestionText) -> SavedOutcome {
  question = Question { id: "listed", round: 1, wording: Wording { text, topic: :causes } }
  standing = Standing {
    question,
    place: :ranked(1),
    support: Headcount {},
    first_choice_of: [],
    score: none,
  }

  SavedOutcome { outcome: Outcome { voters: Headcount {}, standings: [standing] } }
}

fn set_words(edit db: State, id: Str, text: QuestionText) {
  saved = db.questions.get((1, id)) else panic("state_at has no such question")
  db.questions.put((1, id), SavedQuestion { ..saved, wording: Wording { ..saved.wording, text } })
}

fn erase(edit db: State) {
  set_words(edit db, "listed", erased_in_place_text)
  db.outcomes.put(1, listing(erased_in_place_text))
}

// Returns the name of the first rule that's broken if `user_id` makes this edit at noon, while
// round 1 is at `stage`. Cora is the coordinator.
fn broken_rule(stage: Stage, user_id: Str, make_edit: fn(edit State)) -> Text? {
  broken_rule_in(state_at(stage), user_id, make_edit)
}

fn broken_rule_in(before: State, user_id: Str, make_edit: fn(edit State)) -> Text? {
  role: Role = if user_id == "cora" { :coordinator } else { :member }
  var after = copy before, tx = saved_state.fake_tx(user_id, noon, role.rank())
  make_edit(edit after)
  saved_state.run_rules(before, after, edit tx)
  tx.broken_rule.map(error => "{error.text()}")
}

test "only a coordinator can set someone else's name" {
  expect broken_rule(:collecting, each("ann", "cora"), db => db.names.put("ann", "Ann")) is none
  expect broken_rule(:collecting, "bo", db => db.names.put("ann", "Ann"))
    == "only a coordinator can set someone else's name"
}

test "only a coordinator can run a round" {
  second = round_at(:collecting)
  expect broken_rule(published, "cora", db => db.rounds.put(2, second)) is none
  expect broken_rule(published, each("ann", ""), db => db.rounds.put(2, second))
    == "only a coordinator can run a round"
}

test "the server can close a vote, but only once its deadline has come" {
  expect broken_rule(:voting(noon), "", db => close(edit db)) is none
  expect broken_rule(voting, "", db => close(edit db)) == "only a coordinator can run a round"
}

test "voting never closes without an outcome" {
  closer = each("cora", "")
  expect broken_rule(:voting(noon), closer, db => close(edit db)) is none
  expect broken_rule(:voting(noon), closer, db => db.rounds.put(1, round_at(:closed)))
    == "voting never closes without an outcome"
}

test "an outcome is only saved as voting closes, and then can only lose a question's words" {
  forged = outcome_with(Headcount { patients: 9 })
  stage = each(Stage.collecting, voting, Stage.closed, published)
  expect broken_rule(stage, "cora", db => db.outcomes.put(1, forged))
    == "an outcome is only saved as voting closes, and then can only lose a question's words"
}

test "a round only starts when the last one has finished" {
  (stage, number) = each((Stage.collecting, 2), (Stage.closed, 2), (published, 3))
  expect broken_rule(stage, "cora", db => db.rounds.put(number, round_at(:collecting)))
    == "a round only starts when the last one has finished"
}

test "a round never skips a stage or goes back" {
  rule = "a round never skips a stage or goes back"
  (from, to) = each(
    (voting, Stage.collecting),
    (Stage.closed, voting),
    (voting, published),
    (published, Stage.closed),
    (published, Stage.canceled),
    (Stage.canceled, voting),
  )
  expect broken_rule(from, "cora", db => db.rounds.put(1, round_at(to))) == rule
  expect broken_rule(from, "cora", db => db.rounds.remove(1)) == rule
}

test "once voting has opened, a question can only be erased" {
  rule = "once voting has opened, a question can only be erased"
  stage = each(voting, Stage.closed, published)
  expect broken_rule(stage, "cora", db => set_question(edit db, "late", "cora", :accepted)) == rule
  expect broken_rule(stage, "cora", db => db.questions.remove((1, "listed"))) == rule
}

test "a member can only change their own suggestion, and can't accept it" {
  rule = "a member can only change their own suggestion, and can't accept it"
  accept_it =
    broken_rule(:collecting, "ann", db => set_question(edit db, "unread", "ann", :accepted))
  expect accept_it == rule
  expect broken_rule(:collecting, "ann", db => db.questions.remove((1, "unread"))) is none
  expect broken_rule(:collecting, "ann", db => db.questions.remove((1, "listed"))) == rule
  expect broken_rule(:collecting, "bo", db => db.questions.remove((1, "unread"))) == rule
  expect broken_rule(:collecting, "bo", db => set_question(edit db, "new", "ann", :waiting)) == rule
}

test "while suggestions are stopped, a member can't add or reword one" {
  rule = "while suggestions are stopped, a member can't add or reword one"
  var stopped = state_at(:collecting)
  stopped.rounds.put(1, SavedRound { ..round_at(:collecting), are_suggestions_stopped: true })
  expect broken_rule_in(stopped, "ann", db => set_question(edit db, "new", "ann", :waiting)) == rule
  expect broken_rule_in(stopped, "ann", db => set_words(edit db, "unread", "How?")) == rule
  expect broken_rule_in(stopped, "ann", db => db.questions.remove((1, "unread"))) is none
  expect broken_rule_in(stopped, "cora", db => set_words(edit db, "unread", "How?")) is none
  expect broken_rule_in(stopped, "ann", db => db.rounds.put(1, round_at(:collecting)))
    == "only a coordinator can run a round"
}

test "a declined question stays as it was, unless it's erased" {
  (user_id, status) = each(("ann", Status.waiting), ("cora", Status.accepted))
  expect broken_rule(:collecting, user_id, db => set_question(edit db, "refused", "ann", status))
    == "a declined question stays as it was, unless it's erased"
  expect broken_rule(:collecting, "ann", db => db.questions.remove((1, "refused"))) is none
  expect broken_rule(:collecting, "cora", db => set_words(edit db, "refused", "How?"))
    == "a declined question stays as it was, unless it's erased"
  expect broken_rule(:collecting, "cora", db => set_words(edit db, "refused", erased_in_place_text))
    is none
}

test "a question keeps its author" {
  expect broken_rule(:collecting, "cora", db => set_question(edit db, "unread", "bo", :waiting))
    == "a question keeps its author"
}

// The same, with one more of Ann's, which is merged into her accepted one.
fn merged_at(stage: Stage) -> State {
  var sample = state_at(stage)
  set_question(edit sample, "joined", "ann", :merged("listed"))
  sample
}

test "a merged suggestion belongs to a question on its round's ballot" {
  rule = "a merged suggestion belongs to a question on its round's ballot"
  var db = merged_at(:collecting)
  wording = Wording { text: "Why?", topic: :causes }
  db.questions.put((2, "elsewhere"), SavedQuestion.listed(wording))
  expect broken_rule_in(db, "cora", it => set_question(edit it, "unread", "ann", :merged("listed")))
    is none

  home = each("unread", "refused", "joined", "elsewhere", "made up")
  expect broken_rule_in(db, "cora", it => set_question(edit it, "unread", "ann", :merged(home)))
    == rule
  expect broken_rule_in(db, "cora", it => it.questions.remove((1, "listed"))) == rule
  for status in [Status.waiting, :declined(:answered), :merged("listed")] {
    expect broken_rule_in(db, "cora", it => set_question(edit it, "listed", "ann", status)) == rule
  }
}

test "a merged suggestion can't be reworded, and only a coordinator can take it out" {
  rule = "a merged suggestion can't be reworded, and only a coordinator can take it out"
  db = merged_at(:collecting)
  expect broken_rule_in(db, "ann", it => it.questions.remove((1, "joined"))) is none
  expect broken_rule_in(db, "cora", it => set_question(edit it, "joined", "ann", :waiting)) is none
  expect broken_rule_in(db, "ann", it => set_question(edit it, "joined", "ann", :waiting)) == rule
  expect broken_rule_in(db, "cora", it => set_question(edit it, "joined", "ann", :accepted)) == rule
  expect broken_rule_in(db, "cora", it => set_words(edit it, "joined", "How?")) == rule
  expect broken_rule_in(db, "ann", it => set_question(edit it, "unread", "ann", :merged("listed")))
    == "a member can only change their own suggestion, and can't accept it"
}

test "a merged suggestion that has been erased is declined, and never waits again" {
  var db = merged_at(:collecting)
  expect broken_rule_in(db, "cora", it => set_words(edit it, "joined", erased_in_place_text))
    is none
  set_words(edit db, "joined", erased_in_place_text)
  erased = db.questions.get((1, "joined")) else panic("it was just saved")
  expect broken_rule_in(
    db,
    "cora",
    it => it.questions.put((1, "joined"), erased.declined(:personal)),
  ) is none
  waiting = SavedQuestion { ..erased, status: :waiting }
  expect broken_rule_in(db, "cora", it => it.questions.put((1, "joined"), waiting))
    == "a merged suggestion can't be reworded, and only a coordinator can take it out"
}

fn set_declined(edit db: State, id: Str, reason: Reason) {
  saved = db.questions.get((1, id)) else panic("there's no such question")
  db.questions.put((1, id), saved.declined(reason))
}

test "a merged suggestion that has its words is only declined as personal along with its home" {
  home_reason = each(none, some(Reason.answered), some(Reason.personal))
  broken = broken_rule_in(merged_at(:collecting), "cora", db => {
    set_declined(edit db, "joined", :personal)
    if home_reason is some(reason) { set_declined(edit db, "listed", reason) }
  })

  if home_reason == :personal {
    expect broken is none
  } else {
    expect broken == "a merged suggestion can't be reworded, and only a coordinator can take it out"
  }
}

test "once voting has opened, nothing is merged, taken out or picked that was merged" {
  rule = "once voting has opened, a question can only be erased"
  db = merged_at(each(voting, Stage.closed, published, Stage.canceled))
  (id, status) = each(("unread", Status.merged("listed")), ("joined", Status.waiting))
  expect broken_rule_in(db, "cora", it => set_question(edit it, id, "ann", status)) == rule
  expect broken_rule_in(db, "ann", it => it.questions.remove((1, "joined"))) == rule
  expect broken_rule_in(merged_at(voting), "ann", it => pick(edit it, "joined"))
    == "only a question on the ballot can be picked"
}

test "only a coordinator can erase a question once voting has opened" {
  stage = each(Stage.closed, published, Stage.canceled)
  expect broken_rule(stage, "cora", db => erase(edit db)) is none
  expect broken_rule(stage, "cora", db => set_words(edit db, "refused", erased_in_place_text))
    is none
  expect broken_rule(stage, each("ann", ""), db => erase(edit db)) is not none
  expect broken_rule(stage, "ann", db => set_words(edit db, "unread", erased_in_place_text))
    == "only a coordinator can erase a question once voting has opened"
}

test "nothing on an open ballot changes, not even by an erasure" {
  expect broken_rule(voting, "cora", db => set_words(edit db, "listed", erased_in_place_text))
    == "nothing on an open ballot changes, not even by an erasure"
  expect broken_rule(
    :voting(noon),
    "cora",
    db => set_words(edit db, "listed", erased_in_place_text),
  ) is none
  id = each("refused", "joined")
  expect broken_rule_in(
    merged_at(voting),
    "cora",
    db => set_words(edit db, id, erased_in_place_text),
  ) is none
  expect broken_rule_in(
    merged_at(voting),
    "ann",
    db => set_words(edit db, id, erased_in_place_text),
  ) is not none
}

test "a question is erased from the ballot and the outcome together" {
  rule = "a question is erased from the ballot and the outcome together"
  stage = each(Stage.closed, published, Stage.canceled)
  expect broken_rule(stage, "cora", db => set_words(edit db, "listed", erased_in_place_text))
    == rule
  expect broken_rule(stage, "cora", db => db.outcomes.put(1, listing(erased_in_place_text))) == rule
}

test "erasing can't put in other words, or change anything else about a result" {
  var forged = listing(erased_in_place_text)
  match each(0..8) {
    0 => forged.outcome.standings[0].question.wording.text = "Buy my pills"
    1 => forged.outcome.standings[0].question.wording.topic = :care
    2 => forged.outcome.standings[0].place = :missed
    3 => forged.outcome.standings[0].support.patients = 1
    4 => forged.outcome.standings[0].first_choice_of = [:patients]
    5 => forged.outcome.standings[0].score = 100.0
    6 => forged.outcome.voters.patients = 1
    else => forged.outcome.standings.clear()
  }

  with_forgery = broken_rule(published, "cora", db => {
    erase(edit db)
    db.outcomes.put(1, forged)
  })

  expect with_forgery
    == "an outcome is only saved as voting closes, and then can only lose a question's words"
  expect broken_rule(published, "cora", db => set_words(edit db, "listed", "Buy my pills"))
    == "once voting has opened, a question can only be erased"
}

test "only its member can change a ballot" {
  rule = "only its member can change a ballot"
  other = each("bo", "cora")
  expect broken_rule(:collecting, other, db => set_ballot(edit db, "ann", :clinicians)) == rule
  expect broken_rule(:collecting, other, db => set_ballot(edit db, "cy", :clinicians)) == rule
  expect broken_rule(:collecting, other, db => db.ballots.remove((1, "ann"))) == rule
}

test "nobody's group changes after voting opens" {
  expect broken_rule(:collecting, "ann", db => set_ballot(edit db, "ann", :clinicians)) is none
  expect broken_rule(voting, "bo", db => set_ballot(edit db, "bo", :clinicians)) is none
  stage = each(voting, Stage.closed, published)
  expect broken_rule(stage, "ann", db => set_ballot(edit db, "ann", :clinicians))
    == "nobody's group changes after voting opens"
  expect broken_rule(stage, "ann", db => db.ballots.remove((1, "ann"))) is not none
}

test "picks only change while voting is open" {
  expect broken_rule(voting, "ann", db => pick(edit db, "listed")) is none
  stage = each(Stage.collecting, Stage.voting(noon), Stage.closed, published)
  expect broken_rule(stage, "ann", db => pick(edit db, "listed"))
    == "picks only change while voting is open"
}

test "only a question on the ballot can be picked" {
  expect broken_rule(voting, "ann", db => pick(edit db, each("unread", "refused", "made up")))
    == "only a question on the ballot can be picked"
}

test "no ballot is added or changed once voting has ended" {
  rule = "no ballot is added or changed once voting has ended"
  stage = each(Stage.closed, published, Stage.canceled)
  expect broken_rule(stage, "bo", db => set_ballot(edit db, "bo", :clinicians)) == rule

  as_it_closes = broken_rule(voting, "cora", db => {
    close(edit db)
    set_ballot(edit db, "cora", :clinicians)
  })

  expect as_it_closes == rule
}
