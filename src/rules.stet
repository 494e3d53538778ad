// The rules about saved data. Each compares the State before a change with the State after it, and
// returns whether the change is allowed. `State.rules`, in state.stet, names them and applies them,
// under the same headings.
import server/private_rows { Private }
import server/saved_state { Tx }
import ../share/outcome { Outcome, Standing }
import ../share/question { erased_in_place_text, Question, Wording }
import ../share/round { Stage }
import ./roles { Role }
import ./same_words { words_of }
import ./saved_outcome { SavedOutcome }
import ./state { Ballot, SavedQuestion, SavedRound, State }
import ./true_count

fn is_by_coordinator(tx: Tx) -> Bool { tx.role >= Role.coordinator.rank() }

// ## Names

pub fn names_are_own(before: State, after: State, tx: Tx) -> Bool {
  is_by_coordinator(tx) or after.names.all_changes(before.names, (id, _, _) => id == tx.user_id)
}

// ## Rounds

// The server itself may close a vote whose deadline has passed.
pub fn coordinators_run_rounds(before: State, after: State, tx: Tx) -> Bool {
  after.rounds.all_changes(before.rounds, (_, old_round, new_round) => {
    is_closing_on_time = old_round is some(was)
      and was.stage is :voting(closes_at)
      and closes_at <= tx.now
      and new_round == SavedRound { ..was, stage: :closed }
    is_by_coordinator(tx) or is_closing_on_time
  })
}

pub fn rounds_take_turns(before: State, after: State) -> Bool {
  after.rounds.all_changes(before.rounds, (number, old_round, _) => {
    follows_the_last =
      number == before.rounds.size() + 1 and (before.latest_round()?.stage.is_finished() else true)
    old_round is not none or follows_the_last
  })
}

pub fn stages_go_forward(before: State, after: State) -> Bool {
  after.rounds.all_changes(before.rounds, (_, old_round, new_round) => {
    match (old_round?.stage, new_round?.stage) {
      (none, some(:collecting)) => true
      (some(:collecting), some(:voting(_))) => true
      (some(:voting(_)), some(:voting(_) | :closed)) => true
      (some(:closed), some(:published(_))) => true
      (some(:voting(_) | :closed), some(:canceled)) => true
      (old_stage, new_stage) => old_stage == new_stage
    }
  })
}

// ## Outcomes

pub fn outcomes_are_final(before: State, after: State) -> Bool {
  after.outcomes.all_changes(before.outcomes, (round, old_outcome, new_outcome) => {
    match (old_outcome, new_outcome) {
      (none, _) => before.stage_of(round) is some(:voting(_)) and after.stage_of(round) == :closed
      (some(was), some(now)) => only_loses_words(was.outcome, now.outcome)
      (some(_), none) => false
    }
  })
}

pub fn closing_saves_an_outcome(before: State, after: State) -> Bool {
  after.rounds.all_changes(before.rounds, (number, old_round, new_round) => {
    new_round?.stage != :closed or old_round?.stage == :closed or after.outcomes.has(number)
  })
}

// This is only proved, since testing it would count every ballot a second time.
pub spec fn outcomes_are_the_true_count(before: State, after: State) -> Bool {
  every round: Int {
    if before.outcomes.row(round) is none and after.outcomes.row(round) is some(saved) {
      true_count.is_count_of(saved.outcome, after, round)
    }
  }
}

// ## Questions

pub fn questions_are_locked(before: State, after: State) -> Bool {
  after.questions.all_changes(before.questions, (key, old_row, new_row) => {
    after.stage_of(key.0) == :collecting or is_erasure(old_row, new_row)
  })
}

pub fn open_ballots_stay(before: State, after: State, tx: Tx) -> Bool {
  after.questions.all_changes(before.questions, (key, old_row, _) => {
    is_open = after.stage_of(key.0) is some(:voting(closes_at)) and tx.now < closes_at
    not is_open or old_row?.status is some(:merged(_) | :declined(_))
  })
}

pub fn members_only_suggest(before: State, after: State, tx: Tx) -> Bool {
  is_by_coordinator(tx) or after.questions.all_changes(before.questions, (_, old_row, new_row) => {
    was_theirs = old_row.map(it => it.author_id == tx.user_id and it.status != :accepted)
    is_theirs = new_row.map(it => it.author_id == tx.user_id and it.status == :waiting)
    was_theirs != false and is_theirs != false
  })
}

// They can still remove their own, which can't hold up the vote.
pub fn stopping_holds(before: State, after: State, tx: Tx) -> Bool {
  is_by_coordinator(tx) or after.questions.all_changes(before.questions, (key, _, new_row) => {
    new_row is none or before.rounds.get(key.0)?.are_suggestions_stopped != true
  })
}

// Its author may still remove it, and its words are erased along with a copy's.
pub fn declining_is_final(before: State, after: State) -> Bool {
  after.questions.all_changes(before.questions, (_, old_row, new_row) => {
    old_row?.status is not some(:declined(_))
      or new_row is none
      or new_row == old_row
      or is_erasure(old_row, new_row)
  })
}

// A suggestion that was given a new author could be read and changed by them.
pub fn authors_stay(before: State, after: State) -> Bool {
  after.questions.all_changes(before.questions, (_, old_row, new_row) => {
    old_row is none or new_row is none or old_row?.author_id == new_row?.author_id
  })
}

// The two would split their votes. This is only proved, since it compares every pair.
pub spec fn votes_open_without_repeats(before: State, after: State) -> Bool {
  every key: (Int, Text) {
    every id: Text {
      if before.rounds.row(key.0)?.stage == :collecting
          and after.rounds.row(key.0)?.stage != :collecting
          and id != key.1
          and after.questions.row(key) is some(one)
          and after.questions.row((key.0, id)) is some(other) {
        one.status is not :accepted or other.status is not :accepted or have_other_words(one, other)
      }
    }
  }
}

// Nothing proves that `words_of` returns, but a change that crashes in it saves nothing.
spec fn have_other_words(one: SavedQuestion, other: SavedQuestion) -> Bool {
  if words_of(one.wording.text) returns words {
    if words_of(other.wording.text) returns other_words { words != other_words }
  }
}

// ## Merging

// That could be broken by merging a suggestion, or by taking its home off the ballot.
pub fn homes_are_on_the_ballot(before: State, after: State) -> Bool {
  after.questions.all_changes(before.questions, (key, old_row, new_row) => {
    has_a_home = match new_row?.status {
      some(:merged(home_id)) => after.questions.get((key.0, home_id))?.status == :accepted
      else => true
    }

    leaves_none_behind = old_row?.status != :accepted or not after.has_merged(key.0, key.1)
    old_row?.status == new_row?.status or (has_a_home and leaves_none_behind)
  })
}

// So every one of them has a home, since none was merged before there was the rule above.
pub spec fn all_keep_their_homes(before: State, after: State) -> Bool {
  if true_count.all_have_homes(before) { true_count.all_have_homes(after) }
}

// Its author may still remove it. One that has been erased is declined, and never waits again. If
// its home is declined for personal details, it can be erased and declined in that one change.
pub fn merged_ones_stay(before: State, after: State, tx: Tx) -> Bool {
  after.questions.all_changes(before.questions, (key, old_row, new_row) => {
    (some(was), some(now)) = (old_row, new_row) else return true
    :merged(home_id) = was.status else return true
    is_home_erased = after.questions.get((key.0, home_id))?.status == :declined(:personal)
    is_allowed = match now.status {
      :merged(_) => now.wording == was.wording or is_erasure(old_row, new_row)
      :waiting => now.wording == was.wording and was.wording.text != erased_in_place_text
      :declined(reason) =>
        reason is :personal and (was.wording.text == erased_in_place_text or is_home_erased)
      :accepted => false
    }

    is_by_coordinator(tx) and is_allowed
  })
}

// ## Erasing

pub fn coordinators_erase(before: State, after: State, tx: Tx) -> Bool {
  is_by_coordinator(tx)
    or (after.outcomes.all_old_rows(before.outcomes, _ => false)
      and after.questions.all_changes(
        before.questions,
        (key, _, _) => after.stage_of(key.0) == :collecting,
      ))
}

// A question's words are saved twice, in its own row and in the outcome.
pub fn ballot_and_outcome_are_erased_together(before: State, after: State) -> Bool {
  left_the_outcome = after.questions.all_changes(before.questions, (key, _, _) => {
    after.stage_of(key.0) == :collecting or is_erased_in_outcome(after, key.0, key.1)
  })

  left_the_row = after.outcomes.all_changes(before.outcomes, (round, old_outcome, new_outcome) => {
    after.stage_of(round) == :collecting
      or are_erased_in_rows(after, round, old_outcome, new_outcome)
  })

  left_the_outcome and left_the_row
}

fn is_erased_in_outcome(db: State, round: Int, id: Str) -> Bool {
  saved = db.outcomes.get(round) else return true
  saved.outcome.standings.all(
    it => it.question.id != id or it.question.wording.text == erased_in_place_text
  )
}

// Whether each question that differs between the two outcomes has been erased in its own row.
fn are_erased_in_rows(
  db: State,
  round: Int,
  old_outcome: SavedOutcome?,
  new_outcome: SavedOutcome?,
) -> Bool {
  (some(was), some(now)) = (old_outcome, new_outcome) else return true
  every i, standing in now.outcome.standings {
    was.outcome.standings.get(i) == standing
      or db.questions.get((round, standing.question.id))?.wording.text == erased_in_place_text
  }
}

fn is_erasure(old_row: SavedQuestion?, new_row: SavedQuestion?) -> Bool {
  (some(was), some(now)) = (old_row, new_row) else return false
  (now.author_id, now.status) == (was.author_id, was.status)
    and now.wording == Wording { ..was.wording, text: erased_in_place_text }
}

fn only_loses_words(was: Outcome, now: Outcome) -> Bool {
  now.voters == was.voters
    and now.standings.size == was.standings.size
    and every i, standing in was.standings {
      wording = Wording { ..standing.question.wording, text: erased_in_place_text }
      erased = Standing { ..copy standing, question: Question { ..standing.question, wording } }
      now.standings[i] == standing or now.standings[i] == erased
    }
}

// ## How far an erasure reaches
// These are only proved, since testing them would compare every question with every other.

// Its author could read a merged or declined copy, and no coordinator could erase a declined one.
pub spec fn no_copy_is_left_in_its_round(before: State, after: State) -> Bool {
  every key: (Int, Text) {
    every id: Text {
      if before.questions.row(key) is some(was)
          and after.questions.row(key) is some(now)
          and is_erased(was, now, after.rounds.row(key.0)?.stage)
          and after.questions.row((key.0, id)) is some(other) {
        lacks_words_of(was, other) or other.status.is_candidate()
      }
    }
  }
}

// An answered suggestion whose vote is over may only have gone along with its home, and then its
// words are left in other rounds. Any other's are left only on a candidate in a round under way.
pub spec fn no_copy_is_left_in_any_round(before: State, after: State, now: Moment) -> Bool {
  every key: (Int, Text) {
    every other_key: (Int, Text) {
      if before.questions.row(key) is some(was)
          and after.questions.row(key) is some(erased)
          and is_erased(was, erased, after.rounds.row(key.0)?.stage)
          and (was.status.is_candidate() or after.rounds.row(key.0)?.stage == :collecting)
          and after.rounds.row(other_key.0) is some(other_round)
          and after.questions.row(other_key) is some(other) {
        lacks_words_of(was, other)
          or (other.status.is_candidate() and is_under_way(other_round.stage, now))
      }
    }
  }
}

spec fn is_under_way(stage: Stage, now: Moment) -> Bool {
  stage is :collecting or (stage is :voting(deadline) and now < deadline)
}

// A question that's merely reworded to read like an erased one hasn't been erased.
spec fn is_erased(was: SavedQuestion, now: SavedQuestion, stage: Stage?) -> Bool {
  has_words(was) and not has_words(now) and not (now.status.is_candidate() and stage == :collecting)
}

spec fn lacks_words_of(erased: SavedQuestion, other: SavedQuestion) -> Bool {
  not has_words(other) or have_other_words(erased, other)
}

spec fn has_words(saved: SavedQuestion) -> Bool {
  saved.status != :declined(:personal) and saved.wording.text != erased_in_place_text
}

// ## Ballots

pub fn ballots_are_own(before: State, after: State, tx: Tx) -> Bool {
  after.ballots.all_changes(before.ballots, (key, _, new_ballot) => {
    key.1 == tx.user_id and new_ballot?.owner == tx.user_id
  })
}

// Otherwise a ballot could be added to a round that has been counted, or as it's being counted.
pub fn ballots_end_with_voting(before: State, after: State) -> Bool {
  after.ballots.all_changes(before.ballots, (key, _, _) => {
    after.stage_of(key.0) is some(:collecting | :voting(_))
  })
}

pub fn groups_are_locked(before: State, after: State) -> Bool {
  after.ballots.all_changes(before.ballots, (key, old_ballot, new_ballot) => {
    old_ballot is none
      or before.stage_of(key.0) == :collecting
      or contents(old_ballot)?.group == contents(new_ballot)?.group
  })
}

pub fn picks_are_in_time(before: State, after: State, tx: Tx) -> Bool {
  after.ballots.all_changes(before.ballots, (key, old_ballot, new_ballot) => {
    (before.stage_of(key.0) is some(:voting(closes_at)) and tx.now < closes_at)
      or picks_in(old_ballot) == picks_in(new_ballot)
  })
}

pub fn picks_are_on_the_ballot(before: State, after: State) -> Bool {
  after.ballots.all_changes(before.ballots, (key, old_ballot, new_ballot) => {
    picks_in(new_ballot).all(id => {
      picks_in(old_ballot).has(id) or after.questions.get((key.0, id))?.status == :accepted
    })
  })
}

fn picks_in(stored: Private<Ballot>?) -> Set<Text> { contents(stored)?.picks else Set() }

// The rules can read anyone's ballot, since all that they return is a yes or a no.
fn contents(stored: Private<Ballot>?) -> Ballot? {
  ballot = try stored
  ballot.read(private_rows.read_as(ballot.owner))
}
