// What the server saves. Rows are held in memory, and each change is synced to a log on disk before
// the reply is sent. rules.stet has the rules that every change has to follow.
import server/members
import server/private_rows { Private }
import server/saved_state
import server/store
import ../share/group { Group, Headcount }
import ../share/question { declined_as_personal_text, Question, Reason, Status, Wording }
import ../share/round { Details, max_picks, Stage }
import ./counting
import ./roles { Role }
import ./rules
import ./saved_outcome { SavedOutcome }
import ./true_count

// A form shows the message that follows each `where`.
pub type UserName = Text
  where not it.is_blank() and it.char_count() <= 100, "Enter a name of up to 100 characters."

pub data SavedRound {
  details: Details,
  stage: Stage = :collecting,
  are_suggestions_stopped: Bool = false,
}

pub data RoundIndexes { deadline: store.Due }

pub RoundIndexes is store.Indexes<Int, SavedRound> {
  fn add_keys(edit self, _number: Int, round: SavedRound) {
    if round.stage is :voting(closes_at) { @deadline.add(closes_at) }
  }
}

pub data SavedQuestion { author_id: Text, wording: Wording, status: Status = :waiting }
  where status != :declined(:personal) or wording.text == declined_as_personal_text

// One that a coordinator puts straight on the ballot has no author.
pub fn SavedQuestion.listed(wording: Wording) -> SavedQuestion {
  SavedQuestion { author_id: "", wording, status: :accepted }
}

pub fn SavedQuestion.declined(self, reason: Reason) -> SavedQuestion {
  wording = if reason is :personal {
    Wording { ..@wording, text: declined_as_personal_text }
  } else {
    @wording
  }

  SavedQuestion { ..self, wording, status: :declined(reason) }
}

// This leaves out the author, whom nobody is told.
pub fn SavedQuestion.shown(self, round: Int, id: Str) -> Question {
  Question { id, round, wording: @wording }
}

// This finds the merged suggestions, by their round and their home's id.
pub data QuestionIndexes { home: store.Index<(Int, Text)> }

pub QuestionIndexes is store.Indexes<(Int, Text), SavedQuestion> {
  fn add_keys(edit self, key: (Int, Text), saved: SavedQuestion) {
    if saved.status is :merged(home_id) { @home.add((key.0, home_id)) }
  }
}

// One member's part in one round. Even their group is private, since it says something about their
// health. `picks` has the ids of questions.
pub data Ballot { group: Group, picks: Set<Text> = Set() } where picks.size <= max_picks

// This finds the ballots that have a pick, by round and group. It's only for counting them.
pub data BallotIndexes { voters: store.Index<(Int, Int)> }

pub BallotIndexes is store.Indexes<(Int, Text), Private<Ballot>> {
  fn add_keys(edit self, key: (Int, Text), stored: Private<Ballot>) {
    ballot = stored.read_for_index(@voters)
    if ballot.picks.size > 0 { @voters.add((key.0, Int(ballot.group))) }
  }
}

pub type State {
  pub names: store.Table<Text, UserName> = store.Table(),  // by user id
  pub rounds: store.Table<Int, SavedRound, store.InMemory, RoundIndexes> = store.Table(),
  pub outcomes: store.Table<Int, SavedOutcome> = store.Table(),  // by round

  // By round and id.
  pub questions: store.Table<(Int, Text), SavedQuestion, store.InMemory, QuestionIndexes> =
    store.Table(),

  // By round and user id, so that nobody can be in two groups.
  pub ballots: store.Table<(Int, Text), Private<Ballot>, store.InMemory, BallotIndexes> =
    store.Table(),
}

pub State is store.Tables

pub fn State.latest_round(self) -> SavedRound? { @rounds.get(@rounds.size()) }

pub fn State.stage_of(self, round: Int) -> Stage? { @rounds.get(round)?.stage }

// Gives them in the order that they were suggested.
pub fn State.questions_with(self, round: Int, status: Status) -> List<Question> {
  claim result.strictly_sorted((a, b) => a.id < b.id)
  claim if status == :accepted { identical(result, true_count.accepted_in(self, round)) }

  rows = @questions.all().under(round).to_list()
  proof true_count.are_rows_of(round, rows, @questions.entries())
  rows
    .filter(((_, saved)) => saved.status == status)
    .map(((key, saved)) => saved.shown(round, key.1))
}

// Gives the accepted questions, oldest first.
pub fn State.on_the_ballot(self, round: Int) -> List<Question> {
  claim result.all_distinct(question => question.id)
  claim true_count.are_on_the_ballot(result, self, round)

  accepted = @questions_with(round, :accepted)
  aged = accepted.map(it => (@oldest_id(round, it.id), copy it))
  spec unsorted = aged
  in_order = aged.sorted_by(pair => pair.0[..])
  prove every pair in in_order { pair.0 == true_count.age_of(self, round, pair.1.id) }
  prove identical(unsorted.map(pair => pair.1), accepted)
  proof permutation_map(in_order, unsorted, pair => pair.1)
  proof permutation_distinct(accepted, in_order.map(pair => pair.1), question => question.id)
  in_order.map(pair => copy pair.1)
}

// A question is as old as the oldest of itself and the suggestions that are merged into it.
fn State.oldest_id(self, round: Int, id: Text) -> Text {
  proved require @questions.row((round, id)) is not none
  claim result == true_count.age_of(self, round, id)

  if @merged_into(round, id).first() is some(first) and first < id { first } else { id }
}

// Gives the ids of the suggestions that are merged into a question, oldest first.
pub fn State.merged_into(self, round: Int, home_id: Str) -> List<Text> {
  claim every id: Text {
    result.has(id) == (@questions.row((round, id))?.status == :merged(home_id))
  }

  claim result.strictly_sorted((a, b) => a < b)

  @questions.all_with_key(it => it.home, (round, home_id)).keys().map(key => copy key.1)
}

pub fn State.has_merged(self, round: Int, home_id: Str) -> Bool {
  claim result == any id: Text { @questions.row((round, id))?.status == :merged(home_id) }

  not @merged_into(round, home_id).is_empty()
}

pub fn State.turnout(self, round: Int) -> Headcount {
  // The index gives what a count of the ballots would.
  claim every group: Group {
    result.in_group(group) == counting.voters_in(group, true_count.ballots_in(self, round))
  }

  proof true_count.index_has_the_voters(self, round, :patients)
  proof true_count.index_has_the_voters(self, round, :caregivers)
  proof true_count.index_has_the_voters(self, round, :clinicians)
  Headcount.by(group => @ballots.count_by(it => it.voters, (round, Int(group))))
}

pub const database = saved_state.Database<State>.new()

// Users sign in with an email address that they've shown is theirs. Their session is in a cookie.
pub const store_options: saved_state.Options = saved_state.Options {
  members: members.Options {
    token_transport: :cookie,
    names: :confirmed_emails,
    top_role: Role.admin.rank(),  // This lets an admin remove another who has left.
  },
}

pub State is saved_state.Stored {
  keeps_members = true
  keeps_jobs = true
  staff_role = Role.coordinator.rank()  // The lowest rank for an export that takes `Staff`.

  // This runs after every change, whichever mutation, job or sign-up made it. If a rule is broken,
  // nothing is saved. Each `proved require` has `stet prove` show that nothing can break its rule.
  fn rules(before: State, after: State, edit tx: saved_state.Tx) {
    // A new table won't compile until it's listed here, as a reminder to give it rules.
    State { names: _, rounds: _, outcomes: _, questions: _, ballots: _ } = after

    // ## Names

    tx.guard_rule(
      "only a coordinator can set someone else's name",
      rules.names_are_own(before, after, tx),
    )

    // ## Rounds

    run_by_coordinators = tx.keeps_rule(
      "only a coordinator can run a round",
      rules.coordinators_run_rounds(before, after, tx),
    )
    proved require run_by_coordinators

    one_at_a_time = tx.keeps_rule(
      "a round only starts when the last one has finished",
      rules.rounds_take_turns(before, after),
    )
    proved require one_at_a_time

    no_way_back = tx.keeps_rule(
      "a round never skips a stage or goes back",
      rules.stages_go_forward(before, after),
    )
    proved require no_way_back

    // ## Outcomes

    outcomes_stay = tx.keeps_rule(
      "an outcome is only saved as voting closes, and then can only lose a question's words",
      rules.outcomes_are_final(before, after),
    )
    proved require outcomes_stay

    outcomes_come = tx.keeps_rule(
      "voting never closes without an outcome",
      rules.closing_saves_an_outcome(before, after),
    )
    proved require outcomes_come

    if not tx.skips_proof {
      proved require only_proved(
        "an outcome is first saved as the true count of its round's ballots",
        rules.outcomes_are_the_true_count(before, after),
      )
    }

    // ## Questions

    questions_stay = tx.keeps_rule(
      "once voting has opened, a question can only be erased",
      rules.questions_are_locked(before, after),
    )
    proved require questions_stay

    open_ballot_stays = tx.keeps_rule(
      "nothing on an open ballot changes, not even by an erasure",
      rules.open_ballots_stay(before, after, tx),
    )
    proved require open_ballot_stays

    if not tx.skips_proof {
      proved require only_proved(
        "a vote never opens with the same words on its ballot twice",
        rules.votes_open_without_repeats(before, after),
      )
    }

    own_suggestions = tx.keeps_rule(
      "a member can only change their own suggestion, and can't accept it",
      rules.members_only_suggest(before, after, tx),
    )
    proved require own_suggestions

    no_new_suggestions = tx.keeps_rule(
      "while suggestions are stopped, a member can't add or reword one",
      rules.stopping_holds(before, after, tx),
    )
    proved require no_new_suggestions

    stays_declined = tx.keeps_rule(
      "a declined question stays as it was, unless it's erased",
      rules.declining_is_final(before, after),
    )
    proved require stays_declined

    same_author = tx.keeps_rule("a question keeps its author", rules.authors_stay(before, after))
    proved require same_author

    // ## Merging

    at_home = tx.keeps_rule(
      "a merged suggestion belongs to a question on its round's ballot",
      rules.homes_are_on_the_ballot(before, after),
    )
    proved require at_home

    if not tx.skips_proof {
      proved require only_proved(
        "no merged suggestion is ever without a home",
        rules.all_keep_their_homes(before, after),
      )
    }

    stays_merged = tx.keeps_rule(
      "a merged suggestion can't be reworded, and only a coordinator can take it out",
      rules.merged_ones_stay(before, after, tx),
    )
    proved require stays_merged

    // ## Erasing

    erased_by_coordinators = tx.keeps_rule(
      "only a coordinator can erase a question once voting has opened",
      rules.coordinators_erase(before, after, tx),
    )
    proved require erased_by_coordinators

    erased_together = tx.keeps_rule(
      "a question is erased from the ballot and the outcome together",
      rules.ballot_and_outcome_are_erased_together(before, after),
    )
    proved require erased_together

    if not tx.skips_proof {
      proved require only_proved(
        "an erasure leaves no merged or declined copy in its round",
        rules.no_copy_is_left_in_its_round(before, after),
      )
      proved require only_proved(
        "in any round, an erasure leaves a copy only on a candidate whose vote isn't over",
        rules.no_copy_is_left_in_any_round(before, after, tx.now),
      )
    }

    // ## Ballots

    own_ballots =
      tx.keeps_rule("only its member can change a ballot", rules.ballots_are_own(before, after, tx))
    proved require own_ballots

    groups_stay = tx.keeps_rule(
      "nobody's group changes after voting opens",
      rules.groups_are_locked(before, after),
    )
    proved require groups_stay

    picked_in_time = tx.keeps_rule(
      "picks only change while voting is open",
      rules.picks_are_in_time(before, after, tx),
    )
    proved require picked_in_time

    picked_from_ballot = tx.keeps_rule(
      "only a question on the ballot can be picked",
      rules.picks_are_on_the_ballot(before, after),
    )
    proved require picked_from_ballot

    ballots_stay = tx.keeps_rule(
      "no ballot is added or changed once voting has ended",
      rules.ballots_end_with_voting(before, after),
    )
    proved require ballots_stay
  }
}

// Names a rule that would take too long to test at every change, as `keeps_rule` names the others.
spec fn only_proved(_name: Literal, holds: Bool) -> Bool { holds }
