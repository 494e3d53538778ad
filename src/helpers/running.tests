// The steps that take a round from its start to its published list. Each acts on the latest round,
// and names a question by its words. `desk` is a coordinator's client.
import calls { Seen }
import server/scenarios { TestClient }
import ../../share/group { Group }
import ../../share/question { Question, QuestionText, Wording }
import ../../share/round { Details, Round }
import ../account { joined, signed_in }
import ../ballots
import ../questions
import ../results
import ../review
import ../rounds
import ../voting

pub fn asking(text: QuestionText) -> Wording { Wording { text, topic: :treatment } }

// Gives Q1, Q2 or the like for each number.
pub fn named(numbers: [Int]) -> List<Text> { numbers.map(number => Text("Q{number}")) }

// ## Starting

// Starts round 1, and returns the admin, who coordinates it.
pub fn started() -> TestClient {
  desk = signed_in("admin")
  desk.send(Server.rounds.start(Details { title: "Priorities" }))
  desk
}

// The same, with Q1, Q2 and so on already on the ballot.
pub fn with_questions(count: Int) -> TestClient {
  desk = started()
  for number in 1..=count { desk.send(Server.review.add(1, asking("Q{number}"))) }
  desk
}

// Starts a round with the last one's questions, unless `keeps_questions` is false, and `added`.
pub fn start_next(desk: TestClient, added: [QuestionText], keeps_questions: Bool = true) {
  number = latest_round(desk).number + 1
  desk.send(Server.rounds.start(Details { title: "Round {number}" }, keeps_questions))
  for text in added { desk.send(Server.review.add(number, asking(text))) }
}

pub fn latest_round(member: TestClient) -> Round {
  member.send(Server.rounds.latest()) else panic("no round has started")
}

// ## Voting

// Gives the latest round's accepted questions, unless `round` names another.
pub fn ballot_of(member: TestClient, round: Int? = none) -> List<Question> {
  member.send(Server.questions.accepted(round else latest_round(member).number))
}

pub fn on_ballot(member: TestClient, text: Str, round: Int? = none) -> Question {
  with_words(ballot_of(member, round: round), text)
}

fn with_words(ballot: [Question], text: Str) -> Question {
  ballot.first_where(it => it.wording.text == text) else panic("{text} isn't on the ballot")
}

pub fn open_voting(desk: TestClient, length: Duration = 24h) {
  round = latest_round(desk).number
  desk.send(Server.voting.open(round, Seen.of(ballot_of(desk, round: round)), Clock.now() + length))
}

pub fn pick(member: TestClient, texts: [Text]) {
  if texts.is_empty() { return }
  ballot = ballot_of(member)
  for text in texts {
    Question { id, round, .. } = with_words(ballot, text)
    member.send(Server.ballots.set_pick(id, round, true))
  }
}

pub fn vote(member: TestClient, group: Group, picks: [Text]) {
  member.send(Server.ballots.choose_group(latest_round(member).number, group))
  pick(member, picks)
}

// Has someone new join and vote. With no picks, they only choose their group.
pub fn voter(name: Str, group: Group, picks: [Text]) -> TestClient {
  member = joined(name)
  vote(member, group, picks)
  member
}

// What each voter in each group picks.
pub data Votes {
  patients: List<List<Text>> = [],
  caregivers: List<List<Text>> = [],
  clinicians: List<List<Text>> = [],
}

// Three voters are the fewest that give their group figures.
pub fn three_pick(picks: List<Text>) -> List<List<Text>> { List.filled(3, picks) }

// Has new members cast these. The first patient in round 2 is `signed_in("patients2-0")`.
pub fn cast(desk: TestClient, votes: Votes) {
  round = latest_round(desk).number
  for group in Group.all {
    ballots = match group {
      :patients => votes.patients
      :caregivers => votes.caregivers
      :clinicians => votes.clinicians
    }

    for i, picks in ballots { _ = voter("{group.name}{round}-{i}", group, picks) }
  }
}

// ## Ending

pub fn close_voting(desk: TestClient) {
  desk.send(Server.voting.close_early(Seen.of(latest_round(desk))))
}

pub fn publish_list(desk: TestClient) {
  desk.send(Server.results.publish(Seen.of(latest_round(desk))))
}

pub fn cancel_round(desk: TestClient) {
  desk.send(Server.rounds.cancel(Seen.of(latest_round(desk))))
}

// Takes a round that's collecting as far as its count.
pub fn hold_vote(desk: TestClient, votes: Votes) {
  open_voting(desk)
  cast(desk, votes)
  close_voting(desk)
}

// The same, and publishes the list.
pub fn publish_vote(desk: TestClient, votes: Votes) {
  hold_vote(desk, votes)
  publish_list(desk)
}
