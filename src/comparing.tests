import calls { Seen }
import server/scenarios { TestClient, anonymous }
import ../share/group { Group }
import ../share/question { Question, QuestionText }
import ../share/round { Details }
import ./account { joined }
import ./main { play }
import ./questions { asking }
import ./results { named, publish_list }
import ./review
import ./rounds { cancel_round, latest_round }
import ./voting { close_voting, with_questions }
import ./ballots

// `count` members of a group, who each pick the questions with these words.
data Bloc { group: Group, picks: List<Text>, count: Int = 3 }

const first_votes: List<Bloc> = [
  Bloc { group: :patients, picks: ["Q1", "Q2", "Q3"] },
  Bloc { group: :caregivers, picks: ["Q1"] },
]

const second_votes: List<Bloc> = [
  Bloc { group: :patients, picks: ["Q2", "Q3", "Q12"] },
  Bloc { group: :caregivers, picks: ["Q3", "Q13"] },
]

// Publishes round 1, with Q1 to Q10 at places 1 to 10 and Q11 and Q12 after them, and returns its
// coordinator.
fn first_list() -> TestClient {
  desk = with_questions(12)
  publish_vote(desk, first_votes)
  desk
}

// Starts a round with the last one's questions, unless `keeps_questions` is false, and `added`.
fn start_next(desk: TestClient, added: [QuestionText], keeps_questions: Bool = true) {
  number = latest_round(desk).number + 1
  desk.send(Server.rounds.start(Details { title: "Round {number}" }, keeps_questions))
  for text in added { desk.send(Server.review.add(number, asking(text))) }
}

// Publishes rounds 1 and 2. The second ten are Q3, Q2, Q12, Q13, Q1, and Q4 to Q8.
fn second_list() -> TestClient {
  desk = first_list()
  start_next(desk, ["Q13"])
  publish_vote(desk, second_votes)
  desk
}

fn on_ballot(desk: TestClient, round: Int, text: Str) -> Question {
  ballot = desk.send(Server.questions.accepted(round))
  ballot.first_where(it => it.wording.text == text) else panic("that isn't on the ballot")
}

// Opens the latest round's vote, and has new members cast these.
fn vote(desk: TestClient, blocs: [Bloc]) {
  round = latest_round(desk).number
  ballot = Seen.of(desk.send(Server.questions.accepted(round)))
  desk.send(Server.voting.open(round, ballot, Clock.now() + 24h))
  for bloc in blocs {
    ids = bloc.picks.map(text => copy on_ballot(desk, round, text).id)
    for i in 0..bloc.count {
      member = joined("{bloc.group.name}{round}-{i}")
      member.send(Server.ballots.choose_group(round, bloc.group))
      for id in ids { member.send(Server.ballots.set_pick(id, round, true)) }
    }
  }
}

fn publish_vote(desk: TestClient, blocs: [Bloc]) {
  vote(desk, blocs)
  close_voting(desk)
  publish_list(desk)
}

fn comparison_of(round: Int) -> Comparison? {
  anonymous().send(Server.results.report(round)).comparison
}

test "a report says how each question did last time, and which have left the ten" with scenarios {
  play(() => {
    desk = second_list()
    comparison = comparison_of(2) else panic("round 1 is published")
    expect comparison.earlier.number == 1 and comparison.last_time.size == 13
    cases: List<(Str, LastTime)> = [
      ("Q3", :had(:ranked(3))), ("Q9", :had(:ranked(9))), ("Q12", :had(:missed)), ("Q13", :new),
    ]
    for (text, expected) in cases {
      expect comparison.last_time.get(on_ballot(desk, 2, text).id) == expected
    }

    expect comparison.dropped.map(it => Text(it.question.wording.text)) == named([9, 10])
    expect comparison_of(1) is none
  })
}

test "a canceled round is passed over, even if it was counted" with scenarios {
  (was_counted, follows_a_list) = (each(false, true), each(false, true))
  play(() => {
    desk = with_questions(2)
    votes = [Bloc { group: :patients, picks: ["Q2"], count: 1 }]
    if follows_a_list {
      publish_vote(desk, votes)
      start_next(desk, [])
    }

    desk.send(Server.review.add(latest_round(desk).number, asking("Q3")))
    vote(desk, votes)
    if was_counted { close_voting(desk) }
    cancel_round(desk)
    start_next(desk, [])
    publish_vote(desk, votes)
    if follows_a_list {
      expect comparison_of(3)?.earlier.number == 1
      expect comparison_of(3)?.last_time.get(on_ballot(desk, 3, "Q3").id) == LastTime.new
    } else {
      expect comparison_of(2) is none
    }
  })
}
