import ../share/outcome { Place }
import ../share/question { Wording }

// The questions' ids are "0", "1" and so on.
fn numbered(size: Size) -> List<Question> {
  List.filled_by(size, i => Question {
    id: "{i}",
    round: 1,
    wording: Wording { text: "Why?", topic: :causes },
  })
}

fn cast(group: Group, picks: [Int]) -> Ballot {
  Ballot { group, picks: Set.of(picks.map(number => Text("{number}"))) }
}

fn order_of(outcome: Outcome) -> List<Text> { outcome.standings.map(it => copy it.question.id) }

test "a percentage is out of the group's voters, and not its picks or its members" {
  ballots = [
    cast(:patients, [0, 1]),
    cast(:patients, [1]),
    cast(:patients, [2]),
    cast(:patients, []),
  ]
  outcome = count(numbered(3), ballots)
  expect outcome.voters == Headcount { patients: 3 }
  expect order_of(outcome) == ["1", "0", "2"]
  expect outcome.standings.map(it => it.score else 0) == [66.7, 33.3, 33.3]
  expect outcome.standings.map(it => it.first_choice_of.size) == [1, 0, 0]
}

test "a score or a percentage that's exactly halfway is rounded up" {
  ballots = [cast(:patients, [1, 2]), cast(:patients, [1])] + List.filled(14, cast(:patients, [0]))
  Outcome { voters, standings } = count(numbered(3), ballots)
  expect standings.map(it => it.score else 0) == [87.5, 12.5, 6.3]
  expect standings.map(it => it.percent(:patients, voters) else 0) == [88, 13, 6]
}

test "a lone clinician has a full voice, though none of their figures are kept" {
  patients = [cast(:patients, [0, 1]), cast(:patients, [1]), cast(:patients, [2])]
  outcome = count(numbered(12), patients + [cast(:clinicians, [11])])
  expect outcome.standings[9] == Standing {
    question: numbered(12)[11],
    place: :listed,
    support: Headcount {},
    first_choice_of: [],
    score: none,
  }
}

test "below the top ten, the order doesn't give away what a withheld group picked" {
  patients = List.filled(3, cast(:patients, [0, 1, 2, 3, 4]))
  caregivers = List.filled(3, cast(:caregivers, [5, 6, 7, 8, 9]))
  clinicians = [cast(:clinicians, [0, each(10, 11, 12)]), cast(:clinicians, [0])]
  outcome = count(numbered(13), patients + caregivers + clinicians)
  expect order_of(outcome)[10..] == ["10", "11", "12"]
}

// ## A slow, plain model of the spec, which shares no code with the count

type Position = Int where 0 <= it < 14

data Vote { group: Group, picks: [Position; 3] }

// With at most 16 voters in a group, every percentage is a whole number of these parts.
const parts = 720_720

fn model_share(votes: [Vote], group: Group, question: Int) -> Int {
  members = votes.filter(vote => vote.group == group)
  if members.is_empty() { return 0 }
  members.count(vote => vote.picks.any(pick => pick == question)) * parts / members.size
}

fn model_sum(votes: [Vote], question: Int) -> Int {
  Group.all.sum(group => model_share(votes, group, question))
}

fn model_is_numbered(votes: [Vote]) -> Bool {
  Group.all.all(group => votes.count(vote => vote.group == group) is not 1 | 2)
}

fn model_top_ten(votes: [Vote]) -> List<Int> {
  everything = List.filled_by(14, i => Int(i))
  var chosen = List<Int>()
  for group in Group.all {
    leader = everything.sorted_by(it => -model_share(votes, group, it))[0]
    if votes.any(vote => vote.group == group) and not chosen.has(leader) { chosen.push(leader) }
  }

  for question in everything.sorted_by(it => -model_sum(votes, it)) {
    if chosen.size < 10 and not chosen.has(question) { chosen.push(question) }
  }

  if not model_is_numbered(votes) { return chosen.sorted() }
  chosen.sorted().sorted_by(it => -model_sum(votes, it))
}

fn outcome_of(votes: [Vote]) -> Outcome {
  count(numbered(14), votes.map(vote => cast(vote.group, vote.picks.map(it => Int(it)))))
}

test "the outcome matches the model" (drawn: [Vote?; 16]) {
  votes = drawn.filter_map(vote => vote)
  outcome = outcome_of(votes)
  expect order_of(outcome)[..10] == model_top_ten(votes).map(it => Text("{it}"))
  expect Set.of(order_of(outcome)).size == 14
  for i, standing in outcome.standings {
    place: Place = if model_is_numbered(votes) { :ranked(i + 1) } else { :listed }
    expect standing.place == if i < 10 { place } else { :missed }
    question = standing.question.id.to_int() else panic("an id is a number")
    for group in Group.all {
      size = votes.count(vote => vote.group == group)
      expected = if size < 3 { 0 } else { model_share(votes, group, question) * size / parts }
      expect standing.support.in_group(group) == expected
    }
  }
}

// Each voter comes with other picks, which they make instead if their group has one or two voters.
test "a small group's picks change nothing but which ten are listed" (
  drawn: [(Vote, [Position; 3])?; 9],
) {
  pairs = drawn.filter_map(pair => pair)
  votes = pairs.map(((vote, _)) => vote)
  changed = pairs.map(((vote, picks)) => {
    if votes.count(it => it.group == vote.group) < 3 { Vote { ..vote, picks } } else { vote }
  })

  if model_top_ten(votes).sorted() == model_top_ten(changed).sorted() {
    expect outcome_of(votes) == outcome_of(changed)
  }
}

test "a large community's vote is counted" {
  ballots = List.filled_by(5_000, i => cast(Group.all[i % 3], [299, i % 100, 100 + i % 150]))
  outcome = count(numbered(300), ballots)
  expect outcome.voters.total() == 5_000 and outcome.standings.size == 300
  expect outcome.standings[0].question.id == "299" and outcome.standings[0].score == 300.0
}
