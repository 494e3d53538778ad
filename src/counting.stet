// Turns a round's ballots into its outcome, leaving out whatever would show one person's picks.
import ../share/group { Group, Headcount }
import ../share/outcome { is_ranked, is_shown, Outcome, Score, Standing }
import ../share/question { Question }
import ./ranking
import ./state { Ballot }

// `questions` has the oldest first.
pub fn count(questions: [Question], ballots: [Ballot]) -> Outcome {
  // The outcome begins with the top ten, chosen from every ballot, withheld or not. They're
  // numbered by score, unless a group has one or two voters. Then they're oldest first, with no
  // numbers.
  spec chosen = chosen_from(questions, ballots)
  spec has_small_group = any group: Group { 0 < count_voters(ballots).in_group(group) < 3 }
  claim result.standings.size >= chosen.size
  claim every i in 0..chosen.size {
    spec standing = result.standings[i]
    if has_small_group {
      standing.question == questions[chosen.sorted()[i]] and standing.place is :listed
    } else {
      standing.question == questions[chosen[i]] and standing.place.rank() == i + 1
    }
  }

  claim every i in chosen.size..result.standings.size { result.standings[i].place is :missed }

  // Nothing is said about what a group of one or two picked.
  claim every group: Group {
    spec size = ballots.count(ballot => ballot.group == group and ballot.picks.size > 0)
    every standing in result.standings {
      if 0 < size < 3 {
        standing.support.in_group(group) == 0
          and not standing.first_choice_of.has(group)
          and standing.score is none
      }
    }
  }

  voters = count_voters(ballots)
  support = support_for(questions, ballots)
  best_first = ranking.top_ten(support, voters)
  top_ten = if is_ranked(voters) { best_first } else { best_first.sorted() }
  describe(questions, top_ten, without_withheld(support, voters), voters)
}

// What a group of one or two picked affects nothing in the outcome but which ten are listed.
pub proof fn small_groups_stay_secret(questions: [Question], ballots: [Ballot], others: [Ballot]) {
  require count_voters(ballots) == count_voters(others)
  require every group: Group {
    0 < count_voters(ballots).in_group(group) < 3 or every question in questions {
      count_support(ballots, question.id).in_group(group)
        == count_support(others, question.id).in_group(group)
    }
  }

  require every position: Int {
    chosen_from(questions, ballots).has(position) == chosen_from(questions, others).has(position)
  }

  claim if count(questions, ballots) returns outcome and count(questions, others) returns other {
    identical(outcome, other)
  }

  voters = count_voters(ballots)
  (first, second) = (support_for(questions, ballots), support_for(questions, others))
  prove identical(without_withheld(first, voters), without_withheld(second, voters))
  if is_ranked(voters) {
    prove identical(first, second)
  } else {
    proof sort_alike(chosen_from(questions, ballots), chosen_from(questions, others))
  }
}

// Sorting leaves no trace of the order that a list was in.
proof fn sort_alike(a: [Int], b: [Int]) {
  require a.all_distinct(it => it) and b.all_distinct(it => it)
  require every position: Int { a.has(position) == b.has(position) }
  claim identical(a.sorted(), b.sorted())

  proof permutation_distinct(a, a.sorted(), it => it)
  proof permutation_distinct(b, b.sorted(), it => it)
  prove every position in a.sorted() { a.has(position) and b.sorted().has(position) }
  prove every position in b.sorted() { b.has(position) and a.sorted().has(position) }
  proof same_members_sorted(a.sorted(), b.sorted(), (x, y) => x < y)
}

spec fn chosen_from(questions: [Question], ballots: [Ballot]) -> List<Int> {
  ranking.top_ten(support_for(questions, ballots), count_voters(ballots))
}

fn count_voters(ballots: [Ballot]) -> Headcount {
  claim every group: Group {
    result.in_group(group) == ballots.count(it => it.group == group and it.picks.size > 0)
  }

  Headcount.by(group => ballots.count(it => it.group == group and it.picks.size > 0))
}

fn count_support(ballots: [Ballot], id: Text) -> Headcount {
  claim every group: Group {
    result.in_group(group) == ballots.count(it => it.group == group and it.picks.has(id))
  }

  Headcount.by(group => ballots.count(it => it.group == group and it.picks.has(id)))
}

fn support_for(questions: [Question], ballots: [Ballot]) -> List<Headcount> {
  questions.map(question => count_support(ballots, question.id))
}

fn without_withheld(support: [Headcount], voters: Headcount) -> List<Headcount> {
  support.map(counts => {
    Headcount.by(group => if is_shown(group, voters) { counts.in_group(group) } else { 0 })
  })
}

// This isn't given a withheld group's picks, or an order that depends on them, so they can't show
// even in the order of the questions that missed the list.
fn describe(
  questions: [Question],
  top_ten: [Int],
  support: [Headcount],
  voters: Headcount,
) -> Outcome {
  others = ranking.by_score(support, voters).filter(position => not top_ten.has(position))
  leaders = Group.all.map(group => ranking.first_choice(group, support, voters))
  has_ranks = is_ranked(voters)
  standings = (top_ten + others).map(position => Standing {
    question: questions[position],
    place: match top_ten.find(position) {
      some(index) => if has_ranks { :ranked(index + 1) } else { :listed }
      none => :missed
    },
    support: support[position],
    first_choice_of: Group.all.filter(it => is_shown(it, voters) and leaders[Int(it)] == position),
    score: if has_ranks { rounded_score(support[position], voters) } else { none },
  })

  Outcome { voters, standings }
}

// This rounds a half up.
fn rounded_score(support: Headcount, voters: Headcount) -> Score {
  full = ranking.full_support(voters)
  Score.units(Int((ranking.score(support, voters) * 2_000 + full) / (2 * full)))
}
