// Turns a round's ballots into its outcome, leaving out whatever would show one person's picks.
import ../share/group { Group, Headcount }
import ../share/outcome { is_shown, Outcome, Score, Standing, withheld_groups }
import ../share/question { Question }
import ./ranking
import ./state { Ballot }

// `questions` has the oldest first.
pub fn count(questions: [Question], ballots: [Ballot]) -> Outcome {
  // The outcome begins with the top ten, chosen from every ballot, withheld or not.
  spec every_pick = questions.map(question => count_support(ballots, question.id))
  spec chosen = ranking.top_ten(every_pick, count_voters(ballots))
  claim result.standings.size >= chosen.size
  claim every i in 0..chosen.size { result.standings[i].question == questions[chosen[i]] }

  // Nothing is said about what a group of one or two picked.
  claim every group: Group {
    spec size = ballots.count(ballot => ballot.group == group and ballot.picks.size > 0)
    every standing in result.standings {
      if 0 < size < 3 {
        standing.support.in_group(group) == 0
          and not standing.first_choice_of.has(group)
          and standing.score is none
      }
    }
  }

  voters = count_voters(ballots)
  support = questions.map(question => count_support(ballots, question.id))
  top_ten = ranking.top_ten(support, voters)
  describe(questions, top_ten, support.map(picks => without_withheld(picks, voters)), voters)
}

// What a group of one or two picked affects nothing in the outcome but which ten are listed.
pub proof fn small_groups_stay_secret(questions: [Question], ballots: [Ballot], others: [Ballot]) {
  require count_voters(ballots) == count_voters(others)
  require every group: Group {
    0 < count_voters(ballots).in_group(group) < 3 or every question in questions {
      count_support(ballots, question.id).in_group(group)
        == count_support(others, question.id).in_group(group)
    }
  }

  require every position: Int {
    chosen_from(questions, ballots).has(position) == chosen_from(questions, others).has(position)
  }

  claim identical(count(questions, ballots), count(questions, others))
}

spec fn chosen_from(questions: [Question], ballots: [Ballot]) -> List<Int> {
  ranking.top_ten(questions.map(it => count_support(ballots, it.id)), count_voters(ballots))
}

fn count_voters(ballots: [Ballot]) -> Headcount {
  claim every group: Group {
    result.in_group(group) == ballots.count(it => it.group == group and it.picks.size > 0)
  }

  Headcount.by(group => ballots.count(it => it.group == group and it.picks.size > 0))
}

fn count_support(ballots: [Ballot], id: Text) -> Headcount {
  claim every group: Group {
    result.in_group(group) == ballots.count(it => it.group == group and it.picks.has(id))
  }

  Headcount.by(group => ballots.count(it => it.group == group and it.picks.has(id)))
}

fn without_withheld(counts: Headcount, voters: Headcount) -> Headcount {
  Headcount.by(group => if is_shown(group, voters) { counts.in_group(group) } else { 0 })
}

// This isn't given a withheld group's picks, so they can't show even in the order of the questions
// that missed the list.
fn describe(
  questions: [Question],
  top_ten: [Int],
  support: [Headcount],
  voters: Headcount,
) -> Outcome {
  others = ranking.by_score(support, voters).filter(position => not top_ten.has(position))
  leaders = Group.all.map(group => ranking.first_choice(group, support, voters))
  has_scores = withheld_groups(voters).is_empty()
  standings = (top_ten + others).map(position => Standing {
    question: questions[position],
    rank: top_ten.find(position).map(index => index + 1),
    support: support[position],
    first_choice_of: Group.all.filter(it => is_shown(it, voters) and leaders[Int(it)] == position),
    score: if has_scores { rounded_score(support[position], voters) } else { none },
  })

  Outcome { voters, standings }
}

// This rounds a half up.
fn rounded_score(support: Headcount, voters: Headcount) -> Score {
  full = ranking.full_support(voters)
  Score.units(Int((ranking.score(support, voters) * 2_000 + full) / (2 * full)))
}
