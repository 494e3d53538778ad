// Turns a round's ballots into its outcome, leaving out whatever would show one person's picks.
import ../share/group { Group, Headcount }
import ../share/outcome { is_ranked, is_shown, Outcome, Score, Standing }
import ../share/question { Question }
import ./ranking
import ./state { Ballot }

part counting_lemmas

// ## The spec's terms, which the claims use and the code doesn't

pub spec fn voters_in(group: Group, ballots: [Ballot]) -> Int {
  ballots.count(ballot => ballot.group == group and ballot.picks.size > 0)
}

spec fn picks_for(question: Question, group: Group, ballots: [Ballot]) -> Int {
  ballots.count(ballot => ballot.group == group and ballot.picks.has(question.id))
}

// No question has more of the group's picks than the one at `position`, and no older one has as
// many. `questions` has the oldest first.
spec fn is_leader(position: Int, group: Group, questions: [Question], ballots: [Ballot]) -> Bool {
  question = questions.get(position) else return false
  every i, other in questions {
    picks_for(other, group, ballots) < picks_for(question, group, ballots)
      or (picks_for(other, group, ballots) == picks_for(question, group, ballots) and position <= i)
  }
}

// The sum of the groups' support, as a fraction in which 1 is 100%.
spec fn exact_sum(support: Headcount, voters: Headcount) -> (Int, Int) {
  patients = Int(max(voters.patients, 1))
  caregivers = Int(max(voters.caregivers, 1))
  clinicians = Int(max(voters.clinicians, 1))
  numerator = support.patients * caregivers * clinicians
    + support.caregivers * patients * clinicians
    + support.clinicians * patients * caregivers
  (numerator, patients * caregivers * clinicians)
}

// The score is that sum to the nearest tenth of a percent, with a half rounded up.
spec fn is_score_of(score: Score, support: Headcount, voters: Headcount) -> Bool {
  opaque
  (numerator, denominator) = exact_sum(support, voters)
  (2 * score.units - 1) * denominator <= 2_000 * numerator < (2 * score.units + 1) * denominator
}

// ## The count

// `questions` has the oldest first.
pub fn count(questions: [Question], ballots: [Ballot]) -> Outcome {
  // The outcome begins with the top ten, chosen from every ballot, withheld or not. They're
  // numbered by score, unless a group has one or two voters. Then they're oldest first, with no
  // numbers.
  spec chosen = chosen_from(questions, ballots)
  spec has_small_group = any group: Group { 0 < count_voters(ballots).in_group(group) < 3 }
  claim result.standings.size >= chosen.size
  claim every i in 0..chosen.size {
    spec standing = result.standings[i]
    if has_small_group {
      standing.question == questions[chosen.sorted()[i]] and standing.place is :listed
    } else {
      standing.question == questions[chosen[i]] and standing.place.rank() == i + 1
    }
  }

  claim every i in chosen.size..result.standings.size { result.standings[i].place is :missed }

  // Nothing is said about what a group of one or two picked.
  claim every group: Group {
    spec size = ballots.count(ballot => ballot.group == group and ballot.picks.size > 0)
    every standing in result.standings {
      if 0 < size < 3 {
        standing.support.in_group(group) == 0
          and not standing.first_choice_of.has(group)
          and standing.score is none
      }
    }
  }

  // Each question has exactly one row.
  claim is_permutation(result.standings.map(standing => standing.question), questions)

  // The turnout is of those who picked a question.
  claim every group: Group { result.voters.in_group(group) == voters_in(group, ballots) }

  // A group of three or more has its true figures.
  claim every standing in result.standings {
    every group: Group {
      standing.support.in_group(group)
        == if voters_in(group, ballots) >= 3 {
          picks_for(standing.question, group, ballots)
        } else {
          0
        }
    }
  }

  // Every question has the score of those figures, unless a group has one or two voters.
  claim every standing in result.standings {
    has_small_group
      or (standing.score is some(score) and is_score_of(score, standing.support, result.voters))
  }

  // The questions that missed follow by the scores of the figures that are shown.
  claim every i in chosen.size + 1..result.standings.size {
    ranking.score(result.standings[i - 1].support, result.voters)
      >= ranking.score(result.standings[i].support, result.voters)
  }

  // The leading question of a group of three or more is named as its first choice, and no other is.
  spec has_no_repeats = questions.all_distinct(question => question.id)
  claim every standing in result.standings {
    every i, question in questions {
      if has_no_repeats and standing.question.id == question.id {
        every group: Group {
          standing.first_choice_of.has(group)
            == (voters_in(group, ballots) >= 3 and is_leader(i, group, questions, ballots))
        }
      }
    }
  }

  // No group that voted, however small, finds its leading question left off.
  claim every standing in result.standings {
    every i, question in questions {
      if has_no_repeats and standing.question.id == question.id {
        every group: Group {
          if voters_in(group, ballots) > 0 and is_leader(i, group, questions, ballots) {
            standing.place is not :missed
          }
        }
      }
    }
  }

  voters = count_voters(ballots)
  support = support_for(questions, ballots)
  best_first = ranking.top_ten(support, voters)
  top_ten = if is_ranked(voters) { best_first } else { best_first.sorted() }
  prove is_ranked(voters) != has_small_group
  shown = without_withheld(support, voters)
  proof leaders_agree(questions, ballots, support, voters)
  proof leaders_agree(questions, ballots, shown, voters)
  described = describe(questions, top_ten, shown, voters)

  // A row's id tells its question's position, and so its age.
  spec rows = row_order(top_ten, shown, voters)
  prove every row, standing in described.standings {
    every i, question in questions {
      if has_no_repeats and standing.question.id == question.id { rows[row] == i }
    }
  }

  described
}

// What a group of one or two picked affects nothing in the outcome but which ten are listed.
pub proof fn small_groups_stay_secret(questions: [Question], ballots: [Ballot], others: [Ballot]) {
  require count_voters(ballots) == count_voters(others)
  require every group: Group {
    0 < count_voters(ballots).in_group(group) < 3 or every question in questions {
      count_support(ballots, question.id).in_group(group)
        == count_support(others, question.id).in_group(group)
    }
  }

  require every position: Int {
    chosen_from(questions, ballots).has(position) == chosen_from(questions, others).has(position)
  }

  claim if count(questions, ballots) returns outcome and count(questions, others) returns other {
    identical(outcome, other)
  }

  voters = count_voters(ballots)
  (first, second) = (support_for(questions, ballots), support_for(questions, others))
  prove identical(without_withheld(first, voters), without_withheld(second, voters))
  if is_ranked(voters) {
    prove identical(first, second)
  } else {
    proof sort_alike(chosen_from(questions, ballots), chosen_from(questions, others))
  }
}

spec fn chosen_from(questions: [Question], ballots: [Ballot]) -> List<Int> {
  ranking.top_ten(support_for(questions, ballots), count_voters(ballots))
}

fn count_voters(ballots: [Ballot]) -> Headcount {
  claim every group: Group {
    result.in_group(group) == ballots.count(it => it.group == group and it.picks.size > 0)
  }

  Headcount.by(group => ballots.count(it => it.group == group and it.picks.size > 0))
}

fn count_support(ballots: [Ballot], id: Text) -> Headcount {
  claim every group: Group {
    result.in_group(group) == ballots.count(it => it.group == group and it.picks.has(id))
  }

  Headcount.by(group => ballots.count(it => it.group == group and it.picks.has(id)))
}

fn support_for(questions: [Question], ballots: [Ballot]) -> List<Headcount> {
  claim result.size == questions.size
  claim every i, question in questions {
    every group: Group {
      result[i].in_group(group) == picks_for(question, group, ballots)
    }
  }

  questions.map(question => count_support(ballots, question.id))
}

fn without_withheld(support: [Headcount], voters: Headcount) -> List<Headcount> {
  claim result.size == support.size
  claim every i, counts in support {
    every group: Group {
      result[i].in_group(group)
        == if voters.in_group(group) >= 3 { counts.in_group(group) } else { 0 }
    }
  }

  support.map(counts => {
    Headcount.by(group => if is_shown(group, voters) { counts.in_group(group) } else { 0 })
  })
}

// This isn't given a withheld group's picks, or an order that depends on them, so they can't show
// even in the order of the questions that missed the list.
fn describe(
  questions: [Question],
  top_ten: [Int],
  support: [Headcount],
  voters: Headcount,
) -> Outcome {
  proved require support.size == questions.size and top_ten.all_distinct(it => it)
  proved require every position in top_ten { 0 <= position < questions.size }
  claim is_permutation(result.standings.map(standing => standing.question), questions)
  claim result.voters == voters and result.standings.size == questions.size
  spec rows = row_order(top_ten, support, voters)
  claim every i, standing in result.standings {
    standing.question == questions[rows[i]] and standing.support == support[rows[i]]
  }

  claim every i, standing in result.standings {
    if i >= top_ten.size {
      standing.place is :missed
    } else if is_ranked(voters) {
      standing.place.rank() == i + 1
    } else {
      standing.place is :listed
    }
  }

  claim every i, standing in result.standings {
    every group: Group {
      standing.first_choice_of.has(group)
        == (is_shown(group, voters) and ranking.leads(rows[i], group, support, voters))
    }
  }

  claim every standing in result.standings {
    match standing.score {
      some(score) => is_ranked(voters) and is_score_of(score, standing.support, voters)
      none => not is_ranked(voters)
    }
  }

  claim every i in top_ten.size + 1..result.standings.size {
    ranking.score(result.standings[i - 1].support, voters)
      >= ranking.score(result.standings[i].support, voters)
  }

  order = row_order(top_ten, support, voters)
  proof takes_each_once(order, questions)
  leaders = Group.all.map(group => ranking.first_choice(group, support, voters))
  has_ranks = is_ranked(voters)
  standings = order.map(position => Standing {
    question: questions[position],
    place: match top_ten.find(position) {
      some(index) => if has_ranks { :ranked(index + 1) } else { :listed }
      none => :missed
    },
    support: support[position],
    first_choice_of: Group.all.filter(it => is_shown(it, voters) and leaders[Int(it)] == position),
    score: if has_ranks { rounded_score(support[position], voters) } else { none },
  })

  prove identical(
    standings.map(standing => standing.question),
    order.map(position => questions[position]),
  )
  Outcome { voters, standings }
}

// Returns every question's position, with the top ten first and the others by score.
fn row_order(top_ten: [Int], support: [Headcount], voters: Headcount) -> List<Int> {
  proved require top_ten.all_distinct(it => it)
  proved require every position in top_ten { 0 <= position < support.size }
  claim result.size >= top_ten.size and every i, position in top_ten { result[i] == position }
  claim result.all_distinct(it => it)
  claim every position in result { 0 <= position < support.size }
  claim every position in 0..support.size { result.has(position) }
  claim every i in top_ten.size + 1..result.size {
    ranking.beats(result[i - 1], result[i], support, voters)
  }

  top_ten + ranking.by_score(support, voters).filter(position => not top_ten.has(position))
}

// This rounds a half up.
fn rounded_score(support: Headcount, voters: Headcount) -> Score {
  claim is_score_of(result, support, voters)

  full = ranking.full_support(voters)
  Score.units(Int((ranking.score(support, voters) * 2_000 + full) / (2 * full)))
}
