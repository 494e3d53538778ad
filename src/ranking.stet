// Choosing the top ten from the votes.
//
// A question is known here by its position in `support`, which has the oldest first. `support` says
// how many in each group picked each question, and `voters` how many in each group picked anything.
import ../share/group { Group, Headcount }
import ../share/round { list_size }

// ## Scores

// The score of a question that all of one group picked, and nobody else did. Every group's size
// divides it, so scores are whole numbers, and rounding can never make or break a tie.
pub fn full_support(voters: Headcount) -> i128 {
  i128(max(voters.patients, 1)) * max(voters.caregivers, 1) * max(voters.clinicians, 1)
}

// The sum of the groups' support percentages, on a scale where 100% is `full_support`.
pub fn score(support: Headcount, voters: Headcount) -> i128 {
  claim result
    == support.patients * vote_weight(voters, :patients)
      + support.caregivers * vote_weight(voters, :caregivers)
      + support.clinicians * vote_weight(voters, :clinicians)

  Group.all.sum(group => support.in_group(group) * vote_weight(voters, group))
}

// What one member's pick adds to a score.
fn vote_weight(voters: Headcount, group: Group) -> i128 {
  // All of a group's voters together weigh the same, whichever group it is and however many vote.
  claim if voters.in_group(group) > 0 { result * voters.in_group(group) == full_support(voters) }
  claim 0 < result < 1 << 64

  (patients, caregivers, clinicians) =
    (max(voters.patients, 1), max(voters.caregivers, 1), max(voters.clinicians, 1))
  match group {
    :patients => i128(caregivers) * clinicians
    :caregivers => i128(patients) * clinicians
    :clinicians => i128(patients) * caregivers
  }
}

// ## The spec's rules, as the claims below use them

pub spec fn leads(question: Int, group: Group, support: [Headcount], voters: Headcount) -> Bool {
  voters.in_group(group) > 0 and 0 <= question < support.size and every other in 0..support.size {
    support[other].in_group(group) < support[question].in_group(group)
      or (support[other].in_group(group) == support[question].in_group(group) and question <= other)
  }
}

pub spec fn beats(a: Int, b: Int, support: [Headcount], voters: Headcount) -> Bool {
  0 <= a < support.size
    and 0 <= b < support.size
    and (score(support[a], voters) > score(support[b], voters)
      or (score(support[a], voters) == score(support[b], voters) and a < b))
}

// ## Choosing

// Returns the question that most of a group picked, or none if the group didn't take part.
pub fn first_choice(group: Group, support: [Headcount], voters: Headcount) -> Int? {
  claim (result is none) == (voters.in_group(group) == 0 or support.is_empty())
  claim if result is some(question) { leads(question, group, support, voters) }

  if voters.in_group(group) == 0 or support.is_empty() { return none }
  var best = 0
  for question, picks in support {
    if picks.in_group(group) > support[best].in_group(group) { best = question }
  }

  best
}

// Returns the questions on the list, with the highest score first.
pub fn top_ten(support: [Headcount], voters: Headcount) -> List<Int> {
  claim result.size == min(10, support.size)
  claim every question in result { 0 <= question < support.size }

  // Each participating group's leading question has a place.
  claim every group: Group {
    every question in 0..support.size {
      if leads(question, group, support, voters) { result.has(question) }
    }
  }

  // Any other question that has a place beats all those that don't.
  claim every question in result {
    (any group: Group { leads(question, group, support, voters) })
      or every other in 0..support.size {
        result.has(other) or beats(question, other, support, voters)
      }
  }

  // The list is in order, and has no question twice.
  claim every i in 1..result.size { beats(result[i - 1], result[i], support, voters) }
  claim result.all_distinct(question => question)

  leaders = Group.all.filter_map(group => first_choice(group, support, voters))
  ranked = by_score(support, voters)

  // There are at most three leaders, so they always fit.
  proof pigeonhole(ranked.filter(question => leaders.has(question)), question => question, leaders)
  var places_left = list_size - ranked.count(question => leaders.has(question))
  var chosen = List<Int>()
  for done, question in ranked {
    invariant places_left >= 0 and chosen.size <= done and (places_left == 0 or chosen.size == done)
    invariant chosen.size + places_left + ranked[done..].count(it => leaders.has(it)) == list_size
    invariant every i in 0..done {
      chosen.has(ranked[i]) or (places_left == 0 and not leaders.has(ranked[i]))
    }

    invariant every placed in chosen {
      0 <= placed < support.size
        and every i in done..ranked.size { beats(placed, ranked[i], support, voters) }
    }

    invariant every placed in chosen {
      leaders.has(placed) or every i in 0..done {
        chosen.has(ranked[i]) or beats(placed, ranked[i], support, voters)
      }
    }

    invariant every i in 1..chosen.size { beats(chosen[i - 1], chosen[i], support, voters) }
    invariant chosen.all_distinct(it => it)

    if leaders.has(question) {
      chosen.push(question)
    } else if places_left > 0 {
      chosen.push(question)
      places_left -= 1
    }
  }

  chosen
}

// Returns every question, with the highest score first.
pub fn by_score(support: [Headcount], voters: Headcount) -> List<Int> {
  claim result.size == support.size
  claim every question in 0..support.size { result.has(question) }
  claim every question in result { 0 <= question < support.size }
  claim every i in 0..result.size {
    every j in i + 1..result.size { beats(result[i], result[j], support, voters) }
  }

  questions = List.filled_by(support.size, question => question)
  questions.sorted_by(question => (-score(support[question], voters), question))
}
