// How an outcome is saved, and how one that an earlier release saved is read.
import server/store
import ../share/group { Group, Headcount }
import ../share/outcome { is_ranked, Outcome, Score, Standing }
import ../share/question { Question }

pub data SavedOutcome { outcome: Outcome }

pub SavedOutcome is store.Row {
  version = 2
  fn upgrade(take old: OutcomeV1) -> SavedOutcome { SavedOutcome { outcome: from_version_1(old) } }
}

// Version 1 always has the ten in order of score, even if a group had only one or two voters.
data OutcomeV1 { voters: Headcount, standings: List<StandingV1> }

pub OutcomeV1 is store.Row

data StandingV1 {
  question: Question,
  rank: Int?,
  support: Headcount,
  first_choice_of: List<Group>,
  score: Score?,
}

// All that a row says, apart from its number.
spec data Facts {
  question: Question,
  is_in_the_ten: Bool,
  support: Headcount,
  first_choice_of: List<Group>,
  score: Score?,
}

spec fn old_facts(row: StandingV1) -> Facts {
  StandingV1 { question, rank, support, first_choice_of, score } = row
  Facts { question, is_in_the_ten: rank is not none, support, first_choice_of, score }
}

spec fn new_facts(row: Standing) -> Facts {
  Standing { question, place, support, first_choice_of, score } = row
  Facts { question, is_in_the_ten: place is not :missed, support, first_choice_of, score }
}

fn from_version_1(old: OutcomeV1) -> Outcome {
  spec has_small_group = any group: Group { 0 < old.voters.in_group(group) < 3 }
  claim result.voters == old.voters

  // No row is lost or repeated, and each keeps its figures and stays in the ten or out of it.
  claim is_permutation(result.standings.map(new_facts), old.standings.map(old_facts))

  // With a group of one or two, nothing is numbered, and the ten come first, from the oldest.
  claim if has_small_group {
    every i, standing in result.standings {
      standing.place is :missed
        or (standing.place is :listed
          and (i == 0
            or (result.standings[i - 1].place is :listed
              and result.standings[i - 1].question.id <= standing.question.id)))
    }
  }

  // The questions that missed the list keep their order.
  claim identical(
    result.standings.map(new_facts).filter(it => not it.is_in_the_ten),
    old.standings.map(old_facts).filter(it => not it.is_in_the_ten),
  )

  // Any other list keeps its order and its numbers.
  claim has_small_group
    or (result.standings.size == old.standings.size and every i, saved in old.standings {
      result.standings[i].question == saved.question
        and result.standings[i].place.rank() == saved.rank
    })

  has_ranks = is_ranked(old.voters)
  standings = old.standings.map(it => Standing {
    question: it.question,
    place: match it.rank {
      some(rank) => if has_ranks { :ranked(rank) } else { :listed }
      none => :missed
    },
    support: it.support,
    first_choice_of: it.first_choice_of,
    score: it.score,
  })

  prove identical(standings.map(new_facts), old.standings.map(old_facts))
  if has_ranks { return Outcome { voters: old.voters, standings } }
  top_ten = standings.filter(it => it.place is :listed).sorted_by(it => it.question.id[..])
  spec missed = standings.filter(it => it.place is :missed)
  proof permutation_partition(standings, it => it.place is :listed, it => it.place is :missed)
  prove is_permutation(top_ten + missed, standings)
  proof permutation_map(top_ten + missed, standings, new_facts)
  proof filter_none(top_ten, it => it.place is :missed)
  proof filter_all(missed, it => it.place is :missed)
  proof filter_join(top_ten, missed, it => it.place is :missed)
  proof misses_alike(standings)
  proof misses_alike(top_ten + missed)
  Outcome { voters: old.voters, standings: top_ten + standings.filter(it => it.place is :missed) }
}

// The rows that missed the list can be picked out before their facts are read, or after.
proof fn misses_alike(rows: [Standing]) {
  claim identical(
    rows.map(new_facts).filter(it => not it.is_in_the_ten),
    rows.filter(it => it.place is :missed).map(new_facts),
  )

  if rows.size > 0 { misses_alike(rows[..rows.size - 1]) }
}
