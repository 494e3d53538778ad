// How an outcome is saved, and how one that an earlier release saved is read.
import server/store
import ../share/group { Group, Headcount }
import ../share/outcome { is_ranked, Outcome, Score, Standing }
import ../share/question { Question }

pub data SavedOutcome { outcome: Outcome }

pub SavedOutcome is store.Row {
  version = 2
  fn upgrade(take old: OutcomeV1) -> SavedOutcome { SavedOutcome { outcome: from_version_1(old) } }
}

// Version 1 always has the ten in order of score, even if a group had only one or two voters.
data OutcomeV1 { voters: Headcount, standings: List<StandingV1> }

pub OutcomeV1 is store.Row

data StandingV1 {
  question: Question,
  rank: Int?,
  support: Headcount,
  first_choice_of: List<Group>,
  score: Score?,
}

fn from_version_1(old: OutcomeV1) -> Outcome {
  spec has_small_group = any group: Group { 0 < old.voters.in_group(group) < 3 }
  claim result.voters == old.voters

  // With a group of one or two, nothing is numbered, and the ten come first, from the oldest.
  claim if has_small_group {
    every i, standing in result.standings {
      standing.place is :missed
        or (standing.place is :listed
          and (i == 0
            or (result.standings[i - 1].place is :listed
              and result.standings[i - 1].question.id <= standing.question.id)))
    }
  }

  // Any other list keeps its order and its numbers.
  claim has_small_group
    or (result.standings.size == old.standings.size and every i, saved in old.standings {
      result.standings[i].question == saved.question
        and result.standings[i].place.rank() == saved.rank
    })

  has_ranks = is_ranked(old.voters)
  standings = old.standings.map(it => Standing {
    question: it.question,
    place: match it.rank {
      some(rank) => if has_ranks { :ranked(rank) } else { :listed }
      none => :missed
    },
    support: it.support,
    first_choice_of: it.first_choice_of,
    score: it.score,
  })

  if has_ranks { return Outcome { voters: old.voters, standings } }
  top_ten = standings.filter(it => it.place is :listed).sorted_by(it => it.question.id[..])
  Outcome { voters: old.voters, standings: top_ten + standings.filter(it => it.place is :missed) }
}
