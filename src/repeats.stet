// Keeping the same words from being on a ballot twice, where they would split their votes.
import calls
import ../share/question { isolated, Question, Wording }
import ./same_words { words_of }
import ./state { State }

// `except` is this question's id, if it has one.
pub fn check_not_listed(db: State, round: Int, wording: Wording, except: Str = "") {
  words = words_of(wording.text)
  listed = db.questions_with(round, :accepted)
  if listed.any(other => other.id != except and words_of(other.wording.text) == words) {
    fail calls.invalid("That question is already on the ballot.")
  }
}

// An earlier release's test was narrower, so a ballot that it began, or that's copied from one of
// its ballots, may have the same words twice.
pub fn check_no_repeats(listed: [Question]) {
  claim succeeds == every i, one in listed {
    every j, other in listed {
      i == j or words_of(one.wording.text) != words_of(other.wording.text)
    }
  }

  var by_words = Map<Text, Text>()
  for done, question in listed {
    invariant every key: Text {
      by_words.has(key) == listed[..done].any(it => words_of(it.wording.text) == key)
    }

    invariant listed[..done].all_distinct(it => words_of(it.wording.text))

    (text, words) = (question.wording.text, words_of(question.wording.text))
    if by_words.get(words) is some(first) {
      fail calls.invalid(
        "“{isolated(first)}” and “{isolated(text)}” have the same words, and would split their votes. Merge, reword or decline one of them first."
      )
    }

    by_words[words] = text
  }
}
