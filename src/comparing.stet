// Compares a round's list with the last one that was published before it. This is worked out from
// the two outcomes whenever it's asked for, and nothing of it is saved. So it keeps no trace of a
// question's words once they're erased.
import ../share/comparison { Comparison, LastTime }
import ../share/outcome { Outcome, Place, Standing }
import ../share/question { erased_in_place_text }
import ../share/round { Round }
import ./access
import ./rounds
import ./same_words { words_of }
import ./state { State }

// ## The rules' terms, which the claims use and the code doesn't

spec fn has_words(standing: Standing) -> Bool {
  standing.question.wording.text != erased_in_place_text
}

spec fn are_same(a: Standing, b: Standing) -> Bool {
  has_words(a)
    and has_words(b)
    and words_of(a.question.wording.text) == words_of(b.question.wording.text)
}

spec fn is_last_time_of(last_time: LastTime, standing: Standing, earlier: Outcome) -> Bool {
  is_found = any other in earlier.standings { are_same(standing, other) }
  match last_time {
    :had(place) => any other in earlier.standings {
      are_same(standing, other) and other.place == place
    }
    :new => has_words(standing) and not is_found and earlier.standings.all(has_words)
    :new_or_erased => has_words(standing) and not is_found and not earlier.standings.all(has_words)
    :unknown => not has_words(standing)
  }
}

spec fn are_last_times_of(
  found: Map<Text, LastTime>,
  standings: [Standing],
  earlier: Outcome,
) -> Bool {
  (every standing in standings { found.has(standing.question.id) })
    and every id, last_time in found {
      any standing in standings {
        standing.question.id == id and is_last_time_of(last_time, standing, earlier)
      }
    }
}

spec fn has_stayed(standing: Standing, later: Outcome) -> Bool {
  any other in later.standings { other.place is not :missed and are_same(standing, other) }
}

// Whether one of the later ten could be this question, if one of the two hadn't been erased.
spec fn may_have_stayed(standing: Standing, earlier: Outcome, later: Outcome) -> Bool {
  any other in later.standings {
    other.place is not :missed
      and not (has_words(standing) and has_words(other))
      and not later.standings.any(it => are_same(standing, it))
      and not earlier.standings.any(it => are_same(other, it))
  }
}

spec fn has_left(standing: Standing, earlier: Outcome, later: Outcome) -> Bool {
  not has_stayed(standing, later) and not may_have_stayed(standing, earlier, later)
}

spec fn is_comparison_of(comparison: Comparison, later: Outcome, earlier: Outcome) -> Bool {
  ten = earlier.standings.filter(it => it.place is not :missed)
  comparison.earlier_voters == earlier.voters
    and are_last_times_of(comparison.last_time, later.standings, earlier)
    and identical(comparison.dropped, ten.filter(it => has_left(it, earlier, later)))
    and comparison.untraced == ten.count(it => may_have_stayed(it, earlier, later))
}

// It's with the last round that was published before this one, and is none if there's none.
pub spec fn is_right_for(
  comparison: Comparison?,
  db: State,
  number: Int,
  outcome: Outcome,
) -> Bool {
  earlier = comparison?.earlier.number else 0
  (every between in earlier + 1..number {
    db.rounds.row(between)?.stage is not some(:published(_))
  })
    and if comparison is some(found) {
      earlier < number
        and db.rounds.row(earlier) is some(round)
        and round.stage is :published(_)
        and (found.earlier.details, found.earlier.stage) == (round.details, round.stage)
        and db.outcomes.row(earlier) is some(saved)
        and is_comparison_of(found, outcome, saved.outcome)
    }
}

// ## The comparison

// `outcome` is that of the round with this number.
pub fn with_round_before(db: State, number: Int, outcome: Outcome) -> Comparison? {
  claim is_right_for(result, db, number, outcome)

  earlier = try last_published_before(db, number)

  // It's read as a visitor would read it, whoever is asking.
  earlier_outcome =
    access.outcome(db, none, earlier.number) else panic("voting never closes without an outcome")
  compare(outcome, earlier, earlier_outcome)
}

fn last_published_before(db: State, number: Int) -> Round? {
  for earlier in reverse 1..number {
    if db.rounds.get(earlier) is some(saved) and saved.stage is :published(_) {
      return rounds.shown(earlier, saved)
    }
  }

  none
}

fn compare(outcome: Outcome, earlier: Round, earlier_outcome: Outcome) -> Comparison {
  claim result.earlier == earlier and is_comparison_of(result, outcome, earlier_outcome)

  (now, before) = (Indexed.of(outcome), Indexed.of(earlier_outcome))
  var last_time = Map<Text, LastTime>()
  for done, standing in outcome.standings {
    invariant are_last_times_of(last_time, outcome.standings[..done], earlier_outcome)

    last_time[standing.question.id] = last_time_of(standing, before)
  }

  earlier_ten = earlier_outcome.top_ten()
  var dropped = List<Standing>(), untraced = 0
  for done, standing in earlier_ten {
    invariant identical(
      dropped,
      earlier_ten[..done].filter(it => has_left(it, earlier_outcome, outcome)),
    )
    invariant untraced
      == earlier_ten[..done].count(it => may_have_stayed(it, earlier_outcome, outcome))

    match fate_of(standing, before, now) {
      :stayed => {}
      :dropped => dropped.push(standing)
      :untraced => untraced += 1
    }
  }

  Comparison { earlier, earlier_voters: earlier_outcome.voters, last_time, dropped, untraced }
}

fn last_time_of(standing: Standing, before: Indexed) -> LastTime {
  claim is_last_time_of(result, standing, before.outcome)

  if is_erased(standing) { return :unknown }
  if before.places.get(words_in(standing)) is some(place) { return :had(place) }
  if before.has_erased { :new_or_erased } else { :new }
}

// What became of one of the earlier ten.
type Fate = stayed | dropped | untraced

// An erased question could be any in the other round that has no match of its own.
fn fate_of(standing: Standing, before: Indexed, now: Indexed) -> Fate {
  claim (result is :dropped) == has_left(standing, before.outcome, now.outcome)
  claim (result is :untraced) == may_have_stayed(standing, before.outcome, now.outcome)

  ten = now.outcome.top_ten()
  if is_erased(standing) {
    are_all_matched = ten.all(it => not is_erased(it) and before.places.has(words_in(it)))
    return if are_all_matched { :dropped } else { :untraced }
  }

  words = words_in(standing)
  if ten.any(it => not is_erased(it) and words_in(it) == words) { return :stayed }
  if ten.any(is_erased) and not now.places.has(words) { :untraced } else { :dropped }
}

// An outcome, with its questions' places by their words. `places` leaves out the erased ones, which
// all read the same.
type Indexed { outcome: read Outcome, places: Map<Text, Place>, has_erased: Bool }
  claim are_places_in(@places, @outcome.standings)
  claim @has_erased == not @outcome.standings.all(has_words)

// An early release let the same words onto a ballot twice, if they were typed differently. The
// first of those has the better place.
fn Indexed.of(outcome: Outcome) -> Indexed {
  claim identical(result.outcome, outcome)

  var places = Map<Text, Place>()
  for done, standing in outcome.standings {
    invariant are_places_in(places, outcome.standings[..done])

    if not is_erased(standing) { _ = places.get_or_insert(words_in(standing), standing.place) }
  }

  Indexed { outcome, places, has_erased: outcome.standings.any(is_erased) }
}

spec fn are_places_in(places: Map<Text, Place>, standings: [Standing]) -> Bool {
  (every standing in standings {
    if has_words(standing) { places.has(words_of(standing.question.wording.text)) }
  })
    and every words, place in places {
      any standing in standings {
        has_words(standing)
          and words_of(standing.question.wording.text) == words
          and standing.place == place
      }
    }
}

fn is_erased(standing: Standing) -> Bool { standing.question.wording.is_erased_in_place() }
fn words_in(standing: Standing) -> Text { words_of(standing.question.wording.text) }

// ## Nothing false is said, whatever the erased questions asked

// `asked` has each row's words as they were on the ballot, where no two were the same.
spec fn were_asked(asked: [Text], outcome: Outcome) -> Bool {
  asked.size == outcome.standings.size
    and asked.all_distinct(words => words)
    and outcome.standings.all_distinct(it => it.question.id)
    and every i, standing in outcome.standings {
      if has_words(standing) { asked[i] == words_of(standing.question.wording.text) }
    }
}

pub proof fn says_nothing_false(
  comparison: Comparison,
  later: Outcome,
  earlier: Outcome,
  asked: [Text],
  asked_before: [Text],
) {
  require is_comparison_of(comparison, later, earlier)
  require were_asked(asked, later) and were_asked(asked_before, earlier)

  // No question is called new if it was asked before, or given a place that it didn't have.
  claim every i, standing in later.standings {
    every j, before in earlier.standings {
      match comparison.last_time.get(standing.question.id) {
        some(:new) => asked[i] != asked_before[j]
        some(:had(place)) => asked[i] != asked_before[j] or place == before.place
        else => true
      }
    }
  }

  // No question that's still in the ten is said to have left it.
  claim every j, before in earlier.standings {
    every i, standing in later.standings {
      if asked[i] == asked_before[j] and standing.place is not :missed {
        not comparison.dropped.any(it => it.question.id == before.question.id)
      }
    }
  }
}
