// Compares a round's list with the last one that was published before it. This is worked out from
// the two outcomes whenever it's asked for, and nothing of it is saved. So it keeps no trace of a
// question's words once they're erased.
import ../share/comparison { Comparison, LastTime }
import ../share/outcome { Outcome, Place, Standing }
import ../share/round { Round }
import ./access
import ./questions { words_of }
import ./rounds
import ./state { State }

// `outcome` is that of the round with this number.
pub fn with_round_before(db: State, number: Int, outcome: Outcome) -> Comparison? {
  earlier = try last_published_before(db, number)

  // It's read as a visitor would read it, whoever is asking.
  earlier_outcome =
    access.outcome(db, none, earlier.number) else panic("voting never closes without an outcome")
  compare(outcome, earlier, earlier_outcome)
}

fn last_published_before(db: State, number: Int) -> Round? {
  for earlier in reverse 1..number {
    if db.rounds.get(earlier) is some(saved) and saved.stage is :published(_) {
      return rounds.shown(earlier, saved)
    }
  }

  none
}

// What became of one of the earlier ten.
type Fate = stayed | dropped | untraced

fn compare(outcome: Outcome, earlier: Round, earlier_outcome: Outcome) -> Comparison {
  (places, earlier_places) = (places_by_words(outcome), places_by_words(earlier_outcome))
  was_any_erased = earlier_outcome.standings.any(is_erased)
  last_time = Map.of(outcome.standings, standing => {
    (standing.question.id, last_time_of(standing, earlier_places, was_any_erased))
  })

  (ten, earlier_ten) = (outcome.top_ten(), earlier_outcome.top_ten())
  Comparison {
    earlier,
    earlier_voters: earlier_outcome.voters,
    last_time,
    dropped: earlier_ten.filter(it => fate_of(it, ten, places, earlier_places) is :dropped),
    untraced: earlier_ten.count(it => fate_of(it, ten, places, earlier_places) is :untraced),
  }
}

fn last_time_of(
  standing: Standing,
  earlier_places: Map<Text, Place>,
  was_any_erased: Bool,
) -> LastTime {
  if is_erased(standing) { return :unknown }
  if earlier_places.get(words_in(standing)) is some(place) { return :had(place) }
  if was_any_erased { :new_or_erased } else { :new }
}

// An erased question could be any in the other round that has no match of its own.
fn fate_of(
  earlier: Standing,
  ten: [Standing],
  places: Map<Text, Place>,
  earlier_places: Map<Text, Place>,
) -> Fate {
  if is_erased(earlier) {
    are_all_matched = ten.all(it => not is_erased(it) and earlier_places.has(words_in(it)))
    return if are_all_matched { :dropped } else { :untraced }
  }

  match places.get(words_in(earlier)) {
    some(:missed) => :dropped
    some(_) => :stayed
    none => if ten.any(is_erased) { :untraced } else { :dropped }
  }
}

// This leaves out the erased questions, which all read the same. An early release let the same
// words onto a ballot twice, if they were typed differently. The first of those has the better
// place.
fn places_by_words(outcome: Outcome) -> Map<Text, Place> {
  var places = Map<Text, Place>()
  for standing in outcome.standings {
    if not is_erased(standing) { _ = places.get_or_insert(words_in(standing), standing.place) }
  }

  places
}

fn is_erased(standing: Standing) -> Bool { standing.question.wording.is_removed() }
fn words_in(standing: Standing) -> Text { words_of(standing.question.wording.text) }
