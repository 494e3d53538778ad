// Compares a round's list with the last one that was published before it. This is worked out from
// the two outcomes whenever it's asked for, and nothing of it is saved.
import ../share/comparison { Comparison, LastTime }
import ../share/outcome { Outcome, Place }
import ../share/round { Round }
import ./access
import ./questions { words_of }
import ./rounds
import ./state { State }

// `outcome` is that of the round with this number.
pub fn with_round_before(db: State, number: Int, outcome: Outcome) -> Comparison? {
  earlier = try last_published_before(db, number)

  // It's read as a visitor would read it, whoever is asking.
  earlier_outcome =
    access.outcome(db, none, earlier.number) else panic("voting never closes without an outcome")
  compare(outcome, earlier, earlier_outcome)
}

fn last_published_before(db: State, number: Int) -> Round? {
  for earlier in reverse 1..number {
    if db.rounds.get(earlier) is some(saved) and saved.stage is :published(_) {
      return rounds.shown(earlier, saved)
    }
  }

  none
}

fn compare(outcome: Outcome, earlier: Round, earlier_outcome: Outcome) -> Comparison {
  (places, earlier_places) = (places_by_words(outcome), places_by_words(earlier_outcome))
  last_time = Map.of(outcome.standings, standing => {
    place = earlier_places.get(words_of(standing.question.wording.text))
    (standing.question.id, if place is some(found) { LastTime.had(found) } else { LastTime.new })
  })

  dropped = earlier_outcome.top_ten().filter(standing => {
    places.get(words_of(standing.question.wording.text)) is none | some(:missed)
  })

  Comparison { earlier, earlier_voters: earlier_outcome.voters, last_time, dropped }
}

// An early release let the same words onto a ballot twice, if they were typed differently. The
// first of those has the better place.
fn places_by_words(outcome: Outcome) -> Map<Text, Place> {
  var places = Map<Text, Place>()
  for standing in outcome.standings {
    _ = places.get_or_insert(words_of(standing.question.wording.text), standing.place)
  }

  places
}
