// What became of a member's own suggestions, on a published list's page.
import ../../share/outcome { Outcome, Place }
import ../../src/questions { Suggestion }
import ./collecting { MergedInto }

data Placed { key id: Text, suggestion: Suggestion, place: Place }

// One that was declined has no row in the outcome, so it's left out.
fn placed_in(outcome: Outcome, suggestions: [Suggestion]) -> List<Placed> {
  suggestions.filter_map(suggestion => {
    listed = suggestion.home else suggestion.question
    standing = try outcome.standings.first_where(it => it.question.id == listed.id)
    Placed { id: suggestion.question.id, suggestion, place: standing.place }
  })
}

pub view OwnPlaces(round: Int, outcome: Outcome) {
  live mine = Server.questions.mine(round)
  live placed = placed_in(outcome, @mine else [])

  if @placed.is_empty() { return }

  // A printout gets passed around, and would tell who suggested these.
  <section class="screen-only">
    <hgroup>
      <h2>"Your suggestions"</h2>
      <p>"Only you are shown this part."</p>
    </hgroup>
    <ul class="question-cards" id="mine">
      for row in @placed {
        <li class="card">
          <p class="question"><bdi>{row.suggestion.question.wording.text}</bdi></p>
          if row.suggestion.home is some(home) { <MergedInto home={home}/> }
          <div>
            match row.place {
              :ranked(rank) => <span class="badge success">"In the ten, at place {rank}"</span>
              :listed => <span class="badge success">"In the ten"</span>
              :missed => <span class="badge">"Missed the ten"</span>
            }
          </div>
        </li>
      }
    </ul>
  </section>
}
