// The list itself.
import icons { Icon }
import ../../share/outcome { fewest_voters_shown, Outcome, Standing, withheld_groups }
import ./turnout { group_names }

pub view TopTen(outcome: Outcome) {
  live withheld = withheld_groups(outcome.voters)

  <section>
    <hgroup>
      <h2>"The questions we most want answered"</h2>
      <p>
        "Each group's first choice has a place. The rest go to the highest scores, where a score is the sum of the groups' support percentages."
      </p>
    </hgroup>
    if not @withheld.is_empty() {
      <p class="alert">
        "Fewer than {fewest_voters_shown} {group_names(@withheld)} voted. Their votes count in full, and their first choice has a place, but we leave out their figures so that nobody's picks are shown."
      </p>
    }
    <ol class="top-ten">
      for standing in outcome.standings key standing.question.id {
        if standing.rank is some(rank) { <Place rank={rank} standing={standing}/> }
      }
    </ol>
  </section>
}

view Place(rank: Int, standing: Standing) {
  <li>
    <span class="rank">{rank}</span>
    <div class="words">
      <p class="question">{standing.question.wording.text}</p>
      <div class="row">
        <small class="muted">{standing.question.wording.topic.title}</small>
        for group in standing.first_choice_of key group {
          <span class="first-choice group-{group.name}">
            <Icon name={icons.star}/>
            "{group.title}' first choice"
          </span>
        }
      </div>
    </div>
    if standing.score is some(score) {
      <p class="score"><small class="muted">"Score "</small>"{score}"</p>
    }
  </li>
}
