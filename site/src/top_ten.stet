// The list itself.
import icons { Icon }
import ../../share/comparison { Comparison, LastTime }
import ../../share/outcome { is_ranked, Outcome, Standing }
import ./earlier_round { ComparedWith }
import ./turnout { unranked_notice }

pub view TopTen(outcome: Outcome, merged: Map<Text, Int>, comparison: Comparison? = none) {
  live standings = outcome.top_ten()

  <section>
    <hgroup>
      <h2>"The questions we most want answered"</h2>
      <p>
        "Each group's first choice has a place. The rest go to the highest scores, where a score is the sum of the groups' support percentages."
      </p>
    </hgroup>
    if comparison is some(compared) { <ComparedWith comparison={compared}/> }
    if is_ranked(outcome.voters) {
      <ol class="top-ten">
        <Entries standings={@standings} merged={merged} comparison={comparison}/>
      </ol>
    } else {
      <p class="alert">
        "{unranked_notice(outcome.voters)} Their votes count in full, and their first choice is included, but we leave out their figures."
      </p>
      <ul class="top-ten unranked">
        <Entries standings={@standings} merged={merged} comparison={comparison}/>
      </ul>
    }
  </section>
}

view Entries(standings: List<Standing>, merged: Map<Text, Int>, comparison: Comparison?) {
  for standing in standings key standing.question.id {
    id = standing.question.id
    <Entry standing={standing} merged={merged.get(id)} last_time={comparison?.last_time.get(id)}/>
  }
}

view Entry(standing: Standing, merged: Int?, last_time: LastTime?) {
  <li>
    if standing.place is :ranked(rank) { <span class="rank">{rank}</span> }
    <div class="words">
      <p class="question"><bdi>{standing.question.wording.text}</bdi></p>
      <div class="row">
        if last_time is some(then) {
          <span class="badge last-time">{then.mark(standing.place)}</span>
        }
        <small class="muted">{standing.question.wording.topic.title}</small>
        if merged is some(count) {
          <span class="badge merged">
            "{count.with_noun("suggestion", "suggestions")} merged into it"
          </span>
        }
        for group in standing.first_choice_of key group {
          <span class="first-choice group-{group.name}">
            <Icon name={icons.star}/>
            "{group.title}' first choice"
          </span>
        }
      </div>
    </div>
    if standing.score is some(score) {
      <p class="score"><small class="muted">"Score "</small>"{score}"</p>
    }
  </li>
}
