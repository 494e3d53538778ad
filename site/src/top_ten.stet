// The list itself.
import icons { Icon }
import ../../share/outcome { is_ranked, Outcome, Standing }
import ./turnout { unranked_notice }

pub view TopTen(outcome: Outcome, merged: Map<Text, Int>) {
  live standings = outcome.top_ten()

  <section>
    <hgroup>
      <h2>"The questions we most want answered"</h2>
      <p>
        "Each group's first choice has a place. The rest go to the highest scores, where a score is the sum of the groups' support percentages."
      </p>
    </hgroup>
    if is_ranked(outcome.voters) {
      <ol class="top-ten"><Entries standings={@standings} merged={merged}/></ol>
    } else {
      <p class="alert">
        "{unranked_notice(outcome.voters)} Their votes count in full, and their first choice is included, but we leave out their figures."
      </p>
      <ul class="top-ten unranked"><Entries standings={@standings} merged={merged}/></ul>
    }
  </section>
}

view Entries(standings: List<Standing>, merged: Map<Text, Int>) {
  for standing in standings key standing.question.id {
    <Entry standing={standing} merged={merged.get(standing.question.id)}/>
  }
}

view Entry(standing: Standing, merged: Int?) {
  <li>
    if standing.place is :ranked(rank) { <span class="rank">{rank}</span> }
    <div class="words">
      <p class="question">{standing.question.wording.text}</p>
      <div class="row">
        <small class="muted">{standing.question.wording.topic.title}</small>
        if merged is some(count) {
          <span class="badge merged">
            "{count.with_noun("suggestion", "suggestions")} merged into it"
          </span>
        }
        for group in standing.first_choice_of key group {
          <span class="first-choice group-{group.name}">
            <Icon name={icons.star}/>
            "{group.title}' first choice"
          </span>
        }
      </div>
    </div>
    if standing.score is some(score) {
      <p class="score"><small class="muted">"Score "</small>"{score}"</p>
    }
  </li>
}
