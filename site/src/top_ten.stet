// The list itself.
import icons { Icon }
import ../../share/comparison { LastTime }
import ../../share/outcome { is_ranked, Standing }
import ../../share/report { Report }
import ./earlier_round { ComparedWith }
import ./small_groups { unranked_notice }

pub view TopTen(report: Report) {
  live voters = report.outcome.voters

  <section>
    <hgroup>
      <h2>"The questions we most want answered"</h2>
      <p>
        "Each group's first choice has a place. The rest go to the highest scores, where a score is the sum of the groups' support percentages."
      </p>
    </hgroup>
    if report.comparison is some(comparison) { <ComparedWith comparison={comparison}/> }
    if is_ranked(@voters) {
      <ol class="top-ten"><Entries report={report}/></ol>
    } else {
      <p class="alert">
        "{unranked_notice(@voters)} Their votes count in full, and their first choice is included, but we leave out their figures."
      </p>
      <ul class="top-ten unranked"><Entries report={report}/></ul>
    }
  </section>
}

view Entries(report: Report) {
  live standings = report.outcome.top_ten()

  for standing in @standings key standing.question.id {
    <Entry
      standing={standing}
      merged={report.merged_into(standing)}
      last_time={report.last_time(standing)}
    />
  }
}

view Entry(standing: Standing, merged: Int, last_time: LastTime?) {
  <li>
    if standing.place is :ranked(rank) { <span class="rank">{rank}</span> }
    <div class="words">
      <p class="question"><bdi>{standing.question.wording.text}</bdi></p>
      <div class="row">
        if last_time is some(then) {
          <span class="badge last-time">{then.mark(standing.place)}</span>
        }
        <small class="muted">{standing.question.wording.topic.title}</small>
        if merged > 0 {
          <span class="badge merged">
            "{merged.with_noun("suggestion", "suggestions")} merged into it"
          </span>
        }
        for group in standing.first_choice_of key group {
          <span class="first-choice group-{group.name}">
            <Icon name={icons.star}/>
            "{group.title}' first choice"
          </span>
        }
      </div>
    </div>
    if standing.score is some(score) {
      <p class="score"><small class="muted">"Score "</small>"{score}"</p>
    }
  </li>
}
