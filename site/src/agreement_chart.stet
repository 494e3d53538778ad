// The chart of where the groups agreed and differed, about each question in the top ten.
import ../../share/group { Group }
import ../../share/outcome { fewest_voters_shown, is_ranked, Outcome, shown_groups }
import ./small_groups { unranked_notice }

// The groups agreed on a question if their percentages are no further apart than this.
const widest_agreement = 20

data Mark { key group: Group, percent: Int }
data Line { key id: Text, rank: Int?, text: Text, marks: List<Mark> }

fn Line.lowest(self) -> Int { @marks.map(mark => mark.percent).min() else 0 }
fn Line.gap(self) -> Int { (@marks.map(mark => mark.percent).max() else 0) - @lowest() }

// Gives the closest agreement first, unless the ten are unranked, when they stay oldest first.
fn lines_of(outcome: Outcome) -> List<Line> {
  lines = outcome.top_ten().map(standing => Line {
    id: standing.question.id,
    rank: standing.place.rank(),
    text: standing.question.wording.text,
    marks: Group.all.filter_map(group => {
      Mark { group, percent: try standing.percent(group, outcome.voters) }
    }),
  })

  if is_ranked(outcome.voters) { lines.sorted_by(line => line.gap()) } else { lines }
}

pub view AgreementChart(outcome: Outcome) {
  live groups = shown_groups(outcome.voters)
  live lines = lines_of(outcome)
  live agreed = @lines.filter(line => line.gap() <= widest_agreement)
  live differed = @lines.filter(line => line.gap() > widest_agreement)

  <section>
    <hgroup>
      <h2>"Where we agreed, and where we differed"</h2>
      <p>
        "How much of each group picked each of the ten. The wider the shaded band, the further apart the groups were."
      </p>
    </hgroup>
    if @groups.size < 2 {
      <p class="empty">
        "To compare, we need at least two groups with {fewest_voters_shown} or more voters."
      </p>
    } else {
      if not is_ranked(outcome.voters) { <p class="muted">{unranked_notice(outcome.voters)}</p> }
      <ul class="legend">
        for group in @groups key group {
          <li class="group-{group.name}"><span class="mark"></span>{group.title}</li>
        }
      </ul>
      <Panel id="agreed" title="We agreed" note="within {widest_agreement} points" lines={@agreed}/>
      <Panel
        id="differed"
        title="We differed"
        note="by more than {widest_agreement} points"
        lines={@differed}
      />
    }
  </section>
}

view Panel(title: Str, note: Str, lines: List<Line>, ...div) {
  if lines.is_empty() { return }

  <div class="panel" ...>
    <div class="line heading">
      <h3>"{title} " <small class="muted">{note}</small></h3>
      <div class="axis" aria-hidden="true">
        for percent in 0..=100 by 25 { <span style.left="{percent}%">"{percent}%"</span> }
      </div>
    </div>
    <ul>
      for line in lines { <LineRow line={line}/> }
    </ul>
  </div>
}

// Each group has a lane of its own, so that equal marks don't hide each other.
view LineRow(line: Line) {
  <li class="line">
    <div>
      <p class="question">
        if line.rank is some(rank) { "{rank}. " }
        <bdi>{line.text}</bdi>
      </p>
      <small class="gap muted">"{line.gap().with_noun("point", "points")} apart"</small>
    </div>
    <div class="plot">
      <div class="band" style.left="{line.lowest()}%" style.width="{line.gap()}%"></div>
      for mark in line.marks {
        <div class="lane group-{mark.group.name}">
          <span class="stem" style.width="{mark.percent}%"></span>
          <span class="mark"></span>
          <span class="value">
            <span class="sr-only">"{mark.group.title}: "</span>"{mark.percent}%"
          </span>
        </div>
      }
    </div>
  </li>
}
