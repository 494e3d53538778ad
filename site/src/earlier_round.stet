// What a list's page says of the round that it's compared with.
import locale
import ../../share/comparison { Comparison }
import ../../share/outcome { is_ranked }
import ./small_groups { earlier_unranked_notice }

pub view ComparedWith(comparison: Comparison) {
  earlier = comparison.earlier

  <p class="compared-with">
    "Compared with "
    <a href="/results/{earlier.number}">{earlier.details.title}</a>

    // Two rounds may have the same title, and a printout has no link to follow.
    if earlier.stage is :published(at) { ", published on {locale.moment_date(at, :long)}" }
    ". Questions are matched by their words, so one that was given other words is new, since people voted on something else."
    if not is_ranked(comparison.earlier_voters) {
      " {earlier_unranked_notice(comparison.earlier_voters)} So we don't say whether a question has moved up or down."
    }
  </p>
}

pub view NoLongerInTheTen(comparison: Comparison) {
  if comparison.dropped.is_empty() { return }

  <section id="dropped">
    <hgroup>
      <h2>"No longer in the ten"</h2>
      if not is_ranked(comparison.earlier_voters) {
        <p>{earlier_unranked_notice(comparison.earlier_voters)}</p>
      }
    </hgroup>
    <ul class="dropped">
      for standing in comparison.dropped key standing.question.id {
        <li>
          <p class="question"><bdi>{standing.question.wording.text}</bdi></p>
          if standing.place is :ranked(rank) { <span class="badge">"Was at place {rank}"</span> }
        </li>
      }
    </ul>
  </section>
}

pub view Untraced(count: Int) {
  if count == 0 { return }

  <p class="muted" id="untraced">
    "We can't tell whether {count} of the earlier ten {if count == 1 { "is" } else { "are" }} still in the ten, since a question that has been erased can't be matched by its words."
  </p>
}
