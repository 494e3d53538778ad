// What a list's page says of the round that it's compared with.
import locale
import ../../share/round { Round }

pub view ComparedWith(earlier: Round) {
  <p class="compared-with">
    "Compared with "
    <a href="/results/{earlier.number}">{earlier.details.title}</a>

    // Two rounds may have the same title, and a printout has no link to follow.
    if earlier.stage is :published(at) { ", published on {locale.moment_date(at, :long)}" }
    ". Questions are matched by their words, so one that was given other words is new, since people voted on something else."
  </p>
}
