// The published lists, which anyone may read.
import icons { Icon }
import locale
import ../../share/round { Round }
import ../../src/account
import ../../src/results
import ./agreement_chart { AgreementChart }
import ./all_questions { AllQuestions }
import ./earlier_round { NoLongerInTheTen, Untraced }
import ./layout { Empty, Layout }
import ./own_places { OwnPlaces }
import ./round_forms { DetailsEditor }
import ./top_ten { TopTen }
import ./turnout { Turnout }

view PublishedScreen() at "/results" in Layout {
  live published = await Server.results.published()

  <title>"Published lists"</title>
  <h1>"Published lists"</h1>
  if @published.is_empty() {
    <Empty title="Nothing is published yet">
      <p>"When a round's vote is over, its top ten will be here for anyone to read."</p>
    </Empty>
  }
  <ul class="question-cards">
    for round in @published { <li><ListLink round={round}/></li> }
  </ul>
}

pub view ListLink(round: Round) {
  <a class="card list-link" href="/results/{round.number}" aria-label="Read {round.details.title}">
    <span>
      <strong class="question">{round.details.title}</strong>
      <small class="muted">{status_of(round)}</small>
    </span>
    <Icon name={icons.arrow_right}/>
  </a>
}

fn status_of(round: Round) -> Text {
  match round.stage {
    :published(at) => "Our top ten, published on {locale.moment_date(at, :long)}"
    else => "A preview, which only coordinators can see"
  }
}

view ReportScreen(number: Int) at "/results/{number}" in Layout {
  live report = await Server.results.report(number)
  live me = await Server.account.me()
  live details = @report.round.details

  <title>{@details.title}</title>
  <header>
    <hgroup>
      <p class="eyebrow">{status_of(@report.round)}</p>
      <h1>{@details.title}</h1>
    </hgroup>
    <button class="screen-only wide-only" on.click={Window.print()}>
      <Icon name={icons.printer}/>"Print"
    </button>
  </header>
  if not @details.introduction.is_blank() { <p class="lead">{@details.introduction}</p> }
  <Turnout voters={@report.outcome.voters}/>
  <TopTen report={@report}/>
  if @report.comparison is some(comparison) {
    <NoLongerInTheTen comparison={comparison}/>
    <Untraced count={comparison.untraced}/>
  }
  if @me is not none and @report.round.stage is :published(_) {
    <OwnPlaces round={number} outcome={@report.outcome}/>
  }
  <AgreementChart outcome={@report.outcome}/>
  if not @details.next_steps.is_blank() {
    <section>
      <h2>"What happens next"</h2>
      <p class="lead">{@details.next_steps}</p>
    </section>
  }
  <AllQuestions report={@report} may_erase={@me?.is_coordinator == true}/>

  // The coordinator's own screen has only the latest round.
  if @me?.is_coordinator == true and @report.round.stage is :published(_) {
    <DetailsEditor round={@report.round}/>
  }
}
