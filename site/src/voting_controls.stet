// Where a coordinator opens the vote, and looks after it while it runs.
import calls
import locale
import time
import widgets/dialog
import widgets/toasts
import ../../share/question { Question }
import ../../share/round { Round }
import ../../src/ballots
import ../../src/voting
import ./layout { Field }
import ./small_groups { SmallGroupWarning }
import ./turnout { Turnout }

pub fn closing_notice(closes_at: Moment) -> Text {
  "Voting closes on {locale.moment_date(closes_at, :long)} at {locale.moment_time(closes_at)}."
}

// Returns the last minute of that day, where the coordinator is.
fn end_of(day: time.Date) -> Moment {
  last_minute = time.TimeOfDay { hour: 23, minute: 59, second: 59, ms: 0 }
  locale.moment_at(day, last_minute) else fail calls.invalid("Choose a day within the next year.")
}

pub view OpenVoting(round: Int, ballot: List<Question>, waiting: Int) {
  live decision = calls.deciding_on(ballot)

  fn open(last_day: time.Date) {
    is_sure = await dialog.confirm(
      "Open voting on {ballot.size} questions?",
      detail: "After this, the questions can't change, and nor can anyone's group.",
      accept: "Yes, open voting",
    )
    if is_sure {
      await Server.voting.open(round, @decision.seen, end_of(last_day))
    }
  }

  <div class="card next-step">
    <div>
      <h2>"Next: open voting"</h2>
      <p class="muted">
        if waiting > 0 {
          "First answer the {waiting.with_noun("suggestion that's", "suggestions that are")} waiting."
        } else if ballot.size < 2 {
          "A ballot needs at least two questions."
        } else if ballot.size <= 10 {
          "With only {ballot.size} questions, all of them will be listed. The vote will decide their order, unless a group has just one or two voters."
        } else {
          "The ballot is ready, with {ballot.size} questions."
        }
      </p>
    </div>
    <form on.submit={await open(form)}>
      <Field label="Last day to vote" name="last_day" type="date" required/>
      <button class="primary" disabled={waiting > 0 or ballot.size < 2}>"Open voting"</button>
    </form>
  </div>
}

pub view RunningVote(round: Round, closes_at: Moment) {
  live decision = calls.deciding_on(round)
  live turnout = Server.ballots.turnout(round.number)

  fn close_early() {
    is_sure = await dialog.confirm(
      "Close voting now?",
      detail: "It can't be reopened. You'll see the result before anyone else does.",
      accept: "Yes, close voting",
      is_destructive: true,
    )
    if is_sure { await Server.voting.close_early(@decision.seen) }
  }

  fn move_deadline(last_day: time.Date) {
    await Server.voting.move_deadline(@decision.seen, end_of(last_day))
    toasts.show("The deadline has moved.", kind: :success)
  }

  <div class="card next-step">
    <div>
      <h2>"Voting is open"</h2>
      <p class="muted">{closing_notice(closes_at)}</p>
    </div>
    <form on.submit={await move_deadline(form)}>
      <Field label="New last day" name="last_day" type="date" required/>
      <button>"Move the deadline"</button>
    </form>
  </div>
  if @turnout is some(voters) {
    <section>
      <header>
        <hgroup>
          <h2>"Who has voted"</h2>
          <p>"Nobody can see how the questions are doing until voting closes, not even you."</p>
        </hgroup>
        <button disabled={voters.total() == 0} on.click={await close_early()}>
          "Close voting now"
        </button>
      </header>
      <Turnout voters={voters}/>
      <SmallGroupWarning voters={voters}/>
    </section>
  }
}
