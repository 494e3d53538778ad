// Where a coordinator looks over a closed round's result, and publishes it.
import calls
import router
import widgets/dialog
import ../../share/round { Round }
import ../../src/ballots
import ../../src/results
import ./round_forms { check_details_saved }
import ./small_groups { SmallGroupWarning }
import ./turnout { Turnout }

pub view Publishing(round: Round) {
  live decision = calls.deciding_on(round)
  live turnout = Server.ballots.turnout(round.number)

  fn publish() {
    check_details_saved()
    is_sure = await dialog.confirm(
      "Publish the list?",
      detail: "Anyone will be able to read it, without signing in. This can't be undone.",
      accept: "Yes, publish it",
    )
    if not is_sure { return }
    await Server.results.publish(@decision.seen)
    router.push("/results/{round.number}")
  }

  voters = @turnout else return

  if voters.total() == 0 {
    <p class="alert warning">"Nobody voted before the deadline, so there's no list to publish."</p>
  } else {
    <div class="card next-step">
      <div>
        <h2>"Next: publish the list"</h2>
        <p class="muted">
          "The votes are counted. Until you publish, only coordinators can see the result."
        </p>
      </div>
      <div class="row">
        <a class="button" href="/results/{round.number}">"Preview"</a>
        <button class="primary" on.click={await publish()}>"Publish"</button>
      </div>
    </div>
    <Turnout voters={voters}/>
    <SmallGroupWarning voters={voters}/>
  }
}
