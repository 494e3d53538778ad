// Where a coordinator runs the round.
import calls
import widgets/dialog
import ../../share/round { Round }
import ../../src/rounds
import ./layout { Layout }
import ./publishing { Publishing }
import ./results_screens { ListLink }
import ./review { Review }
import ./round_forms { check_details_saved, DetailsEditor, NewRoundForm }
import ./round_header { RoundHeader }
import ./voting_controls { RunningVote }

view CoordinateScreen() at "/coordinate" in Layout {
  live latest = await Server.rounds.to_coordinate()

  <title>"Coordinate"</title>
  if @latest is some(round) and round.stage is not :canceled {
    <RoundDesk round={round} key={round.number}/>
  } else {
    <h1>"Start a round"</h1>
    <p class="lead">
      "Members suggest questions, and you put the good ones on the ballot. Then they vote, and you publish the top ten."
    </p>
    <NewRoundForm is_first={@latest is none}/>
  }
}

view RoundDesk(round: Round) {
  var is_starting_another = false

  fn start_another() {
    check_details_saved()
    @is_starting_another = true
  }

  <RoundHeader round={round}/>
  match round.stage {
    :collecting => <Review round={round.number} is_stopped={round.are_suggestions_stopped}/>
    :voting(closes_at) => <RunningVote round={round} closes_at={closes_at}/>
    :closed => <Publishing round={round}/>
    :published(_) | :canceled => <ListLink round={round}/>
  }
  if @is_starting_another {
    <section><h2>"Start another round"</h2><NewRoundForm is_first={false}/></section>
  } else {
    <DetailsEditor round={round}/>
    if round.stage.is_finished() {
      <section>
        <p class="muted">"When it's time to ask again, this list will stay under Results."</p>
        <div><button on.click={start_another()}>"Start another round"</button></div>
      </section>
    } else if round.stage is not :collecting {
      <CancelRound round={round}/>
    }
  }
}

view CancelRound(round: Round) {
  live decision = calls.deciding_on(round)

  fn cancel() {
    check_details_saved()
    is_sure = await dialog.confirm(
      "Cancel this round?",
      detail: "Its votes will never be published, and members will have to vote again.",
      accept: "Yes, cancel the round",
      decline: "Keep it",
      is_destructive: true,
    )
    if is_sure { await Server.rounds.cancel(@decision.seen) }
  }

  <section>
    <p class="muted">
      "If the ballot is wrong, cancel the round. You can start the next with the same questions."
    </p>
    <div><button on.click={await cancel()}>"Cancel this round"</button></div>
  </section>
}
