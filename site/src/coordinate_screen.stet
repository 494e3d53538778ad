// Where a coordinator runs the round.
import ../../src/rounds
import ./layout { Layout }
import ./publishing { Publishing }
import ./results_screens { ListLink }
import ./review { Review }
import ./round_forms { DetailsEditor, NewRoundForm }
import ./round_header { RoundHeader }
import ./voting_controls { RunningVote }

view CoordinateScreen() at "/coordinate" in Layout {
  live latest = await Server.rounds.to_coordinate()

  <title>"Coordinate"</title>
  if @latest is some(round) {
    <RoundHeader round={round}/>
    match round.stage {
      :collecting => <Review round={round.number}/>
      :voting(closes_at) => <RunningVote round={round} closes_at={closes_at}/>
      :closed => <Publishing round={round}/>
      :published(_) => <ListLink round={round}/>
    }
    <DetailsEditor round={round} key={round.number}/>
  } else {
    <h1>"Start a round"</h1>
    <NewRoundForm/>
  }
}
