// Where a coordinator runs the round.
import ../../src/rounds
import ./layout { Layout }
import ./review { Review }
import ./round_forms { DetailsEditor, NewRoundForm }
import ./round_header { RoundHeader }

view CoordinateScreen() at "/coordinate" in Layout {
  live latest = await Server.rounds.to_coordinate()

  <title>"Coordinate"</title>
  if @latest is some(round) {
    <RoundHeader round={round}/>
    <Review round={round.number}/>
    <DetailsEditor round={round} key={round.number}/>
  } else {
    <h1>"Start a round"</h1>
    <NewRoundForm/>
  }
}
