// A member's first screen, which shows whatever the round needs from them now.
import ../../src/account
import ../../src/rounds
import ./ballot { Voting }
import ./collecting { Collecting }
import ./group_chooser { GroupChooser }
import ./layout { Empty, Layout }
import ./results_screens { ListLink }
import ./round_header { RoundHeader }

view HomeScreen() at "/" in Layout {
  live latest = await Server.rounds.latest()
  live me = await Server.account.me()

  if @latest is some(round) and round.stage is not :canceled {
    <RoundHeader round={round}/>
    match round.stage {
      :collecting => {
        <GroupChooser round={round.number} is_final={false}/>
        <Collecting round={round.number}/>
      }
      :voting(closes_at) => <Voting round={round.number} closes_at={closes_at}/>
      :closed => <Empty title="Voting has closed">
        <p>"Thank you for taking part. The top ten will be here as soon as it's published."</p>
      </Empty>
      :published(_) => {
        <p>"The top ten is out. Thank you to everyone who took part."</p>
        <ListLink round={round}/>
      }
      :canceled => {}
    }
  } else {
    <h1>"Our ten research questions"</h1>
    <Empty title="No round is under way">
      if @latest is some(canceled) { <p>"“{canceled.details.title}” was canceled."</p> }
      <p>"Once a coordinator starts one, you can suggest questions here, and then vote on them."</p>
      if @me?.is_coordinator == true {
        <a class="button primary" href="/coordinate">"Start a round"</a>
      }
    </Empty>
  }
}
