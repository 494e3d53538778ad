// A member's first screen, which shows whatever the round needs from them now.
import ../../share/report { Report }
import ../../src/account
import ../../src/results
import ../../src/rounds
import ./ballot { Voting }
import ./collecting { Collecting }
import ./group_chooser { GroupChooser }
import ./layout { Empty, Layout }
import ./round_header { RoundHeader }
import ./top_ten { TopTen }

view HomeScreen() at "/" in Layout {
  live latest = await Server.rounds.latest()
  live me = await Server.account.me()

  if @latest is some(round) and round.stage is not :canceled {
    <RoundHeader round={round}/>
    match round.stage {
      :collecting => {
        <GroupChooser round={round.number} is_final={false}/>
        <Collecting round={round.number} is_stopped={round.are_suggestions_stopped}/>
      }
      :voting(closes_at) => <Voting round={round.number} closes_at={closes_at}/>
      :closed => <Empty title="Voting has closed">
        <p>"Thank you for taking part. The top ten will be here as soon as it's published."</p>
      </Empty>
      :published(_) => <Published round={round.number}/>
      :canceled => {}
    }
  } else {
    <h1>"Our ten research questions"</h1>
    <Empty title="No round is under way">
      if @latest is some(canceled) { <p>"“{canceled.details.title}” was canceled."</p> }
      <p>"Once a coordinator starts one, you can suggest questions here, and then vote on them."</p>
      if @me?.is_coordinator == true {
        <a class="button primary" href="/coordinate">"Start a round"</a>
      }
    </Empty>
  }
}

view Published(round: Int) {
  live report = Server.results.report(round)

  <div class="card next-step">
    <div>
      <h2>"Our top ten is out"</h2>
      <p class="muted">"Thank you to everyone who took part. Anyone can read it, so pass it on."</p>
    </div>
    <a class="button primary" href="/results/{round}">"See the chart and every figure"</a>
  </div>

  // Only the list's own page compares it with the last one.
  if @report is some(found) { <TopTen report={Report { ..found, comparison: none }}/> }
}
