// What a visitor sees in place of a screen that needs an account.
import ../../share/group { Group }
import ../../src/results
import ./group_icon { GroupIcon }
import ./results_screens { ListLink }
import ./sign_in { SignInForm }

pub view Welcome() {
  live published = Server.results.published()

  <div class="welcome">
    <div class="stack">
      <h1>"What should researchers answer next?"</h1>
      <p class="lead">
        "Suggest the questions that matter to you, pick up to five, and help choose our ten. Each group has an equal voice, however many of it take part."
      </p>
      <ul class="voices">
        for group in Group.all key group {
          <li><GroupIcon group={group}/>{group.title}</li>
        }
      </ul>
      <p class="muted">
        "We never ask for medical details, and never put your name to your picks."
      </p>
      if @published is some(rounds) and rounds.first() is some(newest) {
        <ListLink round={newest}/>
      }
    </div>
    <SignInForm/>
  </div>
}
