// The forms in which a coordinator says what a round is about.
import calls
import editing { Draft }
import form_state
import widgets/toasts
import ../../share/round { Details, Round }
import ../../src/rounds
import ./layout { Field, TextBox }

pub view NewRoundForm(is_first: Bool) {
  var draft = Draft<Details>.blank()

  <form edits={edit @draft} key={1} on.submit={await Server.rounds.start(form)}>
    <DetailsFields draft={edit @draft}/>
    if not is_first {
      <label>
        <input type="checkbox" name="keeps_questions"/>"Begin with the last round's questions"
      </label>
    }
    <footer><button class="primary">"Start collecting questions"</button></footer>
  </form>
}

// Call this before anything that takes the editor off the screen, which would lose what's in it.
pub fn check_details_saved() {
  if form_state.is_dirty("round-details") {
    fail calls.invalid("First save or undo your changes under “About this round”.")
  }
}

pub view DetailsEditor(round: Round) {
  var draft = Draft.of(round.details)

  <section class="screen-only">
    <h2>"About this round"</h2>
    <form
      id="round-details"
      edits={edit @draft}
      key={round.number}
      on.submit={
        await Server.rounds.describe(round.number, form)
        toasts.show("Your changes are saved.", kind: :success)
      }
    >
      <DetailsFields draft={edit @draft}/>
      if round.stage is :closed | :published(_) {
        <TextBox
          label="What happens next"
          hint="This is shown below the top ten. Say who you'll take the list to, or how researchers can reach you."
          value={edit @draft.next_steps}
        />
      }
      <footer>
        <button type="button" on.click={form.reset()}>"Undo changes"</button>
        <button>"Save changes"</button>
      </footer>
    </form>
  </section>
}

view DetailsFields(edit draft: Draft<Details>) {
  <Field label="Title" value={edit @draft.title} placeholder="Our research priorities" required/>
  <TextBox
    label="Introduction"
    hint="Tell members why you're asking, and what the list will be used for."
    value={edit @draft.introduction}
  />
}
