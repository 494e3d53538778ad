// Where a coordinator looks over the ticked questions, and says which question they go into.
import calls { Seen }
import editing { Draft }
import extra/data_table/selection { Selection }
import widgets/combobox
import widgets/dialog
import widgets/toasts
import ../../share/question { Wording }
import ../../src/candidates { Candidate }
import ../../src/merging
import ./question_filter { Filter }
import ./question_forms { WordingFields }

// A tick keeps its question as it was then, and that's what a merge sends. So the server refuses
// one that has changed, even if the page has drawn the change since.
pub type Ticks = Selection<Candidate>

pub fn tick(edit ticks: Ticks, candidates: [Candidate], is_ticked: Bool) {
  ticks.set(candidates.map(it => (copy it.question.id, copy it)), is_ticked)
}

// `candidates` has all of the round's, as they are now.
pub view MergeDialog(round: Int, candidates: List<Candidate>, edit ticks: Ticks, on.close) {
  var is_into_new = true
  var chosen: Candidate? = none
  var draft = Draft<Wording>.blank()
  live ticked = candidates.filter(it => @ticks.picked.has(it.question.id))
  live homes = candidates.filter(it => it.is_on_ballot and not @ticks.picked.has(it.question.id))
  live home = @homes.first_where(it => it.question.id == @chosen?.question.id)
  live changed = @ticked.count(it => @ticks.picked.get(it.question.id) != it)
  live gone = @ticks.picked.size - @ticked.size
  live has_home_changed = not @is_into_new and @home != @chosen
  live how_many = @ticked.size.with_noun("question", "questions")

  fn catch_up() {
    var current = selection.empty<Candidate>()
    tick(edit current, @ticked, true)
    @chosen = @home
    @ticks = current
  }

  fn merge_into_new(wording: Wording) {
    // allow(unchecked-edit): A refresh doesn't change what a tick has kept.
    await Server.merging.into_new(round, Seen.of(@ticks.picked.values()), wording)
    await finish()
  }

  fn merge_into_listed() {
    seen = @chosen else fail calls.invalid("Choose the question that they go into.")

    // allow(unchecked-edit): A refresh doesn't change what a tick has kept, or the chosen home.
    await Server.merging.into_listed(round, Seen.of(@ticks.picked.values()), Seen.of(seen))
    await finish()
  }

  fn finish() {
    toasts.show("The questions are merged.", kind: :success)
    @ticks = selection.empty()
    await on.close()
  }

  <dialog.AlertDialog class="merging" aria-label="Merge these questions?" on.close={on.close()}>
    <div class="stack">
      <h2 tabindex="-1" autofocus>"Merge {@how_many}?"</h2>
      <ul class="list" id="ticked">
        for candidate in @ticked key candidate.question.id {
          <li>
            <Summary
              candidate={candidate}
              has_changed={@ticks.picked.get(candidate.question.id) != candidate}
            />
            <button
              class="ghost small"
              aria-label="Untick {candidate.question.wording.text}"
              on.click={tick(edit @ticks, [candidate], false)}
            >
              "Untick"
            </button>
          </li>
        }
      </ul>
      <fieldset>
        <legend>"Merge them into"</legend>
        <label>
          <input type="radio" name="home" checked={@is_into_new} on.change={@is_into_new = true}/>
          "A new question"
        </label>
        <label>
          <input
            type="radio"
            name="home"
            checked={not @is_into_new}
            on.change={@is_into_new = false}
          />
          "A question on the ballot"
        </label>
      </fieldset>
      if not @is_into_new {
        <HomePicker homes={@homes} on.pick={@chosen = value}/>
        if @home is some(current) {
          <div class="card" id="home">
            <Summary candidate={current} has_changed={@has_home_changed}/>
          </div>
        }
      }
      if @changed + @gone > 0 or @has_home_changed {
        <div class="alert warning stack" role="status">
          if @changed > 0 {
            <p>
              "{@changed} of those that you ticked changed afterward. Look for “Changed” above."
            </p>
          }
          if @gone > 0 {
            <p>"{@gone} of those that you ticked can't be merged any more, and left this list."</p>
          }
          if @has_home_changed { <p>"The question that you chose has changed or gone."</p> }
          <div><button on.click={catch_up()}>"Go on with what's shown now"</button></div>
        </div>
      }
      if @is_into_new {
        <form
          data-never-store=""
          edits={edit @draft}
          key={1}
          on.submit={await merge_into_new(form)}
        >
          <WordingFields label="The new question" draft={edit @draft}/>
          <Buttons how_many={@how_many} on.close={on.close()}/>
        </form>
      } else {
        <form on.submit={await merge_into_listed()}>
          <Buttons how_many={@how_many} on.close={on.close()}/>
        </form>
      }
    </div>
  </dialog.AlertDialog>
}

view Summary(candidate: Candidate, has_changed: Bool) {
  <div class="summary">
    <p class="words"><bdi>{candidate.question.wording.text}</bdi></p>
    <small class="muted">
      {candidate.question.wording.topic.title}
      if candidate.is_on_ballot { " · On the ballot" }
      if not candidate.merged_ids.is_empty() { " · {candidate.merged_ids.size} merged into it" }
    </small>
    if has_changed { <span class="badge warning">"Changed"</span> }
  </div>
}

view HomePicker(homes: List<Candidate>, on.pick: Candidate) {
  var words = ""
  live matches = homes.filter(it => Filter { words: @words }.matches(it.question))

  <label>
    "Find it on the ballot"
    <combobox.Combobox
      aria-label="Find it on the ballot"
      dir="auto"
      data-never-store=""
      text={@words}
      options={@matches}
      on.input={@words = value}
      on.pick={on.pick(value)}
    >
      view row(home) {
        <span class="option"><bdi>{home.question.wording.text}</bdi></span>
      }
    </combobox.Combobox>
    <small>"To merge the others into a question that's ticked, untick it first."</small>
  </label>
}

view Buttons(how_many: Str, on.close) {
  <footer>
    <button type="button" on.click={on.close()}>"Cancel"</button>
    <button class="primary">"Merge {how_many}"</button>
  </footer>
}
