// Where a coordinator answers suggestions, and shapes the ballot.
import calls
import editing { Draft }
import widgets/dialog
import widgets/toasts
import ../../share/question { Question, Reason }
import ../../src/questions
import ../../src/review
import ./question_forms { NewQuestionForm, WordingFields }
import ./voting_controls { OpenVoting }

pub view Review(round: Int, is_stopped: Bool) {
  live waiting = Server.review.waiting(round)
  live accepted = Server.questions.accepted(round)

  if @waiting is some(unread) and @accepted is some(listed) {
    <OpenVoting round={round} ballot={listed} waiting={unread.size}/>
  }
  <SuggestionSwitch round={round} is_stopped={is_stopped}/>
  <div class="columns">
    <section>
      if @waiting is some(unread) {
        <h2>"Waiting to be read ({unread.size})"</h2>
        if unread.is_empty() { <p class="empty">"No suggestions are waiting."</p> }
        <ul class="question-cards" id="waiting">
          for question in unread { <ReviewCard question={question} is_waiting={true}/> }
        </ul>
      }
      <h3>"Add a question yourself"</h3>
      <NewQuestionForm
        button="Add to the ballot"
        on.add={
          await Server.review.add(round, value)
          toasts.show("The question is on the ballot.", kind: :success)
        }
      />
    </section>
    if @accepted is some(listed) {
      <section>
        <h2>"On the ballot ({listed.size})"</h2>
        if listed.is_empty() {
          <p class="empty">"The questions that you accept will be here."</p>
        }
        <ul class="question-cards" id="accepted">
          for question in listed { <ReviewCard question={question} is_waiting={false}/> }
        </ul>
      </section>
    }
  </div>
}

view SuggestionSwitch(round: Int, is_stopped: Bool) {
  <div class="row">
    if is_stopped {
      <button on.click={await Server.review.set_stopped(round, false)}>"Allow suggestions"</button>
      <p class="muted">"Suggestions are stopped. Members can't send or reword one."</p>
    } else {
      <button on.click={await Server.review.set_stopped(round, true)}>"Stop suggestions"</button>
      <p class="muted">
        "Members can still send suggestions. Stop them while you finish the ballot."
      </p>
    }
  </div>
}

view ReviewCard(question: Question, is_waiting: Bool) {
  live text = question.wording.text
  live decision = calls.deciding_on(question)
  var is_editing = false
  var is_declining = false

  <li class="card" tabindex="-1">
    if @is_editing {
      <ReviewEditor question={question} on.close={@is_editing = false}/>
    } else {
      <p class="question">{@text}</p>
      <div class="row">
        <small class="muted">{question.wording.topic.title}</small>
        <div class="row end">
          <button class="ghost small" aria-label="Reword {@text}" on.click={@is_editing = true}>
            "Reword"
          </button>
          <button class="ghost small" aria-label="Decline {@text}" on.click={@is_declining = true}>
            "Decline"
          </button>
          if is_waiting {
            <button
              class="small"
              aria-label="Accept {@text}"
              on.click={await Server.review.accept(@decision.seen)}
            >
              "Accept"
            </button>
          }
        </div>
      </div>
    }
    if @is_declining {
      <DeclineDialog
        text={@text}
        on.decline={await Server.review.decline(@decision.seen, value)}
        on.close={@is_declining = false}
      />
    }
  </li>
}

view DeclineDialog(text: Str, on.decline: Reason, on.close) {
  <dialog.Dialog aria-label="Decline this question?" on.close={on.close()}>
    <h2>"Decline this question?"</h2>
    <p class="question">{text}</p>
    <form on.submit={await on.decline(form)}>
      <label>
        "Reason to give its author"
        <select name="value" required>
          <option value="">"Choose a reason"</option>
          for reason in Reason.all key reason {
            <option value={reason.name}>{reason.label}</option>
          }
        </select>
      </label>
      <footer>
        <button type="button" on.click={on.close()}>"Cancel"</button>
        <button class="danger">"Decline it"</button>
      </footer>
    </form>
  </dialog.Dialog>
}

view ReviewEditor(question: Question, on.close) {
  var draft = Draft.of(question.wording)

  <form
    data-never-store=""
    edits={edit @draft}
    key={question.id}
    on.submit={
      await Server.review.reword(question.round, question.id, form)
      on.close()
    }
  >
    <WordingFields label="New wording" draft={edit @draft}/>
    <footer>
      <button type="button" on.click={on.close()}>"Cancel"</button>
      <button class="primary">"Save"</button>
    </footer>
  </form>
}
